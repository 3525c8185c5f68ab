import colors { ColorSupport }
import vectors { vec2 }
import extra/tui { Frame }
import ./fern { Sprig }
import ./flight
import ./garden { Garden }
import ./pilot
import ./referee
import ./shell { Ice, Strength }

fn frame_of(flight: Flight) -> Frame {
  var side = Panel.new(30, 23, :ansi16)
  show(edit side, flight)
  side.frame
}

fn text_of(flight: Flight) -> Text { frame_of(flight).text() }

test "a new bubble is wet and has far to go, and a gust uses breath" {
  var flight = Flight.new(Garden.new(1), :near, 1)
  expect text_of(flight).contains("Bottom  wet") and text_of(flight).contains("Post    → 97 cm")
  expect text_of(flight).contains("Breath  {"█".repeat(20)}")
  flight.blow(:gust)
  expect text_of(flight).contains("Breath  {"█".repeat(11)}░")
  expect text_of(flight).contains("too fast") and text_of(flight).contains("↻ 40°/s, next ↻")
}

test "the gauges agree with a landing" {
  text = text_of(pilot.land(1, :near))
  expect text.contains("Bottom  ice") and text.contains("gentle") and text.contains("right below")
}

// These go by how a run looks, and not by the names of the game's colors.
fn is_green(run: tui.Run) -> Bool {
  run.style.color is :rgb(red, green, blue) and Int(green) > Int(max(red, blue)) + 50
}

fn is_red(run: tui.Run) -> Bool {
  run.style.color is :rgb(red, green, blue) and Int(red) > Int(max(green, blue)) + 100
}

// Counts the green and the red characters in the close-up's last row, which is under the bubble.
fn green_and_red(frame: Frame) -> (Int, Int) {
  var greens = 0, reds = 0
  for run in frame.runs()[14] {
    marks = run.text.char_list().count(char => char != ' ')
    if is_green(run) { greens += marks }
    if is_red(run) { reds += marks }
  }

  (greens, reds)
}

test "the arc is green and the gauges are clear whenever a landing would hold, and only then" {
  set_time_limit(120s)
  var flight = Flight.new(Garden.new(1), :near, 11), seen = Set<Bool>()
  while flight.outcome is :flying {
    if flight.ticks % pilot.ticks_per_move == 0 {
      pilot.make(pilot.next_move(flight, :near), edit flight)
    }

    frame = frame_of(flight)
    (greens, reds) = green_and_red(frame)
    would_hold = referee.would_hold(flight)
    expect if would_hold { greens >= 3 and reds == 0 } else { reds >= 3 and greens == 0 }
    expect (frame.text().contains("gentle") and not frame.text().contains("wet")) == would_hold
    seen.add(would_hold)
    flight.advance()
  }

  expect flight.outcome == :landed(:near) and seen.size == 2
}

test "the arc stays in sight through any breath, from any side" {
  var flight = Flight.new(Garden.new(1), :near, 1)
  for _ in 0..each(0..12) { flight.circle(:clockwise) }
  flight.blow(each(Strength.all))
  for _ in 0..7 {
    (greens, reds) = green_and_red(frame_of(flight))
    expect greens == 0 and reds >= 3
    flight.advance()
  }
}

// The characters of the close-up's last row, with the player this many steps from their start.
fn arc_of(take sinking: Flight, steps: Size) -> Text {
  for _ in 0..steps { sinking.circle(:counterclockwise) }
  text_of(sinking).lines()[14]
}

test "with no color, the arc has one shape if a landing would hold, and another if it wouldn't" {
  steps = each(0, 1)  // One step is right below the bubble.
  too_fast = arc_of(flight.sinking(true, 60), steps)
  expect arc_of(flight.sinking(true, 40), steps) != too_fast
  expect arc_of(flight.sinking(false, 40), steps) == too_fast
}

fn is_dotted(run: tui.Run) -> Bool { run.text.char_list().any(char => char is '⠁'..='⣿') }

// These are the panel's sizes on terminals from 40 by 12 to 240 by 120.
type Columns = Int where 20 <= it <= 80
type Rows = Int where 11 <= it <= 119
type Speed = Int where 0 <= it <= 90

test "the arc is crosses exactly when a landing wouldn't hold, at any size and through any breath" (
  columns: Columns,
  rows: Rows,
  palette: ColorSupport,
  is_frozen: Bool,
  speed: Speed,
  station: flight.Station,
  breath: Strength?,
) {
  set_time_limit(120s)
  var sinking = flight.sinking(is_frozen, speed), side = Panel.new(columns, rows, palette)
  while sinking.station != station { sinking.circle(:clockwise) }
  if breath is some(strength) { sinking.blow(strength) }
  show(edit side, sinking)

  runs = side.frame.runs().join([])
  crosses = runs.filter(run => run.text.contains("×"))
  if referee.would_hold(sinking) {
    expect crosses.is_empty() and runs.any(run => is_green(run) and is_dotted(run))
  } else {
    expect not crosses.is_empty() and crosses.all(is_red)
  }
}

test "one cracked cell shows on the gauges, with its lower limit" {
  ice = Ice { crystal: 0, sprig: Sprig { form: :glaze } }
  touches = [
    Touch { cell: :ice(ice), speed: 45 },
    Touch { cell: :ice(Ice { ..ice, is_cracked: true }), speed: 31 },
  ]
  var side = Panel.new(30, 2, :ansi16)
  underside(edit side, touches)
  speed(edit side, touches)
  expect side.frame.text().contains("cracked ice")
    and side.frame.text().contains("31/30 mm/s too fast")
}

test "the gauges say which way the next breath will spin it, and point back to a post behind" {
  var flight = Flight.new(Garden.new(2), :near, 21)
  flight.circle(:counterclockwise)
  expect text_of(flight).contains("next ↺")
  pilot.fly(edit flight, :middle)
  expect text_of(flight).contains("Post    ← 1")
}

test "the drift is the bubble's own motion, however it spins" {
  (right, arrow) = each((F64(3), "↘"), (F64(1), "↓"))
  drifting = flight.over_cap(20.3, vec2(right, -4.0), spin: each(0.0, 90.0, -90.0))
  expect text_of(drifting).contains("Drift   {arrow}")
}

test "no other arrow is nearer to the motion than the drift's" (right: i8, up: i8) {
  velocity = vec2(F64(right), F64(up))
  if right == 0 and up == 0 { return }
  ways: List<(Str, F64, F64)> = [
    ("←", -1.0, 0.0),
    ("→", 1.0, 0.0),
    ("↑", 0.0, 1.0),
    ("↓", 0.0, -1.0),
    ("↖", -1.0, 1.0),
    ("↗", 1.0, 1.0),
    ("↙", -1.0, -1.0),
    ("↘", 1.0, -1.0),
  ]

  nearest = ways.max_by(((_, x, y)) => vec2(x, y).normalize_or_zero().dot(velocity))
  expect drift(velocity) == nearest?.0
}

test "a bubble with no motion has no arrow" {
  expect text_of(flight.over_cap(20.3)).contains("Drift   still")
}

test "over the post, the gap under the bubble is given to the nearest centimeter" {
  (height, gap) = each((F64(20.3), 12), (F64(20.6), 13), (F64(8.4), 0), (F64(7.8), 0))
  expect text_of(flight.over_cap(height)).contains("Post    right below, {gap} cm")
}

test "at 80 by 24, all seven gauges and the arc are in sight" {
  text = text_of(flight.over_cap(20.3, vec2(3.0, -4.0)))
  expect text.lines()[14].contains("×")
  expect text.lines()[15..22].map(line => line.words().first() else "")
    == ["Breath", "Bottom", "Speed", "Drift", "Spin", "Frost", "Post"]
}
