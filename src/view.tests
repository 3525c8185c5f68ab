// A Session runs the view with no terminal.
import system { FileTime }
import vectors { vec2 }
import ./flight
import ./garden { Goal }
import ./pilot
import ./reading
import ./shelf { Filed }

const some_time = FileTime.from_seconds(0)

type Game {
  app: App,
  size: (Int, Int),
  session: ui.Session,
  screen: Text = "",
  // What reading the folder would find.
  folder: Shelf = Shelf.new(),
}

fn Game.new(size: (Int, Int) = (80, 24)) -> Game {
  var game = Game { app: App.new(1, 1), size, session: ui.Session.new(size) }
  game.render()
  game
}

fn Game.render(edit self) {
  @screen = @session
    .render((edit provider) => with ui.View = edit provider {
      show(edit @app, :true_color, () => @folder, (edit _app) => {})
    })
    .text()
}

fn Game.press(edit self, keys: Str) {
  @session.send_keys(keys)
  @render()
}

fn Game.wait(edit self, ticks: Int) {
  for _ in 0..ticks {
    @session.advance(bubble.tick)
    @render()
  }
}

fn Game.land_near(edit self) {
  @press("\r")
  pilot.finish_flight(edit @app, :near)
  @render()
}

test "the first screen explains the game, and offers the posts" {
  var game = Game.new()
  expect game.screen.contains("Land the Frozen Bubble") and game.screen.contains("[near]")
  game.press(each("\x1b[C", "d"))
  expect game.screen.contains("[middle]")
  game.press("aa")
  expect game.screen.contains("[far]") and game.screen.contains("Garden 1.")
  game.press("n")
  expect game.screen.contains("[far]") and not game.screen.contains("Garden 1.")
}

test "the choice of posts fits on a small terminal" {
  expect Game.new((50, 12)).screen.contains("[near]")
}

test "each breath has its key" {
  var game = Game.new()
  (key, strength) =
    each((" ", "puff"), ("s", "sigh"), ("\x1b[B", "sigh"), ("w", "gust"), ("\x1b[A", "gust"))
  game.press("\r{key}")
  expect game.app.flight.last_breath is some(last) and last.strength.name == strength
}

test "below the bubble, the player moves the way that the arrow points" {
  var game = Game.new()
  game.press("\r\x1b[C")
  expect flight.bearing(game.app.flight.station).y < -0.99
  game.press("\x1b[D")
  expect flight.bearing(game.app.flight.station).x < -0.4
}

test "nothing moves before the launch or during a pause" {
  var game = Game.new()
  game.wait(3)
  game.press("\r")
  game.wait(3)
  game.press("p ")
  game.wait(3)
  expect game.screen.contains("Paused")
  expect game.app.flight.ticks == 3 and game.app.flight.last_breath is none
  game.press("p")
  game.wait(1)
  expect game.app.flight.ticks == 4
}

test "a loss is explained, and stays until Enter" {
  var game = Game.new()
  game.press("\r")
  for _ in 0..400 { game.app.advance() }
  game.press(" wsad")
  expect game.screen.contains("It sank into the snow.")
  game.press("\r")
  expect game.screen.contains("[near]")
}

test "starting over keeps the garden and the post, with a new bubble and other snow" {
  var game = Game.new()
  game.press("d\r")
  first = game.app.flight
  game.wait(3)
  game.press("pr")
  expect game.screen.contains("[middle]") and game.screen.contains("Garden 1.")
  expect game.app.flight.bubble == first.bubble and game.app.flight.flakes != first.flakes
}

test "after a flight, n brings another garden" {
  var game = Game.new()
  game.press("\r")
  for _ in 0..400 { game.app.advance() }
  game.press("n")
  expect game.screen.contains("Which post?") and not game.screen.contains("Garden 1.")
}

test "the camera keeps the player in sight, all the way to the far post" {
  set_time_limit(120s)
  var game = Game.new()
  game.press("a\r")
  while game.app.flight.outcome is :flying {
    if game.app.flight.ticks % 100 == 0 {
      game.render()
      expect game.screen.count("@") == 2  // One is in the close-up.
    }

    pilot.take_turn(edit game.app, :far)
  }

  expect game.app.flight.garden.post(:far).is_under(game.app.flight.bubble.position)
}

test "a tall terminal shows the chosen post, and then the player beside the bubble" {
  var game = Game.new((80, 60))
  game.wait(60)
  shows_post = game.screen.contains("▼")
  game.press("\r")
  expect (shows_post, game.screen.count("@")) == (true, 2)  // One is in the close-up.
}

type Columns = Int where 40 <= it <= 240
type Rows = Int where 12 <= it <= 120
type MoveCount = Int where 0 <= it <= 60

test "a terminal of any shape shows the chosen post" (columns: Columns, rows: Rows, goal: Goal) {
  var game = Game.new((columns, rows))
  game.app.choose(goal)
  for _ in 0..60 { game.app.advance() }
  game.render()
  expect game.screen.contains("▼")
}

fn Game.step_to(edit self, station: flight.Station) {
  while @app.flight.station != station { @app.flight.circle(:clockwise) }
}

// The player can be seen on either side of the bubble, and so can all that's between, unless that
// side is past the garden's end.
fn Game.expect_both_sides_in_sight(self) {
  for (station, across) in [(0, F64(16)), (6, F64(-16))] {
    if not (0.0 < @app.flight.bubble.position.x + across < 400.0) { continue }
    var game = Game { app: @app, size: @size, session: ui.Session.new(@size) }
    game.step_to(station)
    game.render()
    expect game.screen.count("@") == 2  // One is in the close-up.
  }
}

// The pilot flies part of the way, and then the player gusts for as long as their breath lasts.
// A run of puffs leaves the camera further behind, which the next two tests cover.
test "a terminal of any shape keeps the bubble and the player in sight, wherever it's blown" (
  columns: Columns,
  rows: Rows,
  moves: MoveCount,
  from: flight.Station,
) {
  set_time_limit(120s)
  var game = Game.new((columns, rows))
  game.press("a\r")
  for _ in 0..moves { pilot.take_turn(edit game.app, :far) }
  for _ in 0..6 {
    if game.app.flight.outcome is not :flying { return }
    game.expect_both_sides_in_sight()
    game.step_to(from)
    game.app.flight.blow(:gust)
    for _ in 0..flight.pause_ticks { game.app.advance() }
  }
}

// At 72 by 24, the picture shows as little of the garden's length as it ever does.
test "the player stays in sight of a bubble that's puffed hard away from its post" {
  set_time_limit(120s)
  var game = Game.new((72, 24))
  game.app = App.new(2169, 1)
  game.app.choose(:near)
  game.app.launch()
  for _ in 0..183 { pilot.take_turn(edit game.app, :far) }
  for _ in 0..6 { game.app.advance() }
  game.step_to(6)
  for _ in 0..26 {
    game.app.flight.blow(:puff)
    game.app.advance()
    game.expect_both_sides_in_sight()
  }
}

type Along = Int where 20 <= it <= 380

// In centimeters a second, which is far more than any breath gives.
type Speed = Int where -100 <= it <= 100

test "the player stays in sight however fast the bubble goes" (
  goal: Goal,
  along: Along,
  speed: Speed,
) {
  set_time_limit(120s)
  var game = Game.new((42, 12))  // This too shows the least of the garden.
  game.app.flight = flight.rushing(goal, vec2(F64(along), 65.0), vec2(F64(speed), 0.0))
  game.app.launch()
  for _ in 0..6 {
    for _ in 0..4 { game.app.advance() }
    expect game.app.flight.outcome is :flying
    game.expect_both_sides_in_sight()
  }
}

test "a medallion is only said to be saved once it is, and under its own name" {
  var game = Game.new()
  for index, name in ["first.svg", "second.svg"] {
    game.land_near()
    expect game.screen.contains("Landed on the near post!") and not game.screen.contains("Saved")
    game.app.mark_saved(index + 1, name, some_time)
    game.render()
    expect game.screen.contains("Saved as {name}")
    game.press("\r")
  }
}

test "every screen can be drawn at any size" {
  var game = Game.new(each((0, 0), (1, 1), (2, 40), (200, 2), (40, 12), (250, 70)))
  game.press("\r ")
  game.wait(1)
  game.press("p")
  game.press("p")
  for _ in 0..400 { game.app.advance() }
  game.press("c")
  game.folder = shelf_of([1])
  game.press("cc")
  expect game.app.cabinet_position() == 0
  game.press("q")
  expect game.session.has_quit()
}

test "a first win is praised, and is that post's best even before it's saved" {
  var game = Game.new()
  expect game.screen.contains("Not won yet")
  game.land_near()
  label = game.app.unsaved[0].label()
  expect game.screen.contains("First win here!")
  game.press("\r")
  expect game.screen.contains("Best: {label.seconds} s, {label.frost}% frost")
  game.press(each("a", "d", "n"))
  expect game.screen.contains("Not won yet")
}

test "pewter isn't praised, and wins neither post" {
  var game = Game.new()
  game.press("a")
  game.land_near()
  expect game.screen.contains("A pewter medallion") and not game.screen.contains("First win")
  game.press("\r")
  expect game.screen.contains("[far]") and game.screen.contains("Not won yet")
  game.press("d")
  expect game.screen.contains("[near]") and game.screen.contains("Not won yet")
}

fn shelf_of(numbers: [Size]) -> Shelf {
  var shelf = Shelf.new()
  exhibit = Frozen.of(reading.exhibit_in(reading.old_picture) catch _ { panic("it's a medallion") })
  for number in numbers { shelf.put(Filed { number, exhibit, written: some_time }) }
  shelf
}

test "c opens the cabinet before a flight and after it, and does nothing in flight or a pause" {
  var game = Game.new()
  for (keys, can_open) in [("", true), ("\r", false), ("p", false), ("p", false)] {
    game.press(keys)
    expect game.screen.contains("c cabinet") == can_open and game.screen.contains("q quit")
    game.press("c")
    expect game.screen.contains("No medallions yet") == can_open
    game.press("c")
  }

  for _ in 0..400 { game.app.advance() }
  game.render()
  expect game.screen.contains("c cabinet")
  game.press("c")
  expect game.screen.contains("No medallions yet")
  game.press("c")
  expect game.screen.contains("It sank")
}

table Browse | arrow: Str | letter: Str | steps: Int {
  back       | "\x1b[D"   | "a"         | -1
  on         | "\x1b[C"   | "d"         | 1
  far_back   | "\x1b[A"   | "w"         | -10
  far_on     | "\x1b[B"   | "s"         | 10
}

type Presses = List<(Browse, Bool)> where it.size <= 12

test "the arrows and their letters move by one or by ten, and stop at the ends" (presses: Presses) {
  set_time_limit(120s)
  var game = Game.new(), place = 25
  game.folder = shelf_of(List.filled_by(25, index => 2 * (index + 1)))
  game.press("c")
  for (key, is_arrow) in presses {
    game.press(if is_arrow { key.arrow } else { key.letter })
    place = min(max(place + key.steps, 1), 25)
    expect game.screen.contains("Medallion {place} of 25")
    expect game.screen.contains("medallion-{(2 * place).zero_pad(3)}.svg")
  }
}

test "the game's other keys do nothing in the cabinet, and q quits" {
  var game = Game.new()
  game.folder = shelf_of([1])
  game.press("c npr")
  game.wait(3)
  expect game.screen.contains("Medallion 1 of 1")
  expect game.app.stage is :choosing and game.app.flight.garden.number == 1
  game.press("q")
  expect game.session.has_quit()
}

test "the cabinet stays on its medallion as the unsaved ones are saved around it" {
  set_time_limit(120s)
  var game = Game.new()
  game.folder = shelf_of([2])
  game.land_near()
  game.press("\r")
  game.land_near()
  game.press("c")
  expect game.screen.contains("Medallion 3 of 3") and game.screen.contains("Not saved yet")
  (keys, place, name) =
    each(("", 3, "medallion-003"), ("a", 1, "medallion-001"), ("aa", 2, "medallion-002"))
  game.press(keys)
  caption = game.app.labels()[2 - keys.size].caption()
  for number in [1, 3] {
    game.app.mark_saved(number, "somewhere", some_time)
    game.render()
    expect game.screen.contains(caption)
  }

  expect game.screen.contains("Medallion {place} of 3") and game.screen.contains(name)
}

test "a new save takes the place of a file that was removed, if it gets its number" {
  var game = Game.new()
  game.folder = shelf_of([1])
  game.folder.count_unreadable(2)
  game.land_near()
  game.press("c")
  number = each(1, 2)
  game.app.mark_saved(number, "somewhere", some_time)
  game.render()
  expect game.screen.contains("Medallion {number} of {number}")
    and game.screen.contains("Garden 1,")
  expect game.screen.contains("1 couldn't be read") == (number == 1)
}

test "if a landing's file has gone, the cabinet opens on the last" {
  var game = Game.new()
  game.land_near()
  game.app.mark_saved(1, "somewhere", some_time)
  game.folder = shelf_of([2, 3])
  game.press("c")
  expect game.screen.contains("Medallion 2 of 2")
}

// The words in the panel, whichever rows they're on.
fn Game.panel_words(self, columns: Size) -> Text {
  rows = @screen.lines()[..@size.1 - 1].map(line => copy line.char_list()[@size.0 - columns..])
  rows.map(row => row.map(char => "{char}").join("")).join(" ").words().list().join(" ")
}

test "the question and its keys can be read whole at 40 by 12" {
  set_time_limit(120s)
  var game = Game.new((40, 12))
  for question in [
    "1 medallion isn't saved. Quit and lose it?",
    "2 medallions aren't saved. Quit and lose them?",
  ] {
    game.land_near()
    game.app.save_problem = "a very long reason ".repeat(20)
    game.press("q")
    expect game.panel_words(20).starts_with(question)
    expect game.screen.lines()[11].trim() == "y quit   n or esc go back"
    game.press("n\r")
  }
}

table Where | keys: Str | comes_back: Str {
  landing   | ""        | "Landed on"
  cabinet   | "c"       | "Medallion 1 of 1"
  choosing  | "\rd"     | "[middle]"
  flight    | "\r\r "   | "Paused"
  pause     | "\r\r p"  | "Paused"
}

test "on any screen, only y, n and Esc answer the question, and nothing moves meanwhile" {
  set_time_limit(120s)
  var game = Game.new((60, 16))
  game.land_near()
  place = each(Where.all)
  game.press(place.keys)
  before = copy game.app.flight
  game.press("q")
  for key in "qcprwasd YN\r\t".char_list().map(char => "{char}")
      + Browse.all.map(key => "{key.arrow}") {
    game.press(key)
    game.wait(1)
    expect game.screen.contains("y quit") and not game.session.has_quit()
  }

  for answer in ["n", "\x1b"] {
    game.press(answer)
    expect game.screen.contains(place.comes_back)
    expect game.app.flight.bubble == before.bubble and game.app.flight.flakes == before.flakes
    game.press("q")
  }

  game.press("y")
  expect game.session.has_quit()
}
