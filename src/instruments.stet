// The panel during a flight: a close look at the shell, and what a landing would need.
import ./bubble { radius }
import ./contact { Touch }
import ./flight { Flight, down, full_breath }
import ./lattice { Point, heading }
import ./panel { Panel }
import ./picture { Picture }
import ./portrait
import ./scene
import ./shell { shattering_cracks }
import ./tint { Tint }

const gauge_rows = 7
const player_distance = 0.2 * radius

pub fn show(edit side: Panel, flight: Flight) {
  touches = flight.bubble.touches(down)
  close_up(edit side, flight, gauge_rows)

  breath = F64(flight.breath) / F64(full_breath)
  gauge(edit side, "Breath", bar(breath, side.frame.columns - 10), tint.amber)
  underside(edit side, touches)
  speed(edit side, touches)
  gauge(edit side, "Drift", drift(flight.bubble.velocity), tint.frost)
  gauge(edit side, "Spin", spin(flight), tint.frost)
  frost(edit side, flight)
  gauge(edit side, "Post", way_to_post(flight), tint.frost)
}

// Leaves `rows_below` for text.
pub fn close_up(edit side: Panel, flight: Flight, rows_below: Size) {
  var picture = side.square_picture(flight.bubble.position, 2.5 * radius, rows_below)
  portrait.draw(edit picture, flight.bubble, F64(flight.ticks_aloft) * bubble.tick_seconds)

  // The arc goes over the breath, or a player who brakes from below would blow it out of sight.
  if flight.outcome is :flying { scene.draw_breath(edit picture, flight, player_distance) }
  if flight.outcome is :flying | :lost(:burst(:post_cap, _)) { mark_bottom(edit picture, flight) }
  if flight.outcome is :flying { scene.draw_player(edit picture, flight, player_distance) }
  side.show(picture)
}

// An arc under the cells that would touch a post. It's a green line if they'd bear it, and
// otherwise red crosses, so that its shape is enough where there's no color.
fn mark_bottom(edit picture: Picture, flight: Flight) {
  would_hold = contact.judge(flight.bubble.touches(down)) is :holds
  for degrees in -102..=-78 {
    for distance in [1.12, 1.16] {
      point = flight.bubble.position + heading(F64(degrees)).scale(distance * radius)
      if would_hold { picture.dot(point, tint.mint) } else { picture.glyph(point, '×', tint.coral) }
    }
  }
}

fn gauge(edit side: Panel, name: Str, reading: Str, color: Tint) {
  side.row_of([(name.pad_end(8), tint.mist), ("{reading}", color)])
}

fn bar(share: F64, width: Int) -> Text {
  columns = max(width, 0)
  filled = (share * F64(columns)).round().to_int(0, columns) else panic("a share is from 0 to 1")
  "█".repeat(filled) + "░".repeat(columns - filled)
}

fn underside(edit side: Panel, touches: [Touch]) {
  wet = touches.count(touch => touch.cell is :film(_))
  if wet > 0 {
    gauge(edit side, "Bottom", if wet == touches.size { "wet" } else { "partly wet" }, tint.coral)
  } else if touches.any(touch => touch.cell.is_cracked()) {
    gauge(edit side, "Bottom", "cracked ice", tint.amber)
  } else {
    gauge(edit side, "Bottom", "ice", tint.mint)
  }
}

// Shows the touching cell that has the least to spare.
fn speed(edit side: Panel, touches: [Touch]) {
  worst = touches.max_by(touch => touch.speed - touch.limit()) else panic("some cells touch")
  (word, color) = if worst.speed <= worst.limit() {
    ("gentle", tint.mint)
  } else {
    ("too fast", tint.coral)
  }

  gauge(edit side, "Speed", "{worst.speed}/{worst.limit()} mm/s {word}", color)
}

// These go counterclockwise, 45 degrees apart.
const arrows = ["→", "↗", "↑", "↖", "←", "↙", "↓", "↘"]

fn drift(velocity: Point) -> Str {
  if velocity.length() == 0.0 { return "still" }
  degrees = velocity.y.atan2(velocity.x).to_degrees()
  eighths = (degrees / 45.0).round().to_int() else panic("a velocity is finite")
  arrows[eighths.floor_mod(8)]
}

fn spin(flight: Flight) -> Text {
  now = if flight.bubble.spin < 0.0 { "↻" } else { "↺" }
  next = if flight.sense is :clockwise { "↻" } else { "↺" }
  "{now} {flight.bubble.spin.abs().to_fixed(0).pad_start(2)}°/s, next {next}"
}

fn frost(edit side: Panel, flight: Flight) {
  frozen = "{(flight.bubble.shell.stiffness() * 100.0).to_fixed(0)}%"
  cracks = flight.bubble.shell.crack_count()
  if cracks == 0 { return gauge(edit side, "Frost", frozen, tint.frost) }
  gauge(edit side, "Frost", "{frozen}, cracks {cracks}/{shattering_cracks}", tint.amber)
}

fn way_to_post(flight: Flight) -> Text {
  post = flight.garden.post(flight.goal)
  if post.is_under(flight.bubble.position) {
    gap = flight.bubble.position.y - radius - post.top
    return "right below, {gap.round().to_int() else panic("a height is finite")} cm"
  }

  ahead = flight.goal.x - flight.bubble.position.x
  "{if ahead > 0.0 { "→" } else { "←" }} {ahead.abs().to_fixed(0)} cm"
}
