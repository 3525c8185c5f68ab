// A player for the tests. It follows the gaps between the twigs, and presses one key at a time, no
// faster than a person could.
import vectors { vec2 }
import ./app { App }
import ./bubble { Sense, radius }
import ./flight { Flight, Station, bearing, down, station_count }
import ./garden { Garden, Goal }
import ./lattice { Point, heading }
import ./medallion { Medallion }
import ./referee
import ./shell { Strength }

pub type Move = step(Sense) | blow(Strength) | wait

pub const ticks_per_move = 4

pub fn next_move(flight: Flight, goal: Goal) -> Move {
  needed = wanted_velocity(flight, goal) - flight.bubble.velocity
  if needed.length() < 2.0 { return :wait }

  from = bearing(flight.station)
  if from.dot(needed.normalize_or_zero()) > -0.93 {
    return :step(if needed.cross(from) > 0.0 { :counterclockwise } else { :clockwise })
  }

  :blow(if needed.length() > 6.0 { :puff } else { :sigh })
}

fn wanted_velocity(flight: Flight, goal: Goal) -> Point {
  at = flight.bubble.position
  cap = flight.garden.post(goal).cap()
  if cap.x - at.x > 14.0 {
    ahead =
      flight.garden.way.first_where(point => point.at.x > at.x + 7.0) else panic("the way ends")
    return (ahead.at - at).normalize_or_zero().scale(6.5)
  }

  // Come down only on a frozen underside. Otherwise go up, and let the shell turn and freeze.
  across = ((cap.x - at.x) * 0.5).clamp(-4.0, 4.0)
  gap = at.y - radius - cap.y
  if gap > 7.0 { return vec2(across, min(flight.bubble.velocity.y, -2.5)) }
  is_ready = (cap.x - at.x).abs() < 5.0
    and [-105.0, -90.0, -75.0].all(
      degrees => flight.bubble.touches(heading(degrees)).all(touch => touch.cell is :ice(_))
    )
  if is_ready { vec2(across, -2.5) } else { vec2(across, 7.0) }
}

pub fn make(move: Move, edit flight: Flight) {
  match move {
    :step(sense) => flight.circle(sense)
    :blow(strength) => flight.blow(strength)
    :wait => {}
  }
}

// Plays until the flight is over, or for three minutes.
pub fn fly(edit flight: Flight, goal: Goal) {
  while flight.outcome is :flying and flight.seconds() < 180.0 {
    make(next_move(flight, goal), edit flight)
    for _ in 0..ticks_per_move { flight.advance() }
  }
}

// Makes one move in a game's flight, and lets the time pass until the next. `watch` sees the game
// just after the move.
pub fn take_watched_turn(edit app: App, goal: Goal, watch: fn(App, Move)) {
  move = next_move(app.flight, goal)
  make(move, edit app.flight)
  watch(app, move)
  for _ in 0..ticks_per_move { app.advance() }
}

pub fn take_turn(edit app: App, goal: Goal) {
  take_watched_turn(edit app, goal, (_, _) => {})
}

// Plays a game's flight, which has been launched, until it's over.
pub fn finish_flight(edit app: App, goal: Goal) {
  while app.flight.outcome is :flying { take_turn(edit app, goal) }
}

// A game in garden 2 that has just won its last of this many bronzes, and has saved none.
pub fn game_with_bronzes(count: Size) -> App {
  var app = App.new(2, 5)
  for won in 0..count {
    if won > 0 { app.choose(:near) }
    app.launch()
    finish_flight(edit app, :near)
  }

  expect app.unsaved.size == count
  app
}

// Returns a flight that has landed on its goal. Like anyone, the pilot may need a few bubbles.
fn try_to_land(number: garden.Number, goal: Goal, bubbles: Size) -> Flight? {
  for weather in 1..=bubbles {
    var flight = Flight.new(Garden.new(number), goal, number * 10 + weather)
    fly(edit flight, goal)
    if flight.outcome == :landed(goal) { return flight }
  }

  none
}

pub fn land(number: garden.Number, goal: Goal) -> Flight {
  try_to_land(number, goal, bubbles: 3) else panic("the pilot lands")
}

pub fn medallion_of(landed: Flight) -> Medallion {
  Medallion.of(landed) else panic("it has landed")
}

pub fn win(number: garden.Number = 2, goal: Goal = :near) -> Medallion {
  medallion_of(land(number, goal))
}

// Returns a flight that has landed with at least this many cracks, from gusts on the way.
pub fn land_cracked(cracks: Size = 1) -> Flight {
  for weather in 1..=10 {
    var flight = Flight.new(Garden.new(2), :near, weather)
    while flight.outcome is :flying and flight.bubble.shell.crack_count() < cracks {
      is_frosty = flight.bubble.shell.stiffness() > 0.5
      make(if is_frosty { :blow(:gust) } else { next_move(flight, :near) }, edit flight)
      for _ in 0..ticks_per_move { flight.advance() }
    }

    fly(edit flight, :near)
    if flight.outcome is :landed(_) and flight.bubble.shell.crack_count() >= cracks {
      return flight
    }
  }

  panic("the pilot survives a gust")
}

test "every post can be landed on, with at most three bubbles" {
  set_time_limit(120s)
  expect try_to_land(each(1, 2, 3, 4, 5, 6, 7, 8, 999_999), each(Goal.all), bubbles: 3) is not none
}

// In a sweep of 1,000 gardens, no post took more than four.
test "a post in any garden can be landed on, with at most eight bubbles" (
  number: garden.Number,
  goal: Goal,
) {
  set_time_limit(120s)
  expect try_to_land(number, goal, bubbles: 8) is not none
}

test "a whole flight keeps the rules, in every tick" {
  set_time_limit(120s)
  (number, goal) = each((1, Goal.near), (2, Goal.far))
  var flight = Flight.new(Garden.new(number), goal, number * 10 + 1)
  while flight.outcome is :flying {
    match next_move(flight, goal) {
      :blow(strength) => referee.blow(edit flight, strength)
      other => make(other, edit flight)
    }

    for _ in 0..ticks_per_move { referee.advance(edit flight) }
  }

  expect flight.outcome == :landed(goal) and flight.bubble.shell.crystal_count > 3
}
