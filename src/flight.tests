import ./garden { Twig }
import ./referee

fn new_flight(weather: Int = 1) -> Flight { Flight.new(Garden.new(1), :near, weather) }

fn Flight.wait(edit self, ticks: Int) {
  for _ in 0..ticks { referee.advance(edit self) }
}

// A snowless flight whose bubble is at rest just above the near post's cap.
fn above_cap(is_frozen: Bool) -> Flight {
  var flight = Flight { ..new_flight(), flakes: [] }, rng = random.new(1)
  flight.bubble.position = flight.garden.post(:near).cap() + vec2(0.0, radius + 0.3)
  if is_frozen {
    flight.bubble.shell.catch_flake(flight.bubble.site_at(down.scale(radius)))
    for _ in 0..300 { flight.bubble.shell.chill(edit rng) }
  }

  flight
}

// Like `above_cap`, but coming down at this many millimeters a second.
pub fn sinking(is_frozen: Bool, speed: Size) -> Flight {
  var flight = above_cap(is_frozen)
  flight.bubble.velocity = down.scale(F64(speed) / 10.0)
  flight
}

// Like `above_cap`, but this many centimeters to the right.
pub fn beside_cap(is_frozen: Bool, across: F64) -> Flight {
  var flight = above_cap(is_frozen)
  flight.bubble.position.x += across
  flight
}

// A wet bubble whose center is this far above the near post's cap.
pub fn over_cap(height: F64, velocity: Point = vec2(0.0, 0.0), spin: F64 = 0.0) -> Flight {
  var flight = new_flight()
  position = flight.garden.post(:near).cap() + vec2(0.0, height)
  flight.bubble = Bubble { position, velocity, spin }
  flight
}

pub fn hovering_at(position: Point) -> Flight {
  Flight { ..new_flight(), bubble: Bubble { position } }
}

// A flight for this post, with no twigs to stop it.
pub fn rushing(goal: Goal, position: Point, velocity: Point) -> Flight {
  var flight = Flight { ..new_flight(), goal, bubble: Bubble { position, velocity } }
  flight.garden.twigs = []
  flight
}

// A landing in name only, with the frost that flakes at these sites grow in this many ticks.
pub fn landed_with(flakes: [lattice.Site], ticks: Size, chosen: Goal, post: Goal) -> Flight {
  var flight = Flight { ..new_flight(), goal: chosen, outcome: :landed(post) }, rng = random.new(1)
  for site in flakes { flight.bubble.shell.catch_flake(site) }
  for _ in 0..ticks { flight.bubble.shell.chill(edit rng) }
  flight
}

test "frost begins at once, even if the player puffs straight away" (weather: Int) {
  var flight = new_flight(weather)
  flight.blow(:puff)
  flight.wait(1)
  expect flight.bubble.shell.crystal_count >= 1
}

test "a snowflake starts a crystal where it touches, however the shell has turned" {
  var flight = new_flight()
  flight.bubble.turn = each(0.0, 90.0, -137.0, 1000.0)
  offset = heading(each(10.0, 130.0, 250.0)).scale(each(3.0, 7.9))
  flight.flakes = [Flake { position: start + offset, depth: 0.0, fall_speed: 0.0 }]
  flight.wait(1)
  frozen = lattice.shell_sites.filter(site => flight.bubble.shell.cells[site] is :ice(_))
  expect frozen.size == 1 and (referee.place(flight, frozen[0]) - offset).length() < 0.4
}

test "a snowflake that falls past the bubble, beside it or in front, starts nothing" {
  var flight = new_flight()
  (across, depth) = each((8.5, 0.0), (-8.5, 0.0), (5.0, 6.9))
  flight.flakes = [Flake { position: start + vec2(across, 5.0), depth, fall_speed: 11.0 }]
  flight.wait(20)
  expect flight.flakes[0].position.y < flight.bubble.position.y - 4.0
  expect flight.bubble.shell.stiffness() == 0.0
}

test "with no snow, a minute aloft freezes nothing" {
  var flight = Flight { ..new_flight(), flakes: [] }
  for _ in 0..60 {
    flight.bubble.position = start
    flight.wait(20)
  }

  expect flight.outcome == :flying and flight.bubble.shell.stiffness() == 0.0
}

test "a bubble that's left alone sinks into the snow" {
  var flight = new_flight()
  flight.wait(400)
  expect flight.outcome == :lost(:sank)
}

test "it lands on ice, and bursts on film" {
  var frozen = above_cap(is_frozen: true), wet = above_cap(is_frozen: false)
  frozen.wait(30)
  wet.wait(30)
  expect frozen.outcome == :landed(:near)
  expect wet.outcome == :lost(:burst(:post_cap, :wet))
}

test "ice on top doesn't help" {
  var flight = above_cap(is_frozen: false), rng = random.new(1)
  flight.bubble.shell.catch_flake(flight.bubble.site_at(vec2(0.0, radius)))
  for _ in 0..100 { flight.bubble.shell.chill(edit rng) }
  var turned = copy flight
  turned.bubble.turn = 180.0
  flight.wait(30)
  turned.wait(30)
  expect flight.outcome == :lost(:burst(:post_cap, :wet))
  expect turned.outcome == :landed(:near)
}

test "ice breaks if it falls, slides or spins too fast" {
  var flight = above_cap(is_frozen: true)
  match each(0..3) {
    0 => flight.bubble.velocity = vec2(0.0, -7.0)
    1 => flight.bubble.velocity = vec2(7.0, -2.0)
    else => flight.bubble.spin = 90.0
  }

  flight.wait(30)
  expect flight.outcome == :lost(:burst(:post_cap, :too_fast))
}

test "cracked ice lands gently, and gives way at a speed that sound ice bears" {
  var flight = above_cap(is_frozen: true), rng = random.new(1)
  for _ in 0..900 { flight.bubble.shell.chill(edit rng) }
  flight.bubble.shell.blow(:gust, heading(0.0), edit rng)
  for _ in 0..200 { flight.bubble.shell.chill(edit rng) }
  is_cracked = each(true, false)
  flight.bubble.turn = List.filled_by(360, degrees => F64(degrees)).first_where(turn => {
    touches = Bubble { ..flight.bubble, turn }.touches(down)
    touches.all(touch => touch.cell is :ice(_))
      and touches.any(touch => touch.cell.is_cracked()) == is_cracked
  }) else panic("the rim has both kinds of ice")

  speed = each(2.0, 4.0)
  flight.bubble.velocity = vec2(0.0, -speed)
  flight.wait(5)
  gives_way = is_cracked and speed > 3.0
  expect flight.outcome
    == if gives_way { :lost(:burst(:post_cap, :crack_gives)) } else { :landed(:near) }
}

test "it lands on any post with its center over the cap, and glances off the corner otherwise" {
  var flight = above_cap(is_frozen: true)
  (goal, across) = (each(Goal.all), each(-6.2, -5.8, 5.8, 6.2))
  flight.bubble.position = flight.garden.post(goal).cap() + vec2(across, radius + 0.05)
  flight.bubble.velocity = vec2(0.0, -3.0)
  flight.wait(2)
  expect flight.outcome == if across.abs() < 6.0 { :landed(goal) } else { :flying }
}

test "the snow ends the flight, even for slow ice" {
  var flight = above_cap(is_frozen: true)
  flight.bubble.position = vec2(20.0, snow_depth + radius + 0.1)
  flight.wait(1)
  expect flight.outcome == :flying
  flight.wait(10)
  expect flight.outcome == :lost(:sank)
}

test "slow ice glances off a twig, and film bursts on it" {
  is_frozen = each(true, false)
  var flight = above_cap(is_frozen)
  flight.bubble.position = vec2(20.0, 48.3)
  flight.garden.twigs = [Twig { from: vec2(10.0, 40.0), to: vec2(30.0, 40.0), order: 0 }]
  flight.wait(40)
  expect flight.outcome == if is_frozen { :flying } else { :lost(:burst(:twig, :wet)) }
  expect flight.bubble.position.y > 47.5
}

// A snowless flight in a garden with no twigs. Its bubble is at rest, and has turned. The quarter
// of its rim that faces `degrees` is ice, and the rest is film, or else the other way round.
fn with_patch(degrees: F64, is_ice: Bool) -> Flight {
  var flight = Flight { ..new_flight(), flakes: [] }
  flight.garden.twigs = []
  flight.bubble.turn = 70.0
  for site in lattice.rim_sites {
    is_in_patch = referee.place(flight, site).normalize_or_zero().dot(heading(degrees)) > 0.7
    if is_in_patch == is_ice { flight.bubble.shell.catch_flake(site) }
  }

  flight
}

// A short twig that points at the bubble from `degrees`, and ends this far from its center.
fn twig_at(degrees: F64, distance: F64) -> Twig {
  Twig {
    from: start + heading(degrees).scale(distance + 4.0),
    to: start + heading(degrees).scale(distance),
    order: 0,
  }
}

test "a twig is judged by the cells that touch it, on whichever side" {
  (degrees, is_ice) = (F64(each(0..8) * 45), each(true, false))
  var flight = with_patch(degrees, is_ice)
  flight.garden.twigs = [twig_at(degrees, 7.9)]
  flight.wait(1)
  expect flight.outcome == if is_ice { :flying } else { :lost(:burst(:twig, :wet)) }
  if is_ice {
    expect 7.999 < (flight.garden.twigs[0].to - flight.bubble.position).length() < 8.01
    expect flight.bubble.velocity.dot(heading(degrees)) < -1.0
  }
}

test "a post's side is judged by the cells that touch it" {
  (degrees, is_ice) = (each(0.0, 180.0), each(true, false))
  var flight = with_patch(degrees, is_ice)
  flight.bubble.position =
    flight.garden.post(:near).cap() - vec2(0.0, 1.0) - heading(degrees).scale(13.9)
  flight.wait(1)
  expect flight.outcome == if is_ice { :flying } else { :lost(:burst(:post_side, :wet)) }
}

test "a twig breaks ice that's too fast, and spares film that it just misses" {
  var fast = with_patch(0.0, is_ice: true), missed = with_patch(0.0, is_ice: false)
  fast.garden.twigs = [twig_at(0.0, 8.1)]
  fast.bubble.velocity = vec2(6.0, 0.0)
  missed.garden.twigs = [twig_at(0.0, 8.02)]
  fast.wait(1)
  missed.wait(1)
  expect fast.outcome == :lost(:burst(:twig, :too_fast)) and missed.outcome == :flying
}

test "film bursts on one twig, even as ice glances off a nearer one" {
  var flight = with_patch(-120.0, is_ice: true)
  flight.garden.twigs = [twig_at(-120.0, 7.9), twig_at(-60.0, 7.95)]
  flight.wait(3)
  expect flight.outcome == :lost(:burst(:twig, :wet))
}

test "the side of a post is no place to land" {
  var flight = above_cap(is_frozen: false)
  flight.bubble.position = flight.garden.post(:near).cap() + vec2(-15.0, -1.0)
  flight.bubble.velocity = vec2(4.0, 0.0)
  flight.wait(30)
  expect flight.outcome == :lost(:burst(:post_side, :wet))
}

test "from every station, each breath warms the side that faces the player" {
  var flight = Flight { ..above_cap(is_frozen: true), station: each(0..station_count) }
  flight.bubble.turn = 50.0
  for strength in Strength.all {
    var blown = copy flight
    referee.blow(edit blown, strength)
    expect blown.bubble.shell != flight.bubble.shell
  }
}

test "gusts shatter a frozen shell" {
  var flight = above_cap(is_frozen: true), rng = random.new(1)
  flight.bubble.position = vec2(20.0, 50.0)
  flight.garden.twigs = []
  for _ in 0..900 { flight.bubble.shell.chill(edit rng) }
  for _ in 0..3 {
    flight.blow(:gust)
    for _ in 0..4 { flight.circle(:clockwise) }
    flight.wait(10)
    flight.breath = full_breath
  }

  expect flight.outcome == :lost(:shattered)
}

test "breath runs out and comes back, and a held key doesn't spend it at once" {
  var flight = new_flight()
  flight.blow(:gust)
  flight.blow(:gust)
  expect flight.breath == 55
  flight.wait(pause_ticks)
  flight.blow(:gust)
  flight.wait(pause_ticks)
  expect flight.can_blow(:sigh) and not flight.can_blow(:puff)
  flight.wait(4)
  expect flight.can_blow(:puff)
}

test "the next breath comes a fifth of a second after the last, and all is back in five" {
  var flight = Flight { ..new_flight(), breath: 9 }
  flight.blow(:sigh)
  var rested = Flight { ..flight, breath: full_breath }
  rested.wait(3)
  expect not rested.can_blow(:sigh)
  rested.wait(1)
  expect rested.can_blow(:sigh)
  flight.wait(99)
  expect flight.breath == full_breath - 1
}

test "the player circles all the way round, and the shell spins the way they stepped" {
  var flight = new_flight()
  sense = each(Sense.all)
  for _ in 0..station_count { flight.circle(sense) }
  expect flight.station == new_flight().station
  flight.blow(:puff)
  expect flight.bubble.spin * sense.sign > 0.0
}

test "once the flight is over, the player can't step" {
  var flight = above_cap(is_frozen: each(true, false))
  flight.wait(30)
  ended = flight
  flight.circle(:counterclockwise)
  expect ended.outcome != :flying and flight.station == ended.station
}

test "blowing without a rest can't send the bubble out of the garden" {
  var flight = Flight { ..new_flight(), station: each(0, 9, 10), flakes: [] }
  flight.garden.twigs = []
  for _ in 0..400 {
    flight.blow(:gust)
    flight.advance()
    expect flight.bubble.position.x > -radius and flight.bubble.position.y < garden.height + radius
  }
}

test "nor can it be blown out of the far end" {
  var flight = Flight { ..new_flight(), station: 7, flakes: [] }
  flight.bubble.position = vec2(385.0, 60.0)
  flight.garden.twigs = []
  for _ in 0..400 {
    flight.blow(:gust)
    flight.advance()
    expect flight.bubble.position.x < garden.length + radius
  }
}

type Action = circle(Sense) | blow(Strength) | wait(Pause)
type Pause = Int where 1 <= it <= 12

// The referee watches while keys are mashed among the twigs or over a post.
test "no play freezes by breath, warms the far side or cracks without a gust" (
  actions: List<Action>,
  weather: Int,
  is_over_post: Bool,
) {
  set_time_limit(120s)
  var flight = new_flight(weather)
  flight.wait(30)
  flight.bubble.position = if is_over_post { vec2(115.0, 40.0) } else { vec2(55.0, 45.0) }
  for action in actions {
    match action {
      :circle(sense) => flight.circle(sense)
      :wait(ticks) => flight.wait(ticks)
      :blow(strength) => referee.blow(edit flight, strength)
    }
  }
}
