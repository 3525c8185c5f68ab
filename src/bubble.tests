import random

const still = vec2(F64(0), 0.0)
const down = heading(-90.0)

fn frozen_bubble() -> Bubble {
  var bubble = Bubble { position: still }, rng = random.new(1)
  for offset in [-12, 0, 12] { bubble.shell.catch_flake(lattice.center + offset) }
  while bubble.shell.stiffness() < 1.0 { bubble.shell.chill(edit rng) }
  for _ in 0..shell.max_thickness { bubble.shell.chill(edit rng) }
  bubble
}

expect tick.float_seconds() == tick_seconds

test "a puff pushes the bubble away from the player, and spins it" {
  var bubble = Bubble { position: still }, rng = random.new(1)
  sense = each(Sense.all)
  bubble.blow(each(Strength.all), heading(180.0), sense, edit rng)
  bubble.drift(still, edit rng)
  expect bubble.position.x > 0.0 and bubble.turn * sense.sign > 0.0
}

test "ice makes the bubble stiffer and heavier" {
  var wet = Bubble { position: still }, frozen = frozen_bubble(), rng = random.new(1)
  wet.blow(:sigh, down, :clockwise, edit rng)
  frozen.blow(:sigh, down, :clockwise, edit rng)
  expect frozen.velocity.y > wet.velocity.y > 0.0
  expect frozen.wobble == 0.0 and wet.wobble > 0.0

  for _ in 0..200 {
    wet.drift(still, edit rng)
    frozen.drift(still, edit rng)
  }

  expect frozen.velocity.y < wet.velocity.y < 0.0
}

test "however the shell has turned, a puff warms what's now on the player's side" {
  var bubble = Bubble { position: still, turn: each(0.0, 90.0, -137.0, 1000.0) }
  var rng = random.new(1)
  player = each(0.0, 120.0, 270.0)
  bubble.blow(:gust, heading(player), :clockwise, edit rng)
  for site in lattice.shell_sites {
    at = lattice.position(site)
    nearness = at.length() * (at.y.atan2(at.x) + (bubble.turn - player).to_radians()).cos()
    if nearness <= 0.0 { expect bubble.shell.cells[site] == :film(0) }
    if nearness > 0.2 { expect bubble.shell.cells[site] != :film(0) }
  }
}

test "a patch of the rim touches, on the right side" {
  for degrees in 0..360 {
    bubble = Bubble { position: still, turn: F64(degrees) }
    sites = bubble.touching_sites(down)
    expect 6 <= sites.size <= 13  // About ten, depending on how the lattice lies.
    for site in sites {
      at = lattice.position(site)
      expect (at.y.atan2(at.x) + bubble.turn.to_radians()).sin() < -0.97
    }
  }
}

test "spin adds to a touching cell's speed, or cancels it" {
  // At this spin the rim moves at 4 cm a second.
  spin = (4.0 / radius).to_degrees()
  rolling = Bubble { position: still, velocity: vec2(4.0, 0.0), spin: -spin }
  skidding = Bubble { ..rolling, spin }
  expect rolling.touches(down).all(touch => touch.speed < 10)
  expect skidding.touches(down).all(touch => 77 <= touch.speed <= 80)
}

type Degrees = Int where -720 <= it <= 720
type Pace = Int where -200 <= it <= 200

// Where a cell will be in a moment, from where the bubble's center is now.
fn place_after(bubble: Bubble, site: Site, seconds: F64) -> Point {
  at = lattice.position(site)
  angle = at.y.atan2(at.x) + (bubble.turn + bubble.spin * seconds).to_radians()
  bubble.velocity.scale(seconds) + vec2(angle.cos(), angle.sin()).scale(8.0 * at.length())
}

test "the rim touches for 12 degrees either way, each cell at the speed that it moves" (
  turn: Degrees,
  toward: Degrees,
  across: Pace,
  up: Pace,
  spin: Pace,
) {
  // The extra turn keeps any cell from lying at just 12 degrees, where rounding would decide.
  var bubble = Bubble { position: still, turn: F64(turn) + 0.123, spin: F64(spin) }
  bubble.velocity = vec2(F64(across), F64(up)).scale(0.1)
  for site in lattice.rim_sites { bubble.shell.catch_flake(site) }  // Now no two are alike.

  side = heading(F64(toward))
  sites = lattice.rim_sites.filter(site => {
    at = place_after(bubble, site, 0.0)
    side.cross(at).atan2(side.dot(at)).abs().to_degrees() < 12.0
  })

  touches = bubble.touches(side)
  expect touches.map(touch => touch.cell) == sites.map(site => bubble.shell.cells[site])
  for index, site in sites {
    moved = place_after(bubble, site, 1e-6) - place_after(bubble, site, 0.0)
    expect (F64(touches[index].speed) - moved.length() * 1e7).abs() < 0.501
  }
}
