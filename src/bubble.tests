import random

const still = vec2(F64(0), 0.0)
const down = heading(-90.0)

fn frozen_bubble() -> Bubble {
  var bubble = Bubble { position: still }, rng = random.new(1)
  for offset in [-12, 0, 12] { bubble.shell.catch_flake(lattice.center + offset) }
  while bubble.shell.stiffness() < 1.0 { bubble.shell.chill(edit rng) }
  for _ in 0..shell.max_thickness { bubble.shell.chill(edit rng) }
  bubble
}

expect tick.float_seconds() == tick_seconds

test "a puff pushes the bubble away from the player, and spins it" {
  var bubble = Bubble { position: still }, rng = random.new(1)
  sense = each(Sense.all)
  bubble.blow(each(Strength.all), heading(180.0), sense, edit rng)
  bubble.drift(still, edit rng)
  expect bubble.position.x > 0.0 and bubble.turn * sense.sign > 0.0
}

test "ice makes the bubble stiffer and heavier" {
  var wet = Bubble { position: still }, frozen = frozen_bubble(), rng = random.new(1)
  wet.blow(:sigh, down, :clockwise, edit rng)
  frozen.blow(:sigh, down, :clockwise, edit rng)
  expect frozen.velocity.y > wet.velocity.y > 0.0
  expect frozen.wobble == 0.0 and wet.wobble > 0.0

  for _ in 0..200 {
    wet.drift(still, edit rng)
    frozen.drift(still, edit rng)
  }

  expect frozen.velocity.y < wet.velocity.y < 0.0
}

test "however the shell has turned, a puff warms what's now on the player's side" {
  var bubble = Bubble { position: still, turn: each(0.0, 90.0, -137.0, 1000.0) }
  var rng = random.new(1)
  player = each(0.0, 120.0, 270.0)
  bubble.blow(:gust, heading(player), :clockwise, edit rng)
  for site in lattice.shell_sites {
    at = lattice.position(site)
    nearness = at.length() * (at.y.atan2(at.x) + (bubble.turn - player).to_radians()).cos()
    if nearness <= 0.0 { expect bubble.shell.cells[site] == :film(0) }
    if nearness > 0.2 { expect bubble.shell.cells[site] != :film(0) }
  }
}

test "a patch of the rim touches, on the right side" {
  for degrees in 0..360 {
    bubble = Bubble { position: still, turn: F64(degrees) }
    sites = bubble.touching_sites(down)
    expect 6 <= sites.size <= 13  // About ten, depending on how the lattice lies.
    for site in sites {
      at = lattice.position(site)
      expect (at.y.atan2(at.x) + bubble.turn.to_radians()).sin() < -0.97
    }
  }
}

test "spin adds to a touching cell's speed, or cancels it" {
  // At this spin the rim moves at 4 cm a second.
  spin = (4.0 / radius).to_degrees()
  rolling = Bubble { position: still, velocity: vec2(4.0, 0.0), spin: -spin }
  skidding = Bubble { ..rolling, spin }
  expect rolling.touches(down).all(touch => touch.speed < 10)
  expect skidding.touches(down).all(touch => 77 <= touch.speed <= 80)
}
