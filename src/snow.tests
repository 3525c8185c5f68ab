import random

test "a flake touches the bubble's globe, and not the air a hair outside it" {
  bubble = Bubble { position: vec2(40.0, 30.0) }
  for around in 0..360 by 15 {
    for forward in 0..=90 by 15 {
      (across, depth) = (F64(forward).to_radians().cos(), F64(forward).to_radians().sin())
      for distance in [0.0, 7.99, 8.01, 12.0] {
        flake = Flake {
          position: bubble.position + lattice.heading(F64(around)).scale(distance * across),
          depth: distance * depth,
          fall_speed: 7.0,
        }

        expect (flake.touched_site(bubble) is not none) == (distance < 8.0)
      }
    }
  }
}

test "only the first flake begins on the bubble" (weather: Int) {
  var rng = random.new(weather)
  flakes = first_flakes(edit rng)
  bubble = Bubble { position: garden.start }
  expect flakes[0].touched_site(bubble) is not none
  expect flakes[1..].all(flake => flake.touched_site(bubble) is none)
}

test "a flake falls with the wind, and starts again from the sky once it's down" {
  var flake = Flake { position: vec2(50.0, 14.9), depth: 2.0, fall_speed: 10.0 }
  var rng = random.new(1)
  for _ in 0..19 { flake.fall(vec2(2.0, 0.0), edit rng) }
  expect (flake.position - vec2(51.9, 5.4)).length() < 0.001 and flake.depth == 2.0
  flake.fall(vec2(2.0, 0.0), edit rng)
  expect flake.position.y > garden.height
}
