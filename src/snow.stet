// The snowflakes that fall through the garden.
import random { Rng }
import vectors { vec2 }
import ./bubble { Bubble, radius, tick_seconds }
import ./garden
import ./lattice { Point, Site }

// About one touches the bubble every two seconds.
const flake_count = 150

// `depth` is how far in front of the bubble's center it falls. That lets a flake settle on the face
// of the shell, and not only on its rim.
pub data Flake { position: Point, depth: F64, fall_speed: F64 }

// The first flake is already touching the bubble, on the side away from the player, so the frost
// never keeps them waiting.
pub fn first_flakes(edit rng: Rng) -> List<Flake> {
  offset = lattice.heading(20.0 + 100.0 * rng.float()).scale(radius * (0.2 + 0.3 * rng.float()))
  var flakes: List<Flake> = [Flake { position: garden.start + offset, depth: 0.0, fall_speed: 7.0 }]
  while flakes.size < flake_count {
    flake = new_flake(garden.height * rng.float(), edit rng)
    if (flake.position - garden.start).length() > radius { flakes.push(flake) }
  }

  flakes
}

fn new_flake(y: F64, edit rng: Rng) -> Flake {
  Flake {
    position: vec2(garden.length * rng.float(), y),
    depth: radius * rng.float(),
    fall_speed: 7.0 + 4.0 * rng.float(),
  }
}

// Moves on by one tick. A flake that reaches the ground starts again from the sky.
pub fn Flake.fall(edit self, wind: Point, edit rng: Rng) {
  @position += (wind - vec2(0.0, @fall_speed)).scale(tick_seconds)
  if @position.y < garden.snow_depth { @start_again(edit rng) }
}

pub fn Flake.start_again(edit self, edit rng: Rng) {
  self = new_flake(garden.height + 1.0, edit rng)
}

// The cell that the flake touches, or none if it misses the bubble.
pub fn Flake.touched_site(self, bubble: Bubble) -> Site? {
  // The bubble is a globe, 8 cm in radius.
  spec across = @position.x - bubble.position.x
  spec up = @position.y - bubble.position.y
  claim (result is not none) == (across * across + up * up + @depth * @depth <= 64.0)

  offset = @position - bubble.position
  if offset.length_squared() + @depth * @depth <= radius * radius {
    bubble.site_at(offset)
  } else {
    none
  }
}
