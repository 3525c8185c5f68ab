// Draws the garden at dawn, and what's flying through it.
import colors { ColorSupport }
import vectors { vec2 }
import ./bubble { radius, tick_seconds }
import ./flight { Flight, bearing }
import ./garden { Post, Twig, post_half_width, snow_depth }
import ./lattice { Point }
import ./picture { Backing, Picture, coverage }
import ./portrait
import ./tint { Tint, hex }

// How far from the shell the player is drawn in the garden, in centimeters.
pub const player_distance: F64 = 8.0

// `seconds` moves whatever is only for show.
pub fn draw_garden(edit picture: Picture, flight: Flight, seconds: F64) {
  paint_backdrop(edit picture)
  paint_rails(edit picture)
  for post in flight.garden.posts { draw_post(edit picture, post) }
  draw_ground(edit picture)
  for twig in flight.garden.twigs { draw_twig(edit picture, twig) }
  for twig in flight.garden.twigs {
    if twig.has_berries { picture.glyph(twig.to, '•', hex(0xf0434f)) }
  }

  bob = 1.5 * (seconds * 4.0).sin()
  marker = flight.garden.post(flight.goal).cap() + vec2(0.0, 6.0 + bob)
  picture.glyph(marker, '▼', tint.amber, marker_backing(picture.palette))
}

// The nearest of 256 colors can be much lighter than the sky's own, so there the marker has a box.
// Dimming would give it the contrast too, as it does the @, but NOTES.md makes the box a rule.
fn marker_backing(palette: ColorSupport) -> Backing {
  if palette is :ansi256 { :dark_box } else { :dimmed }
}

pub fn draw_flight(edit picture: Picture, flight: Flight) {
  snow = if picture.has_paint() { tint.frost } else { tint.white }
  for flake in flight.flakes { picture.glyph(flake.position, '*', snow) }
  if flight.outcome is :lost(_) {
    return portrait.draw_shards(edit picture, flight.bubble, flight.seconds_since_end())
  }

  portrait.draw(edit picture, flight.bubble, flight.seconds())
  if flight.outcome is not :flying { return }
  draw_breath(edit picture, flight, player_distance)
  draw_player(edit picture, flight, player_distance)
}

// The cloud of a breath that has just been blown, from `distance` away.
pub fn draw_breath(edit picture: Picture, flight: Flight, distance: F64) {
  last = flight.last_breath else return
  if flight.ticks - last.tick >= 6 { return }
  progress = F64(flight.ticks - last.tick + 1) / 6.0
  width = 2 + 2 * Int(last.strength)
  for ray in -width..=width {
    for lag in [0.0, 0.3] {
      gap = distance * 0.7 * (1.0 - progress + lag)
      aside = bearing(last.station).rotate(lattice.heading(F64(ray) * 7.0 * (progress + 0.2)))
      picture.dot(flight.bubble.position + aside.scale(radius + gap), hex(0xffe0c4))
    }
  }
}

// The player stands `distance` from the shell, with a dotted line of sight.
pub fn draw_player(edit picture: Picture, flight: Flight, distance: F64) {
  center = flight.bubble.position
  outward = bearing(flight.station)
  for share in [0.3, 0.6] {
    picture.dot(center + outward.scale(radius + distance * share), tint.amber)
  }

  // Under a low bubble they'd be below the picture, so they stay on its bottom row.
  place = center + outward.scale(radius + distance)
  in_sight = vec2(place.x, max(place.y, picture.low.y + picture.dot_size))
  picture.glyph(in_sight, '@', tint.amber, :dimmed)
}

// The sky, the sun and two rows of far trees, which slide by more slowly than the garden.
fn paint_backdrop(edit picture: Picture) {
  (low, high, dot_size) = (picture.low, picture.high, picture.dot_size)
  sun = vec2(low.x + (high.x - low.x) * 0.8, 28.5)
  picture.shade(low, high, (point, _) => {
    from_sun = (point - sun).length()
    glow = max(1.0 - from_sun / 24.0, 0.0)
    sky_at(point.y)
      .mix(hex(0xf2a878), 0.6 * glow * glow)
      .mix(hex(0xffe2b0), coverage(5.0 - from_sun, dot_size))
      .mix(hex(0x4a4670), coverage(hill_top(point.x - low.x * 0.8) - point.y, dot_size))
      .mix(hex(0x252c50), coverage(fir_top(point.x - low.x * 0.55) - point.y, dot_size))
  })
}

fn sky_at(y: F64) -> Tint {
  hex(0x9a6478)
    .mix(hex(0x3d3f78), ((y - 26.0) / 24.0).clamp(0.0, 1.0))
    .mix(hex(0x121a3e), ((y - 46.0) / 34.0).clamp(0.0, 1.0))
}

fn hill_top(x: F64) -> F64 {
  29.0 + 3.0 * (x * 0.045).sin() + 1.5 * (x * 0.11 + 2.0).sin()
}

fn fir_top(x: F64) -> F64 {
  tree = (x / 9.0).floor()
  from_trunk = (x / 9.0 - tree - 0.5).abs() * 9.0
  max(24.0 + 4.0 * (tree * 2.4).sin() - from_trunk * 2.4, 14.0)
}

// The fence's rails run behind the bubble's path, so they're dim.
fn paint_rails(edit picture: Picture) {
  (left, right, dot_size) = (picture.low.x, picture.high.x, picture.dot_size)
  for y in [9.5, 15.0] {
    picture.shade(vec2(left, y - 3.0), vec2(right, y + 3.0), (point, behind) => {
      behind.mix(hex(0x4b3b4a), coverage(0.9 - (point.y - y).abs(), dot_size))
    })
  }
}

fn draw_post(edit picture: Picture, post: Post) {
  low = vec2(post.goal.x - post_half_width, 0.0)
  high = vec2(post.goal.x + post_half_width, post.top)
  dot_size = picture.dot_size
  margin = vec2(dot_size, dot_size)
  picture.shade(low - margin, high + margin, (point, behind) => {
    across = point.x - post.goal.x
    wood = hex(0x5a3d30).mix(hex(0x94694a), 0.5 + across / 16.0 + 0.15 * (across * 1.9).sin())
    capped = wood.mix(
      hex(0xd5f0ff),
      coverage(point.y - (post.top - 3.0 + 0.6 * (across * 2.2).sin()), dot_size),
    )
    behind.mix(capped, coverage(min(post_half_width - across.abs(), post.top - point.y), dot_size))
  })

  if picture.has_paint() { return }
  picture.line(low, vec2(low.x, high.y), hex(0x94694a))
  picture.line(vec2(high.x, low.y), high, hex(0x94694a))
  picture.line(vec2(low.x, high.y), high, tint.white)
}

fn draw_ground(edit picture: Picture) {
  (left, right, dot_size) = (picture.low.x, picture.high.x, picture.dot_size)
  picture.shade(vec2(left, 0.0), vec2(right, snow_depth + 3.0), (point, behind) => {
    drift = snow_depth + 0.7 * (point.x * 0.13).sin()
    behind.mix(hex(0x9fb0dc).mix(hex(0xdfe6fa), point.y / 6.0), coverage(drift - point.y, dot_size))
  })

  if not picture.has_paint() {
    picture.line(vec2(left, snow_depth), vec2(right, snow_depth), tint.white)
  }
}

fn draw_twig(edit picture: Picture, twig: Twig) {
  if max(twig.from.y, twig.to.y) < snow_depth { return }
  color = hex(0xc9a07c).mix(tint.frost, 0.3 * F64(twig.order))
  picture.line(twig.from, twig.to, color)
  if twig.order == 0 {
    beside = vec2(picture.dot_size, 0.0)
    picture.line(twig.from + beside, twig.to + beside, color)
  }
}
