import colors { ColorSupport }
import random
import extra/tui { Frame }
import ./onlooker { Spot }
import ./pilot

// Counts the characters of ink in the top and bottom halves of a close picture.
fn ink_by_half(bubble: Bubble) -> (Size, Size) {
  var picture = Picture.new(32, 16, bubble.position, 2.0 * radius, :ansi16)
  var frame = Frame.new((32, 16))
  draw(edit picture, bubble, 0.0)
  picture.put_on(edit frame, 0, 0)
  counts = frame.text().lines().map(line => line.char_list().count(char => char != ' '))
  (counts[..8].sum(), counts[8..].sum())
}

test "ferns are drawn where they grew, and turn with the shell" {
  var bubble = Bubble { position: vec2(50.0, 50.0) }, rng = random.new(1)
  (bare_top, bare_bottom) = ink_by_half(bubble)
  bubble.shell.catch_flake(bubble.site_at(vec2(0.0, 6.0)))
  for _ in 0..90 { bubble.shell.chill(edit rng) }

  (top, bottom) = ink_by_half(bubble)
  expect top > bare_top + 20 and bottom == bare_bottom

  (turned_top, turned_bottom) = ink_by_half(Bubble { ..bubble, turn: 180.0 })
  expect turned_top == bare_top and turned_bottom > bare_bottom + 20
}

fn spots_of(bubble: Bubble) -> List<Spot> {
  var picture = Picture.new(64, 32, bubble.position, 2.5 * radius, :true_color)
  draw(edit picture, bubble, 0.0)
  onlooker.spots(picture, 64)
}

// A bubble at the origin, whose shell has turned, and is frozen on the half that now faces right.
fn half_frozen() -> Bubble {
  var bubble = Bubble { position: vec2(0.0, 0.0), turn: 110.0 }
  for site in lattice.shell_sites {
    if lattice.position(site).dot(heading(-110.0)) > 0.0 { bubble.shell.catch_flake(site) }
  }

  bubble
}

test "the frozen side has a white rim and frosted paint, and the wet side has neither" {
  wet = spots_of(Bubble { position: vec2(0.0, 0.0) })
  for index, spot in spots_of(half_frozen()) {
    if spot.at.x < -1.0 { expect spot == wet[index] }
    if spot.at.x > 1.0 and spot.at.length() < 7.0 {
      expect spot.style.background != wet[index].style.background
    }

    if spot.is_ink() and spot.at.x.abs() > 1.0 {
      expect (spot.style.color == :rgb(255, 255, 255)) == (spot.at.x > 0.0)
    }
  }
}

test "with no paint, the white rim isn't left on the terminal's own background, which may be white" {
  var picture = Picture.new(64, 32, vec2(0.0, 0.0), 2.5 * radius, :ansi16)
  draw(edit picture, half_frozen(), 0.0)
  rim = onlooker.spots(picture, 64).filter(spot => spot.style.color == :rgb(255, 255, 255))
  expect not rim.is_empty() and rim.all(spot => spot.style.background != :usual)
}

test "cracks are marked in amber, where they run" {
  var bubble = half_frozen(), rng = random.new(1)
  for _ in 0..200 { bubble.shell.chill(edit rng) }
  bubble.shell.blow(:gust, heading(0.0), edit rng)
  cracks = lattice.shell_sites
    .filter(site => bubble.shell.cells[site].is_cracked())
    .map(site => lattice.position(site).rotate(heading(110.0)).scale(radius))
  marks = spots_of(bubble).filter(spot => spot.style.color == tint.to_terminal(tint.amber))
  expect cracks.size > 20
  expect cracks.all(crack => marks.any(mark => (mark.at - crack).length() < 0.4))
  expect marks.all(mark => cracks.any(crack => (mark.at - crack).length() < 0.4))
}

type Degrees = Int where 0 <= it < 360
type Ticks = Int where 0 <= it <= 45

fn spots_in(palette: ColorSupport, bubble: Bubble, seconds: F64) -> List<Spot> {
  var picture = Picture.new(30, 15, bubble.position, 2.5 * radius, palette)
  draw(edit picture, bubble, seconds)
  onlooker.spots(picture, 30, palette)
}

test "with 256 colors, film looks warm exactly where it is warm, and ice stands out" (
  has_ice: Bool,
  strength: shell.Strength,
  from: Degrees,
  ticks: Ticks,
  seconds: u8,
) {
  set_time_limit(120s)
  var bubble = if has_ice { half_frozen() } else { Bubble { position: vec2(0.0, 0.0) } }
  var rng = random.new(1)
  bubble.shell.blow(strength, heading(F64(from)), edit rng)
  for _ in 0..ticks { bubble.shell.chill(edit rng) }

  in_true_color = spots_in(:true_color, bubble, F64(seconds))
  for index, spot in spots_in(:ansi256, bubble, F64(seconds)) {
    is_wet_rim = spot.at.length() > 7.0 and in_true_color[index].style.color != :rgb(255, 255, 255)
    if spot.is_ink() and not is_wet_rim { expect onlooker.stands_out(spot, in_true_color[index]) }

    // A character covers two pixels, and those at the edge are partly off the bubble.
    if spot.at.length() > 7.2 { continue }
    cells = [F64(-1) / 3.0, 1.0 / 3.0].map(
      up => bubble.shell.cells[bubble.site_at(spot.at + vec2(0.0, up))]
    )
    looks_warm = onlooker.is_warm(spot.style.background)
    if cells.all(cell => cell is :film(1..=40)) { expect looks_warm }
    if cells.all(cell => cell is not :film(1..=40)) { expect not looks_warm }
  }
}

// The share of the dots inside the rim that are inked, in the close-up at 80 by 24.
fn ink_share(bubble: Bubble) -> F64 {
  face = spots_in(:no_color, bubble, 0.0).filter(spot => (spot.at - bubble.position).length() < 7.0)
  dots = face.filter(spot => spot.is_ink()).sum(spot => u8(Int(spot.char) - 0x2800).count_ones())
  F64(dots) / F64(8 * face.size)
}

// Unthinned, these ferns ink about two fifths of it.
test "past half frost, the close-up's ferns are there, and leave most of the face clear" {
  bubble = pilot.land(each(1, 2, 3), each(:near, :middle)).bubble
  expect bubble.shell.stiffness() > 0.5 and 0.1 < ink_share(bubble) < 0.23
}
