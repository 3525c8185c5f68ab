// Draws the bubble, at any size: its shimmering film, its ferns and its cracks.
import vectors { vec2 }
import ./bubble { Bubble, radius }
import ./fern { Form }
import ./fronds
import ./lattice { Point, Site, heading }
import ./picture { Picture, coverage }
import ./shell { Cell, Ice }
import ./tint { Tint }

const thaw_glow = tint.hex(0xe8764e)

// `seconds` moves the shimmer and the wobble.
pub fn draw(edit picture: Picture, bubble: Bubble, seconds: F64) {
  squash = 1.0 + 0.11 * bubble.wobble * (seconds * 13.0).sin()
  axes = vec2(radius * squash, radius / squash)
  paint_skin(edit picture, bubble, axes, seconds)
  picture.erase(bubble.position, radius)
  ink_rim(edit picture, bubble, axes, seconds)
  ink_ferns(edit picture, bubble, axes, legible_sites(bubble, radius / picture.dot_size))
}

// A bubble whose radius is fewer dots than the first of these shows no branches, and one that has
// the second has room for them all.
pub const dots_for_branches: F64 = 19.0
const dots_for_every_vein: F64 = 32.0

// Between those sizes, fronds keep this many dots apart.
const dots_between_fronds: F64 = 4.0

fn legible_sites(bubble: Bubble, dots: F64) -> List<Site> {
  if not (dots_for_branches <= dots < dots_for_every_vein) { return lattice.shell_sites }
  fronds.thin(bubble.shell, dots_between_fronds / dots)
}

fn paint_skin(edit picture: Picture, bubble: Bubble, axes: Point, seconds: F64) {
  reach = axes.scale(1.3)
  (dot_size, palette) = (picture.dot_size, picture.palette)
  picture.shade(bubble.position - reach, bubble.position + reach, (point, behind) => {
    offset = (point - bubble.position).over(axes)
    cover = coverage((1.0 - offset.length()) * radius, dot_size)
    if cover == 0.0 { return behind }
    cell = bubble.shell.cells[bubble.site_at(offset.scale(radius))]
    color = if palette is :ansi256 {
      flat_skin(cell, offset)
    } else {
      skin(cell, offset, behind, seconds)
    }

    behind.mix(color, cover)
  })
}

// `offset` is from the center of a bubble of radius 1.
fn skin(cell: Cell, offset: Point, behind: Tint, seconds: F64) -> Tint {
  glint = max(1.0 - (offset - vec2(-0.42, 0.5)).length() * 4.0, 0.0)
  body = match cell {
    :ice(ice) => {
      thickness = F64(ice.thickness) / F64(shell.max_thickness)
      behind.mix(tint.of_hue(0.58, 0.08, tint.crystal_hue(ice.crystal)), 0.55 + 0.4 * thickness)
    }
    :film(warmth) => behind
      .mix(shimmer(offset, seconds, 0.6), 0.1 + 0.4 * offset.length().powi(4))
      .mix(thaw_glow, 0.6 * F64(warmth) / F64(shell.max_warmth))
  }

  body.mix(tint.white, glint * 0.45)
}

// With 256 colors, faint tints come out as gray or as blotches. So ice is a solid blue, cold film
// is gray and warm film is red, each dark enough for the ferns and the rim to show on.
fn flat_skin(cell: Cell, offset: Point) -> Tint {
  match cell {
    :ice(_) => tint.hex(0x005f87)
    :film(0) => tint.hex(0x262626).mix(tint.hex(0x4e4e4e), offset.length().powi(4))
    :film(warmth) => tint.hex(0x5f0000).mix(tint.hex(0xaf0000), F64(warmth) / F64(shell.max_warmth))
  }
}

// The bands of color that swirl on a soap film.
fn shimmer(offset: Point, seconds: F64, lightness: F64) -> Tint {
  swirl = (offset.x * 3.0 + seconds * 1.3).sin()
  tint.of_hue(lightness, 0.14, offset.y * 190.0 + swirl * 60.0 + seconds * 25.0)
}

// The rim is what touches things, so it shows plainly where it's frozen: ice is a solid white line,
// and film is a colored one, with gaps.
fn ink_rim(edit picture: Picture, bubble: Bubble, axes: Point, seconds: F64) {
  dots = (6.3 * radius / picture.dot_size).to_int() else panic("a picture has a size")
  for step in 0..dots {
    outward = heading(360.0 * F64(step) / F64(dots))
    point = bubble.position + outward.times(axes).scale(1.0 - 0.4 * picture.dot_size / radius)
    if bubble.shell.cells[bubble.site_at(outward.scale(radius))] is :ice(_) {
      picture.dot(point, tint.white)
    } else if step % 2 == 0 {
      picture.dot(point, shimmer(outward, seconds, 0.78))
    }
  }
}

// `axes` has the shell's half width and half height. Only `sites` get veins, but every crack shows.
pub fn ink_ferns(edit picture: Picture, bubble: Bubble, axes: Point, sites: [Site]) {
  // On a small bubble, branches would run together. Stems go over them, in a brighter ink.
  if radius / picture.dot_size >= dots_for_branches {
    ink_veins(edit picture, bubble, axes, sites, :branch, 0.84)
  }

  ink_veins(edit picture, bubble, axes, sites, :stem, 0.98)
  for site in lattice.shell_sites {
    if bubble.shell.cells[site].is_cracked() { picture.dot(place(bubble, axes, site), tint.amber) }
  }
}

fn ink_veins(
  edit picture: Picture,
  bubble: Bubble,
  axes: Point,
  sites: [Site],
  form: Form,
  lightness: F64,
) {
  for site in sites {
    :ice(ice) = bubble.shell.cells[site] else continue
    if ice.sprig.form != form { continue }
    from = place(bubble, axes, ice.sprig.parent_of(site))
    picture.line(from, place(bubble, axes, site), vein_tint(ice, lightness))
  }
}

fn place(bubble: Bubble, axes: Point, site: Site) -> Point {
  bubble.position + bubble.from_shell(lattice.position(site)).times(axes)
}

fn vein_tint(ice: Ice, lightness: F64) -> Tint {
  tint.of_hue(lightness, 0.04, tint.crystal_hue(ice.crystal))
}

// Flings the shell's cells outward, `seconds` after it broke.
pub fn draw_shards(edit picture: Picture, bubble: Bubble, seconds: F64) {
  if seconds > 2.5 { return }
  for index, site in lattice.shell_sites {
    if index % 9 != 0 { continue }
    outward = bubble.from_shell(lattice.position(site)).scale(radius)
    spread = 1.0 + (1.0 - (-3.0 * seconds).exp()) * F64(index % 7 + 1) * 0.2
    color = if bubble.shell.cells[site] is :ice(ice) {
      vein_tint(ice, 0.95)
    } else {
      shimmer(outward, seconds, 0.78)
    }

    picture.dot(bubble.position + outward.scale(spread) - vec2(0.0, 9.0 * seconds * seconds), color)
  }
}
