// Colors that can be mixed, as red, green and blue from 0 to 255.
import colors { ColorSupport }
import vectors { vec3 }
import extra/tui
import ./lattice { heading }

pub type Tint = vectors.Vec3<F64>

pub fn hex(code: u32) -> Tint {
  vec3(F64(code >> 16), F64((code >> 8) & 255), F64(code & 255))
}

pub const white = hex(0xffffff)
pub const night = hex(0x0d1226)
pub const amber = hex(0xffc062)
pub const mint = hex(0x7df0b0)
pub const coral = hex(0xff7066)
pub const mist = hex(0x9aaad8)
pub const frost = hex(0xe4f1ff)

// A color by its lightness from 0 to 1, its strength, and its hue in degrees.
pub fn of_hue(lightness: F64, chroma: F64, hue: F64) -> Tint {
  direction = heading(hue).scale(chroma)
  color = colors.oklab(lightness, direction.x, direction.y)
  vec3(F64(color.red()), F64(color.green()), F64(color.blue()))
}

// Hues run from sea green through blue to orchid. Stepping by the golden ratio keeps each crystal's
// far from those just before it.
pub fn crystal_hue(crystal: Size) -> F64 {
  steps = 0.42 + 0.618034 * F64(crystal)
  160.0 + 180.0 * (steps - steps.floor())
}

fn channel(level: F64) -> u8 { u8(level.round().to_int_clamped(0, 255)) }

pub fn to_terminal(tint: Tint) -> tui.Color {
  :rgb(channel(tint.x), channel(tint.y), channel(tint.z))
}

// With fewer colors than these, the game is a line drawing.
pub fn has_paint(palette: ColorSupport) -> Bool { palette is :ansi256 | :true_color }

// With 16 colors, even a pale blue is shown as plain blue, which is hard to read on black.
pub fn without_blue(tint: Tint) -> Tint {
  if tint.z < max(tint.x, tint.y) { return tint }
  gray = (tint.x + tint.y + tint.z) / 3.0
  vec3(gray, gray, gray)
}

pub fn to_paint(tint: Tint, palette: ColorSupport) -> tui.Color {
  // Ink is pale, so it can't be left on the terminal's own background, which may be white.
  if not has_paint(palette) { return :black }
  to_terminal(paint_for(tint, palette))
}

fn paint_for(tint: Tint, palette: ColorSupport) -> Tint {
  if palette is :ansi256 { kept_blue(tint) } else { tint }
}

// The 256 colors have many grays and few dull blues or purples, so the nearest to one of those is
// mostly a gray. This picks from the few, and errs on the dark side to let the ink stand out.
fn kept_blue(tint: Tint) -> Tint {
  (red, green, blue) = (tint.x, tint.y, tint.z)
  is_bluish = blue >= max(red - 25.0, green + 16.0) and red >= green - 16.0
  is_dull = red < 155.0 and green < 115.0 and blue < green + 64.0
  is_nearly_black = blue < 48.0
  if not is_bluish or not is_dull or is_nearly_black { return tint }
  if red >= 125.0 { return hex(0x875f87) }
  hex(if green < 48.0 { 0x00005f } else if green < 80.0 { 0x000087 } else { 0x5f5f87 })
}

// What's shown for a tint, of the cube of 216 colors and the 24 grays.
fn nearest_of_256(tint: Tint) -> Tint {
  asked = vec3(F64(channel(tint.x)), F64(channel(tint.y)), F64(channel(tint.z)))
  in_cube = vec3(cube_level(asked.x), cube_level(asked.y), cube_level(asked.z))
  level = 8.0 + 10.0 * (((asked.x + asked.y + asked.z) / 3.0 - 8.0) / 10.0).round().clamp(0.0, 23.0)
  gray = vec3(level, level, level)
  if (gray - asked).length_squared() < (in_cube - asked).length_squared() { gray } else { in_cube }
}

// The cube's levels are 0, and then 95 to 255 in steps of 40.
fn cube_level(level: F64) -> F64 {
  if level < 48.0 { 0.0 } else { 95.0 + 40.0 * max(((level - 95.0) / 40.0).round(), 0.0) }
}

// How much light a terminal gives for this tint, as WCAG measures it.
fn luminance(tint: Tint, palette: ColorSupport) -> F64 {
  shown = if palette is :ansi256 { nearest_of_256(tint) } else { tint }
  0.2126 * linear(shown.x) + 0.7152 * linear(shown.y) + 0.0722 * linear(shown.z)
}

fn linear(level: F64) -> F64 { colors.srgb_to_linear(F64(channel(level)) / 255.0) }

// Dims the paint behind some pale ink until their contrast is 3 to 1.
pub fn dimmed_behind(ink: Tint, paint: Tint, palette: ColorSupport) -> Tint {
  for step in 0..20 {
    dimmed = paint.mix(night, F64(step) / 20.0)
    behind = luminance(paint_for(dimmed, palette), palette)
    if (luminance(ink, palette) + 0.05) / (behind + 0.05) >= 3.0 { return dimmed }
  }

  night
}

pub fn to_color(tint: Tint) -> colors.Color {
  colors.rgb(channel(tint.x), channel(tint.y), channel(tint.z))
}

expect "{to_color(hex(0x102030))}" == "#102030"
expect to_terminal(hex(0x102030)) == :rgb(16, 32, 48)
expect to_terminal(of_hue(1.0, 0.0, 0.0)) == :rgb(255, 255, 255)
