// A drawing for the terminal, in two layers. Paint is soft color, with two pixels to a character.
// Ink is fine lines over it, with eight braille dots to a character. Whatever the player has to see
// is in ink, so the game still works where there's too little color for paint.
import colors { ColorSupport }
import vectors { vec2 }
import extra/tui { Frame, Style }
import ./lattice { Point }
import ./tint { Tint }

// What a glyph is shown on. It applies to whatever is painted there, now or later.
pub type Backing =
  | paint     // the paint as it is
  | dimmed    // the paint, dimmed just enough for the glyph to stand out
  | dark_box  // the night's color, whatever the paint

type Mark = blank | dots(u8) | glyph(Char, Backing)
data Ink { mark: Mark = :blank, tint: Tint = tint.white }

pub type Picture {
  columns: Size,
  pub readonly rows: Size,
  pub readonly palette: ColorSupport,
  // The corners of the part of the world that it shows.
  pub readonly low: Point,
  pub readonly high: Point,
  // The distance between two dots, in the world's units. Dots are about as far apart across as
  // down.
  pub readonly dot_size: F64,
  paint: List<Tint>,
  ink: List<Ink>,
}

// Shows `height` units of the world from top to bottom, and as many across as fit.
pub fn Picture.new(
  columns: Size,
  rows: Size,
  center: Point,
  height: F64,
  palette: ColorSupport,
) -> Picture {
  dot_size = height / F64(max(rows, 1) * 4)
  half = vec2(F64(columns), F64(rows * 2)).scale(dot_size)
  Picture {
    columns,
    rows,
    palette,
    low: center - half,
    high: center + half,
    dot_size,
    paint: List.filled(columns * rows * 2, tint.night),
    ink: List.filled(columns * rows, Ink {}),
  }
}

pub fn Picture.has_paint(self) -> Bool { tint.has_paint(@palette) }

// Counts dots from the top left. A point off the picture gives one that's just off it.
fn Picture.dot_at(self, point: Point) -> (Int, Int) {
  (
    ((point.x - @low.x) / @dot_size).floor().to_int_clamped(-1, @columns * 2),
    ((@high.y - point.y) / @dot_size).floor().to_int_clamped(-1, @rows * 4),
  )
}

fn Picture.character_at(self, x: Int, y: Int) -> Size? {
  if 0 <= x < @columns * 2 and 0 <= y < @rows * 4 { y / 4 * @columns + x / 2 } else { none }
}

fn Picture.pixel_center(self, x: Int, y: Int) -> Point {
  vec2(@low.x + F64(x * 2 + 1) * @dot_size, @high.y - F64(y * 2 + 1) * @dot_size)
}

// Repaints each pixel in a box, given its center and its color so far.
pub fn Picture.shade(edit self, low: Point, high: Point, shader: fn(Point, Tint) -> Tint) {
  (left, top) = @dot_at(vec2(low.x, high.y))
  (right, bottom) = @dot_at(vec2(high.x, low.y))
  for y in max(top, 0) / 2..min((bottom + 2) / 2, @rows * 2) {
    for x in max(left, 0) / 2..min((right + 2) / 2, @columns) {
      @paint[y * @columns + x] = shader(@pixel_center(x, y), @paint[y * @columns + x])
    }
  }
}

// Paints each pixel that's given a color, and rubs out the ink of its character, since a character
// with ink would blend its two pixels.
pub fn Picture.cover(edit self, color_at: fn(Point) -> Tint?) {
  for y in 0..@rows * 2 {
    for x in 0..@columns {
      @paint[y * @columns + x] = color_at(@pixel_center(x, y)) else continue
      @ink[y / 2 * @columns + x] = Ink {}
    }
  }
}

// How much of a pixel a shape covers, when the pixel's center is this far inside its edge.
pub fn coverage(depth: F64, dot_size: F64) -> F64 {
  (depth / (dot_size * 2.0) + 0.5).clamp(0.0, 1.0)
}

const braille_bits: [[u8; 2]; 4] = [[1, 8], [2, 16], [4, 32], [64, 128]]

// A character has one color of ink, which is the last that was drawn in it.
pub fn Picture.dot(edit self, point: Point, color: Tint) {
  (x, y) = @dot_at(point)
  edit ink = @ink[@character_at(x, y) else return]
  bit = braille_bits[y % 4][x % 2]
  ink = Ink { mark: :dots(if ink.mark is :dots(others) { others | bit } else { bit }), tint: color }
}

pub fn Picture.line(edit self, from: Point, to: Point, color: Tint) {
  if max(from.x, to.x) < @low.x or min(from.x, to.x) > @high.x { return }
  dots =
    ((to - from).max_abs_component() / @dot_size).ceil().to_int() else panic("a line is finite")
  steps = max(dots, 1)
  for step in 0..=steps { @dot(from.mix(to, F64(step) / F64(steps)), color) }
}

pub fn Picture.glyph(edit self, point: Point, glyph: Char, color: Tint, backing: Backing = :paint) {
  (x, y) = @dot_at(point)
  @ink[@character_at(x, y) else return] = Ink { mark: :glyph(glyph, backing), tint: color }
}

// Rubs out the ink within a circle.
pub fn Picture.erase(edit self, center: Point, radius: F64) {
  for index, edit ink in @ink {
    offset = vec2(F64(index % @columns * 2 + 1), -F64(index / @columns * 4 + 2)).scale(@dot_size)
    if (vec2(@low.x, @high.y) + offset - center).length() < radius { ink = Ink {} }
  }
}

pub fn Picture.put_on(self, edit frame: Frame, left: Int, top: Int) {
  for row in 0..@rows {
    for column in 0..@columns {
      (glyph, style) = @character(column, row)
      frame.put(left + column, top + row, "{glyph}", style)
    }
  }
}

fn Picture.character(self, column: Size, row: Size) -> (Char, Style) {
  upper = @paint[row * 2 * @columns + column]
  lower = @paint[(row * 2 + 1) * @columns + column]
  ink = @ink[row * @columns + column]
  paint = upper.mix(lower, 0.5)
  behind = match ink.mark {
    :glyph(_, :dimmed) => tint.dimmed_behind(ink.tint, paint, @palette)
    :glyph(_, :dark_box) => tint.night
    :glyph(_, :paint) | :dots(_) | :blank => paint
  }

  background = tint.to_paint(behind, @palette)
  style = Style { color: tint.to_terminal(ink.tint), background }
  match ink.mark {
    :glyph(glyph, _) => (glyph, Style { ..style, bold: true })
    :dots(bits) => (Char.of(0x2800 + u32(bits)) else panic("braille has every pattern"), style)
    // A space is much cheaper to send than a block with two colors.
    :blank if not @has_paint() or (upper - lower).length() < 7.0 => (' ', Style { background })
    :blank => (
      '▀',
      Style { color: tint.to_paint(upper, @palette), background: tint.to_paint(lower, @palette) },
    )
  }
}
