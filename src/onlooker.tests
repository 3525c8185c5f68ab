// Reads a picture back as a player sees it, a character at a time.
import colors { ColorSupport }
import vectors { vec2 }
import extra/tui { Frame, Style }
import ./lattice { Point }
import ./picture { Picture }

// `at` is the point of the world that's in the middle of the character.
pub data Spot { at: Point, char: Char, style: Style }

pub fn Spot.is_ink(self) -> Bool { @char is '⠁'..='⣿' }

// What a terminal with these colors makes of a frame.
pub fn as_shown(frame: Frame, palette: ColorSupport) -> Frame {
  var display = tui.Display.new(tui.Modes { palette })
  var terminal = tui.Pane.new(frame.columns, frame.rows, 0)
  _ = terminal.push(display.draw(frame).bytes)
  terminal.frame(0)
}

// The picture has to be this many columns wide.
pub fn spots(picture: Picture, columns: Size, palette: ColorSupport = :true_color) -> List<Spot> {
  var frame = Frame.new((columns, picture.rows))
  picture.put_on(edit frame, 0, 0)
  if palette is not :true_color { frame = as_shown(frame, palette) }
  spots_on(frame, 0, picture, columns)
}

// Reads the part of a frame that such a picture would cover, at the top and `left` columns in.
pub fn spots_on(frame: Frame, left: Size, picture: Picture, columns: Size) -> List<Spot> {
  var found = List<Spot>()
  size = (picture.high - picture.low).over(vec2(F64(columns), F64(picture.rows)))
  for row, runs in frame.runs()[..picture.rows] {
    chars = runs.flat_map(run => run.text.char_list().map(char => (char, run.style)))
    for column, (char, style) in chars {
      if not (left <= column < left + columns) { continue }
      offset = vec2(F64(column - left) + 0.5, -F64(row) - 0.5).times(size)
      found.push(Spot { at: vec2(picture.low.x, picture.high.y) + offset, char, style })
    }
  }

  found
}

// The red, green and blue of a true color, or of one of the 256 that's past the first 16.
pub fn levels(color: tui.Color) -> (Int, Int, Int) {
  cube = [0, 95, 135, 175, 215, 255]
  match color {
    :rgb(red, green, blue) => (Int(red), Int(green), Int(blue))
    :numbered(number) if number >= 232 => {
      gray = 8 + 10 * (Int(number) - 232)
      (gray, gray, gray)
    }
    :numbered(number) if number >= 16 => {
      index = Int(number) - 16
      (cube[index / 36], cube[index / 6 % 6], cube[index % 6])
    }
    else => panic("the terminal chooses how this color looks")
  }
}

// The contrast of a character with its background, as WCAG 2 defines it. It's from 1 to 21.
pub fn contrast(style: Style) -> F64 {
  (ink, paper) = (luminance(style.color), luminance(style.background))
  (max(ink, paper) + 0.05) / (min(ink, paper) + 0.05)
}

fn luminance(color: tui.Color) -> F64 {
  (red, green, blue) = levels(color)
  0.2126 * linear(red) + 0.7152 * linear(green) + 0.0722 * linear(blue)
}

fn linear(level: Int) -> F64 {
  share = F64(level) / 255.0
  if share <= 0.04045 { share / 12.92 } else { ((share + 0.055) / 1.055).pow(2.4) }
}

// WCAG's own example of a gray that just reaches 4.5 to 1 on white.
expect contrast(Style { color: :numbered(243), background: :numbered(231) }).to_fixed(2) == "4.54"

pub fn is_blue(color: tui.Color) -> Bool {
  (red, green, blue) = levels(color)
  blue > max(red, green)
}

// A character's two pixels of paint, with their centers. It has to be `height` high.
pub fn Spot.pixels(self, height: F64) -> List<(Point, tui.Color)> {
  up = vec2(0.0, height / 4.0)
  upper = if @char == '▀' { @style.color } else { @style.background }
  [(@at + up, upper), (@at - up, @style.background)]
}

pub fn is_warm(color: tui.Color) -> Bool {
  (red, green, blue) = levels(color)
  red > max(green, blue)
}

// Ink stands out with 256 colors if its contrast is 3 to 1, or near to what it is in true color.
pub fn stands_out(in_256: Spot, in_true_color: Spot) -> Bool {
  contrast(in_256.style) >= min(3.0, 0.75 * contrast(in_true_color.style))
}
