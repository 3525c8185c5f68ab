// Reads a picture back as a player sees it, a character at a time.
import colors { ColorSupport }
import vectors { vec2 }
import extra/tui { Frame, Style }
import ./lattice { Point }
import ./picture { Picture }

// `at` is the point of the world that's in the middle of the character.
pub data Spot { at: Point, char: Char, style: Style }

pub fn Spot.is_ink(self) -> Bool { @char is '⠁'..='⣿' }

// What a terminal with these colors makes of a frame.
pub fn as_shown(frame: Frame, palette: ColorSupport) -> Frame {
  var display = tui.Display.new(tui.Modes { palette })
  var terminal = tui.Pane.new(frame.columns, frame.rows, 0)
  _ = terminal.push(display.draw(frame).bytes)
  terminal.frame(0)
}

// The picture has to be this many columns wide.
pub fn spots(picture: Picture, columns: Size, palette: ColorSupport = :true_color) -> List<Spot> {
  var frame = Frame.new((columns, picture.rows)), found = List<Spot>()
  picture.put_on(edit frame, 0, 0)
  if palette is not :true_color { frame = as_shown(frame, palette) }
  size = (picture.high - picture.low).over(vec2(F64(columns), F64(picture.rows)))
  for row, runs in frame.runs() {
    var column = 0
    for run in runs {
      for char in run.text.chars {
        offset = vec2(F64(column) + 0.5, -F64(row) - 0.5).times(size)
        found.push(Spot {
          at: vec2(picture.low.x, picture.high.y) + offset,
          char,
          style: run.style,
        })

        column += 1
      }
    }
  }

  found
}
