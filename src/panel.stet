// The column beside the garden, which is filled from the top down.
import colors { ColorSupport }
import extra/tui { Frame, Style }
import ./lattice { Point }
import ./picture { Picture }
import ./tint { Tint }

pub type Panel { pub readonly frame: Frame, pub readonly palette: ColorSupport, row: Size = 0 }

pub fn Panel.new(columns: Size, rows: Size, palette: ColorSupport) -> Panel {
  var panel = Panel { frame: Frame.new((columns, rows)), palette }
  for row in 0..rows {
    panel.frame.put(0, row, " ".repeat(columns), panel.style(tint.frost))
  }

  panel
}

pub fn Panel.style(self, color: Tint) -> Style {
  Style {
    color: tint.to_terminal(
      if tint.has_paint(@palette) { color } else { tint.without_blue(color) }
    ),
    background: tint.to_paint(tint.night, @palette),
  }
}

pub fn Panel.skip(edit self) { @row += 1 }

pub fn Panel.say(edit self, text: Str, color: Tint = tint.frost, is_bold: Bool = false) {
  style = Style { ..@style(color), bold: is_bold }
  for runs in tui.wrap([tui.Run { text, style }], max(@frame.columns - 2, 1)) {
    @frame.put_row(1, @row, runs)
    @row += 1
  }
}

pub fn Panel.headline(edit self, text: Str) {
  @skip()
  @say(text, tint.amber, true)
  @skip()
}

// One row in several colors.
pub fn Panel.row_of(edit self, parts: [(Text, Tint)]) {
  @frame.put_row(1, @row, parts.map(((text, color)) => tui.Run { text, style: @style(color) }))
  @row += 1
}

// The largest blank picture that shows a square of the world, and leaves `rows_below` for text.
pub fn Panel.square_picture(self, center: Point, side: F64, rows_below: Size) -> Picture {
  rows = max(min(@frame.columns / 2, @frame.rows - @row - rows_below), 0)
  Picture.new(@frame.columns, rows, center, side, @palette)
}

pub fn Panel.show(edit self, picture: Picture) {
  picture.put_on(edit @frame, 0, @row)
  @row += picture.rows
}
