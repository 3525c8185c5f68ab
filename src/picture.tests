// One unit to a dot, with the origin at the bottom left.
fn blank(palette: ColorSupport = :true_color) -> Picture {
  Picture.new(4, 2, vec2(4.0, 4.0), 8.0, palette)
}

fn Picture.lines(self) -> List<Text> {
  var frame = Frame.new((@columns, @rows))
  @put_on(edit frame, 0, 0)
  frame.text().lines().map(line => "{line.trim_end()}").filter(line => not line.is_empty())
}

test "a line is drawn in braille, and clipped at the edges" {
  var picture = blank()
  picture.line(vec2(-20.0, 7.5), vec2(20.0, 7.5), tint.white)
  picture.line(vec2(0.5, -20.0), vec2(0.5, 20.0), tint.white)
  expect picture.lines() == ["⡏⠉⠉⠉", "⡇"]
}

test "paint has two pixels to a character, and is left out where there's no color" {
  (palette, has_paint) = each(
    (ColorSupport.true_color, true),
    (ColorSupport.ansi256, true),
    (ColorSupport.ansi16, false),
    (ColorSupport.no_color, false),
  )
  var picture = blank(palette)
  picture.shade(vec2(-9.0, 6.5), vec2(3.5, 99.0), (_, _) => tint.white)
  picture.glyph(vec2(7.0, 7.0), '*', tint.white)
  expect picture.lines() == [if has_paint { "▀▀ *" } else { "   *" }]
}

test "erasing clears only its circle" {
  var picture = blank()
  picture.line(vec2(0.0, 7.5), vec2(8.0, 7.5), tint.white)
  picture.erase(vec2(4.0, 6.0), 2.0)
  expect picture.lines() == ["⠉  ⠉"]
}

test "nothing that's off the picture shows" (x: F64, y: F64) {
  if 0.0 <= x <= 8.0 and 0.0 <= y <= 8.0 { return }
  var picture = blank()
  picture.dot(vec2(x, y), tint.white)
  expect picture.lines().is_empty()
}
