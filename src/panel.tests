import ./onlooker

test "with 16 colors, no word comes out blue, whatever its tint" (red: u8, green: u8, blue: u8) {
  color = tint.hex((u32(red) << 16) | (u32(green) << 8) | u32(blue))
  var side = Panel.new(10, 2, :ansi16)
  side.say("said", color)
  side.row_of([("in a row", color)])
  for runs in onlooker.as_shown(side.frame, :ansi16).runs() {
    expect runs.all(run => run.text.is_blank() or run.style.color is not :blue | :numbered(4 | 12))
  }
}
