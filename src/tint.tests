import extra/tui { Frame, Style }
import ./onlooker

test "a terminal with 256 colors shows the one that the game expects" (red: u8, green: u8) {
  var frame = Frame.new((256, 1))
  tints = List.filled_by(256, blue => vec3(F64(red), F64(green), F64(blue)))
  for column, tint in tints {
    frame.put(column, 0, "@", Style { background: to_terminal(tint) })
  }

  seen = onlooker.as_shown(frame, :ansi256)
    .runs()[0]
    .flat_map(run => List.filled(run.text.size, run.style.background))
  for column, tint in tints {
    expect onlooker.levels(seen[column]) == onlooker.levels(to_terminal(nearest_of_256(tint)))
  }
}
