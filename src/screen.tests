import ./onlooker

// The screen at 80 by 24, as a terminal with these colors shows it.
fn shown(app: App, palette: ColorSupport) -> Frame {
  var frame = Frame.new((80, 24))
  draw(edit frame, app, palette)
  onlooker.as_shown(frame, palette)
}

test "the marker over garden 5's far post stands out from the sun's glow" {
  set_time_limit(120s)
  palette = each(ColorSupport.true_color, ColorSupport.ansi256)
  var app = App.new(5, 1), sightings = 0
  app.choose(:far)
  for _ in 0..100 {
    app.advance()
    marker =
      shown(app, palette).runs().join([]).first_where(run => run.text.contains("▼")) else continue
    expect onlooker.contrast(marker.style) >= 3.0
    sightings += 1
  }

  expect sightings > 60
}
