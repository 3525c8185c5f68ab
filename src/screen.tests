import ./onlooker

// The screen at 80 by 24, as a terminal with these colors shows it.
fn shown(app: App, palette: ColorSupport) -> Frame {
  var frame = Frame.new((80, 24))
  draw(edit frame, app, palette)
  onlooker.as_shown(frame, palette)
}

test "the marker over garden 5's far post stands out from the sun's glow" {
  set_time_limit(120s)
  palette = each(ColorSupport.true_color, ColorSupport.ansi256)
  var app = App.new(5, 1), sightings = 0
  app.choose(:far)
  for _ in 0..100 {
    app.advance()
    marker =
      shown(app, palette).runs().join([]).first_where(run => run.text.contains("▼")) else continue
    expect onlooker.contrast(marker.style) >= 3.0
    sightings += 1
  }

  expect sightings > 60
}

// The background of each character in a box, which includes its corners.
fn backgrounds(frame: Frame, top_left: (Int, Int), bottom_right: (Int, Int)) -> List<tui.Color> {
  frame.runs()[top_left.1..=bottom_right.1].flat_map(runs => {
    row = runs.flat_map(run => List.filled(run.text.char_count(), run.style.background))
    copy row[top_left.0..=bottom_right.0]
  })
}

test "with 256 colors, the top of the sky is blue" {
  expect backgrounds(shown(App.new(2, 1), :ansi256), (0, 0), (49, 2)).all(onlooker.is_blue)
}

// The player starts at the bubble's lower left.
fn warmth_of_near_side(app: App) -> Size {
  backgrounds(shown(app, :ansi256), (50, 8), (64, 13)).count(onlooker.is_warm)
}

test "with 256 colors, a puff leaves a warm patch on the close-up's near side" {
  var app = App.new(2, 1)
  app.launch()
  expect warmth_of_near_side(app) == 0
  app.flight.blow(:puff)
  for _ in 0..7 { app.advance() }
  expect warmth_of_near_side(app) >= 20
}
