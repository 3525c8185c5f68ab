import system { FakeDisk }
import unix { FileControl, FileInfo }
import vectors { vec2 }
import ./flight { Flight }
import ./lattice { Point }
import ./loading
import ./medallion { Metal }
import ./onlooker { Spot }
import ./picture { Picture }
import ./pilot
import ./reading
import ./saving
import ./shelf { Filed, Shelf }

with Fs, Disk, FileInfo, FileControl = FakeDisk.new()

// The screen, as a terminal with these colors shows it.
fn shown(app: App, palette: ColorSupport, size: (Size, Size) = (80, 24)) -> Frame {
  var frame = Frame.new(size)
  draw(edit frame, app, palette)
  onlooker.as_shown(frame, palette)
}

test "the marker over garden 5's far post stands out from the sun's glow" {
  set_time_limit(120s)
  palette = each(ColorSupport.true_color, ColorSupport.ansi256)
  var app = App.new(5, 1), sightings = 0
  app.choose(:far)
  for _ in 0..100 {
    app.advance()
    marker =
      shown(app, palette).runs().join([]).first_where(run => run.text.contains("▼")) else continue
    expect onlooker.contrast(marker.style) >= 3.0
    sightings += 1
  }

  expect sightings > 60
}

test "with 256 colors, the marker bobs in a dark box, even where the sky is dark enough without it" {
  set_time_limit(120s)
  var app = App.new(2, 1), over_dark_sky = 0
  for (number, goal) in [(2, Goal.near), (2, Goal.middle), (5, Goal.far)] {
    if number != app.flight.garden.number { app = App.new(number, 1) }
    app.choose(goal)
    for _ in 0..100 { app.advance() }

    // With another post chosen, the marker is out of sight, and what's behind it shows.
    var unmarked = camera.new_picture(50, 23, app.camera_x, :ansi256)
    elsewhere = Flight.new(app.flight.garden, if goal is :far { :near } else { :far }, 1)
    scene.draw_garden(edit unmarked, elsewhere, 0.0)
    sky = onlooker.spots(unmarked, 50, :ansi256)

    // It takes 32 ticks to bob up and down.
    for _ in 0..32 {
      app.advance()
      seen = onlooker.spots_on(shown(app, :ansi256), 0, unmarked, 50)
      at = seen.find_where(spot => spot.char == '▼') else panic("the marker is in sight")
      expect (seen[at].style.color, seen[at].style.background) == (:numbered(215), :numbered(234))
      unboxed = tui.Style { ..seen[at].style, background: sky[at].style.background }
      if unboxed != seen[at].style and onlooker.contrast(unboxed) >= 3.0 { over_dark_sky += 1 }
    }
  }

  expect over_dark_sky > 0
}

// The background of each character in a box, which includes its corners.
fn backgrounds(frame: Frame, top_left: (Int, Int), bottom_right: (Int, Int)) -> List<tui.Color> {
  frame.runs()[top_left.1..=bottom_right.1].flat_map(runs => {
    row = runs.flat_map(run => List.filled(run.text.char_count(), run.style.background))
    copy row[top_left.0..=bottom_right.0]
  })
}

test "with 256 colors, the top of the sky is blue" {
  expect backgrounds(shown(App.new(2, 1), :ansi256), (0, 0), (49, 2)).all(onlooker.is_blue)
}

// The player starts at the bubble's lower left.
fn warmth_of_near_side(app: App) -> Size {
  backgrounds(shown(app, :ansi256), (50, 8), (64, 13)).count(onlooker.is_warm)
}

test "with 256 colors, a puff leaves a warm patch on the close-up's near side" {
  var app = App.new(2, 1)
  app.launch()
  expect warmth_of_near_side(app) == 0
  app.flight.blow(:puff)
  for _ in 0..7 { app.advance() }
  expect warmth_of_near_side(app) >= 20
}

// The post to choose, and the one to land on.
table way_to_win(metal: Metal) -> (Goal, Goal) {
  :pewter => (:far, :near)
  :bronze => (:near, :near)
  :silver => (:middle, :middle)
  :gold   => (:far, :far)
}

// A game in which the pilot has just won this metal. Each has other snow, and so other frost.
fn just_won(metal: Metal) -> App {
  (chosen, post) = way_to_win(metal)
  var app = App.new(2, Int(metal))
  while app.flight.outcome is not :landed(_) {
    app.choose(chosen)
    app.launch()
    pilot.finish_flight(edit app, post)
  }

  expect app.unsaved[0].metal == metal
  app
}

// The colors of the words on a screen that has 16.
fn word_colors(app: App) -> List<tui.Color> {
  shown(app, :ansi16)
    .runs()
    .join([])
    .filter(run => run.text.bytes.any(byte => byte.is_letter()))
    .map(run => run.style.color)
}

test "with 16 colors, each metal's words are as bright as the first screen's" {
  set_time_limit(120s)
  usual = word_colors(App.new(2, 1))
  expect usual.all(color => color is :white | :numbered(11 | 15))
  var app = just_won(each(Metal.all))
  expect word_colors(app).all(color => usual.has(color) or color is :numbered(10))  // mint
  app.mark_saved(1, "somewhere", system.FileTime.from_seconds(0))
  app.open_cabinet(app.shelf)
  expect word_colors(app).all(color => usual.has(color))
}

// A medallion's enamel reaches 8 cm from its center, and its rim 9.6. These numbers and the layout
// below are written out, and not taken from the game, so that they check it.
const enamel_radius: F64 = 8.0
const rim_radius: F64 = 9.6

// The part of the screen that a medallion is drawn in. It's at the top, `left` columns in, and its
// height shows `side` centimeters.
data MedallionBox { left: Size, columns: Size, rows: Size, side: F64 }

// In the cabinet, a medallion fills the garden's place, above the row of keys. At a landing it's in
// the panel, with a twentieth to spare, and has eight more rows of words under it.
fn medallion_box(app: App, size: (Size, Size) = (80, 24)) -> MedallionBox {
  panel_columns = min(max(size.0 / 3, 30), size.0 / 2)
  (left, columns, free_rows, side) = if app.is_in_cabinet {
    (0, size.0 - panel_columns, size.1 - 1, 2.0 * rim_radius)
  } else {
    (size.0 - panel_columns, panel_columns, size.1 - 1 - 8, 2.0 * rim_radius * 1.05)
  }

  MedallionBox { left, columns, rows: min(columns / 2, free_rows), side }
}

fn MedallionBox.blank(self, center: Point) -> Picture {
  Picture.new(@columns, @rows, center, @side, :true_color)
}

// What the frame has in the box. Each spot's place is measured from the medallion's center.
fn MedallionBox.spots_on(self, frame: Frame) -> List<Spot> {
  onlooker.spots_on(frame, @left, @blank(vec2(0.0, 0.0)), @columns)
}

fn MedallionBox.row_height(self) -> F64 { @side / F64(@rows) }

fn expect_no_blue_specks(app: App) {
  box = medallion_box(app)
  var inside = 0
  for spot in box.spots_on(shown(app, :ansi256)) {
    for (at, color) in spot.pixels(box.row_height()) {
      if not onlooker.is_blue(color) { continue }
      expect at.length() < enamel_radius
      inside += 1
    }
  }

  expect inside > 100
}

test "with 256 colors, a landing's medallion has no blue specks around its rim" {
  set_time_limit(120s)
  var app = just_won(each(Metal.all))
  for _ in 0..9 {
    expect_no_blue_specks(app)
    for _ in 0..14 { app.advance() }
  }
}

// A pixel that's past a medallion's enamel, and the dots that are drawn on its character.
data RimPixel { color: tui.Color, dots: Char? }

// With 256 colors, the rim of the medallion in the landing's panel or in the cabinet.
fn rim_on(app: App, size: (Size, Size) = (80, 24)) -> List<RimPixel> {
  box = medallion_box(app, size)
  var rim = List<RimPixel>()
  for spot in box.spots_on(shown(app, :ansi256, size)) {
    for (at, color) in spot.pixels(box.row_height()) {
      dots: Char? = if spot.is_ink() { spot.char } else { none }
      if enamel_radius < at.length() < rim_radius { rim.push(RimPixel { color, dots }) }
    }
  }

  expect rim.size >= box.rows * box.rows / 2
  rim
}

fn is_bare_gray(pixel: RimPixel) -> Bool {
  (red, green, blue) = onlooker.levels(pixel.color)
  red == green and green == blue and pixel.dots is none
}

test "with 256 colors, a silver rim is all gray, at the landing and in the cabinet" {
  set_time_limit(120s)
  var app = just_won(:silver)
  expect rim_on(app).all(is_bare_gray)
  app.mark_saved(1, "somewhere", system.FileTime.from_seconds(0))
  app.open_cabinet(app.shelf)
  expect rim_on(app).all(is_bare_gray)
}

// The rim that this frost leaves in the landing's panel, and then in the cabinet.
fn rims_beside(
  metal: Metal,
  flakes: [lattice.Site],
  ticks: Size,
  size: (Size, Size),
) -> List<List<RimPixel>> {
  (chosen, post) = way_to_win(metal)
  var app = App.new(2, 1), shelf = Shelf.new()
  app.flight = flight.landed_with(flakes, ticks, chosen, post)
  app.launch()
  at_landing = rim_on(app, size)

  exhibit = Frozen.of(reading.exhibit_of(pilot.medallion_of(app.flight)))
  shelf.put(Filed { number: 1, exhibit, written: system.FileTime.from_seconds(0) })
  app.open_cabinet(shelf)
  [at_landing, rim_on(app, size)]
}

fn expect_same_rim(metal: Metal, flakes: [lattice.Site], ticks: Size, size: (Size, Size)) {
  rims = rims_beside(metal, flakes, ticks, size)
  expect rims == rims_beside(metal, [lattice.site_at(vec2(0.0, 0.0))], 10, size)
  for pixel in rims.join([]) {
    (red, green, blue) = onlooker.levels(pixel.color)
    expect red >= max(green, blue) and pixel.dots is none
  }
}

test "with 256 colors, a rim is the same with ferns all round it as with frost in the middle" {
  set_time_limit(120s)
  all_round = List.filled_by(12, hour => lattice.site_at(flight.bearing(hour % 12).scale(0.8)))

  // At 100 by 34, the rim's inner edge goes through the very center of some pixels.
  expect_same_rim(each(Metal.all), all_round, 400, each((80, 24), (100, 34)))
}

type Flakes = List<u16> where 1 <= it.size <= 8
type Ticks = Int where 0 <= it <= 250

test "with 256 colors, a rim is the same whatever frost lies beside it, at any size" (
  metal: Metal,
  flakes: Flakes,
  ticks: Ticks,
  columns: Columns,
  rows: Rows,
) {
  set_time_limit(120s)
  sites = flakes.map(flake => lattice.shell_sites[Int(flake) % lattice.shell_sites.size])
  expect_same_rim(metal, sites, ticks, (columns, rows))
}

// How many characters in the garden's place have another background than this medallion would give
// them: first on its face, and then on its rim.
fn differences(app: App, won: Medallion) -> (Size, Size) {
  box = medallion_box(app)
  var picture = box.blank(won.bubble.position), face = 0, rim = 0
  won.draw(edit picture, 0.0)
  seen = box.spots_on(shown(app, :true_color))
  for index, spot in onlooker.spots(picture, box.columns) {
    if spot.style.background == seen[index].style.background { continue }
    distance = (spot.at - won.bubble.position).length()
    if distance < 7.4 { face += 1 }
    if distance > 8.6 { rim += 1 }
  }

  (face, rim)
}

test "at each place in the cabinet, the frost and the rim are those of the medallion that's named" {
  set_time_limit(120s)
  landings = Metal.all.map(metal => just_won(metal).unsaved[0])
  for won in landings { _ = saving.save_afresh("medallions", won) }

  var app = App.new(2, 1)
  app.open_cabinet(loading.read_shelf("medallions"))
  for named in reverse landings {
    text = shown(app, :true_color).text()
    expect text.contains("A {named.metal.name} medallion") and text.contains(named.caption())
    for won in landings {
      // Its face has over 400 characters. A file's numbers are rounded, which can change a few.
      (face, rim) = differences(app, won)
      expect if won.metal == named.metal {
        face <= 5 and rim == 0
      } else {
        face > 200 and rim > 100
      }
    }

    expect_no_blue_specks(app)
    expect word_colors(app).all(color => color is not :red | :numbered(1 | 8))
    app.browse(-1)
  }
}

test "in true color, the player stands out all the way across the sun" {
  set_time_limit(120s)
  var app = App.new(2, 1), crossings = 0
  app.launch()

  // The sun is behind the bubble's right side once it has overshot the chosen post. Then it sinks.
  while app.flight.bubble.position.x < Goal.near.x + 4.0 and app.flight.outcome is :flying {
    pilot.take_turn(edit app, :middle)
  }

  while app.flight.station != 0 { app.flight.circle(:clockwise) }
  while app.flight.outcome is :flying {
    var garden_alone = camera.new_picture(50, 23, app.camera_x, :true_color)
    scene.draw_garden(edit garden_alone, app.flight, 0.0)
    seen = onlooker.spots_on(shown(app, :true_color), 0, garden_alone, 50)
    at = seen.find_where(spot => spot.char == '@') else panic("the player is in sight")
    expect onlooker.contrast(seen[at].style) >= 3.0
    behind = onlooker.spots(garden_alone, 50)[at].style.background
    if onlooker.contrast(tui.Style { ..seen[at].style, background: behind }) < 1.4 {
      crossings += 1
    }

    app.advance()
  }

  expect crossings > 10
}

test "with 256 colors, the player stands out as they come down past a post's cap" {
  set_time_limit(120s)
  var app = App.new(2, 5), sightings = 0
  app.launch()
  while app.flight.outcome is :flying {
    pilot.take_watched_turn(edit app, :near, (moved, _) => {
      for run in shown(moved, :ansi256).runs().join([]) {
        if not run.text.contains("@") { continue }
        expect onlooker.contrast(run.style) >= 3.0
        sightings += 1
      }
    })
  }

  expect app.flight.outcome == :landed(:near) and sightings > 150
}

test "the player stays in the garden under a bubble that sinks, at any size and in any colors" {
  set_time_limit(120s)
  size = each((80, 24), (40, 12), (120, 40))
  var app = App.new(2, 1)
  app.launch()
  app.flight.circle(:counterclockwise)
  while app.flight.outcome is :flying {
    // The colors take turns while it's high, and near the snow each frame has them all.
    for palette in ColorSupport.all {
      if app.flight.bubble.position.y > 17.0 and app.ticks % ColorSupport.all.size != Int(palette) {
        continue
      }

      var frame = Frame.new(size)
      draw(edit frame, app, palette)
      expect frame.text().count("@") == 2  // One is in the close-up.
    }

    app.advance()
  }

  expect app.flight.outcome == :lost(:sank)
}

type Columns = Int where 40 <= it <= 160
type Rows = Int where 12 <= it <= 60
type Along = Int where 8 <= it <= 392
type Millimeters = Int where 1 <= it <= 740

test "wherever the player stands in flight, they're in the garden, but past its top and ends" (
  columns: Columns,
  rows: Rows,
  palette: ColorSupport,
  along: Along,
  above_snow: Millimeters,
) {
  set_time_limit(120s)
  var app = App.new(1, 1)
  app.flight = flight.hovering_at(vec2(F64(along), 13.0 + F64(above_snow) / 10.0))
  app.launch()
  for _ in 0..12 {
    app.flight.circle(:clockwise)
    place = app.flight.bubble.position + flight.bearing(app.flight.station).scale(16.0)
    if not (0.01 < place.x < 399.99 and place.y < 79.99) { continue }

    var frame = Frame.new((columns, rows))
    draw(edit frame, app, palette)
    expect frame.text().count("@") == 2  // One is in the close-up.
  }
}
