import vectors { vec3 }
import extra/tui { Frame, Style }
import ./camera { new_picture }
import ./flight
import ./garden { Garden, Goal }
import ./onlooker { Spot }
import ./referee

fn text_of(flight: Flight, camera_x: F64) -> Text {
  var picture = new_picture(60, 20, camera_x, :ansi16), frame = Frame.new((60, 20))
  draw_garden(edit picture, flight, 0.0)
  draw_flight(edit picture, flight)
  picture.put_on(edit frame, 0, 0)
  frame.text()
}

test "the camera shows the player at the start, and the marker over the chosen post" {
  flight = Flight.new(Garden.new(1), :far, 1)
  expect text_of(flight, 0.0).contains("@") and not text_of(flight, 0.0).contains("▼")
  expect text_of(flight, 365.0).contains("▼") and not text_of(flight, 365.0).contains("@")
}

// A line drawing in which each character is 1 cm wide and 2 cm high.
fn spots_of(flight: Flight, columns: Size) -> List<Spot> {
  var picture = new_picture(columns, 40, 0.0, :ansi16)
  draw_garden(edit picture, flight, 0.0)
  draw_flight(edit picture, flight)
  onlooker.spots(picture, columns)
}

test "the player and their breath are drawn on the side that it warms" {
  var flight = Flight.new(Garden.new(1), :near, 1)
  for _ in 0..each(0..12) { flight.circle(:clockwise) }
  flight.blow(:puff)
  var warm_side = vec2(F64(0), 0.0)
  for site in lattice.shell_sites {
    if flight.bubble.shell.cells[site] != :film(0) { warm_side += referee.place(flight, site) }
  }

  drawn = spots_of(flight, 40)
  player = drawn.filter(spot => spot.char == '@')
  cloud = drawn.filter(spot => spot.style.color == :rgb(255, 224, 196))
  expect player.size == 1 and not cloud.is_empty()
  for spot in player + cloud {
    outward = (spot.at - flight.bubble.position).normalize_or_zero()
    expect outward.dot(warm_side.normalize_or_zero()) > 0.96
  }
}

test "under a low bubble, the player is on the bottom row, right below it" {
  var low = flight.hovering_at(vec2(20.5, 13.1))
  low.circle(:counterclockwise)
  expect spots_of(low, 40).first_where(spot => spot.char == '@')?.at == vec2(20.5, 1.0)
}

test "each twig, post and snowflake is drawn where the bubble would meet it" {
  flight = Flight.new(Garden.new(each(1, 2)), :near, 1)
  drawn = spots_of(flight, 400).filter(spot => spot.char != ' ')
  var solid = List<Point>()
  for twig in flight.garden.twigs {
    solid.extend([twig.from, twig.to])

    // Between its ends, a line is made of dots that are half a centimeter apart.
    middle = twig.from.mix(twig.to, 0.5)
    if is_in_sight(middle) { expect drawn.any(spot => covers(spot, middle, slack: 0.25)) }
  }

  for post in flight.garden.posts {
    for around in [
      vec2(F64(0), 20.0),
      vec2(20.0, 20.0),
      vec2(-20.0, 20.0),
      vec2(20.0, -8.0),
      vec2(-20.0, -8.0),
    ] {
      solid.push(post.nearest_point(post.cap() + around))
    }
  }

  for at in solid {
    if is_in_sight(at) { expect drawn.any(spot => covers(spot, at)) }
  }

  for flake in flight.flakes {
    if (flake.position - flight.bubble.position).length() < 2.5 * radius { continue }
    expect drawn.any(spot => spot.char == '*' and covers(spot, flake.position))
  }
}

fn is_in_sight(point: Point) -> Bool { snow_depth < point.y < garden.height }

fn covers(spot: Spot, point: Point, slack: F64 = 0.001) -> Bool {
  (point.x - spot.at.x).abs() <= 0.5 + slack and (point.y - spot.at.y).abs() <= 1.0 + slack
}

test "with 16 colors, the snow and the caps are white in any garden" (number: garden.Number) {
  flight = Flight.new(Garden.new(number), :near, number)
  var picture = new_picture(400, 40, 0.0, :ansi16)
  draw_garden(edit picture, flight, 0.0)
  draw_flight(edit picture, flight)
  drawn = onlooker.spots(picture, 400, :ansi16).filter(spot => spot.char != ' ')
  for post in flight.garden.posts {
    // No twig grows this near to a post.
    for at in [post.cap(), vec2(post.goal.x, snow_depth)] {
      expect drawn.any(spot => covers(spot, at) and is_white(spot))
    }
  }

  expect drawn.all(spot => spot.char != '*' or is_white(spot))
}

fn is_white(spot: Spot) -> Bool { spot.style.color == :numbered(15) }

type Rows = Int where 11 <= it <= 60
type Offset = Int where -40 <= it <= 40

// The marker is tried at each height of its bobbing.
fn expect_plain_marker(scene: Flight, rows: Size, camera_x: F64) {
  for palette in [ColorSupport.true_color, ColorSupport.ansi256] {
    for seconds in [-0.4, 0.0, 0.4] {
      var picture = new_picture(rows * 9 / 4, rows, camera_x, palette)
      draw_garden(edit picture, scene, seconds)
      draw_flight(edit picture, scene)
      for spot in onlooker.spots(picture, rows * 9 / 4, palette) {
        if spot.char == '▼' { expect onlooker.contrast(spot.style) >= 3.0 }
      }
    }
  }
}

test "the marker has a contrast of 3 to 1, wherever the sun is" (
  number: garden.Number,
  goal: Goal,
  rows: Rows,
  ahead: Offset,
) {
  set_time_limit(120s)
  expect_plain_marker(Flight.new(Garden.new(number), goal, 1), rows, goal.x + F64(ahead))
}

test "the marker has a contrast of 3 to 1, even on the bubble's edge" (
  is_frozen: Bool,
  rows: Rows,
  across: Offset,
) {
  set_time_limit(120s)
  expect_plain_marker(flight.beside_cap(is_frozen, F64(across) / 4.0), rows, Goal.near.x)
}

type CameraX = Int where 0 <= it <= 400

// One picture as it's shown with 256 colors, and then in true color.
fn in_both_palettes(rows: Size, camera_x: CameraX, draw: fn(edit Picture)) -> List<List<Spot>> {
  [ColorSupport.ansi256, ColorSupport.true_color].map(palette => {
    var picture = new_picture(rows * 9 / 4, rows, F64(camera_x), palette)
    draw(edit picture)
    onlooker.spots(picture, rows * 9 / 4, palette)
  })
}

test "with 256 colors, the sky and hills are blue wherever they are in true color" (
  rows: Rows,
  camera_x: CameraX,
) {
  set_time_limit(120s)
  both = in_both_palettes(rows, camera_x, (edit picture) => paint_backdrop(edit picture))
  for index, spot in both[1] {
    (red, green, blue) = onlooker.levels(spot.style.background)
    if blue > max(red, green) + 25 { expect onlooker.is_blue(both[0][index].style.background) }
  }
}

test "with 256 colors, twigs and snow stand out" (
  number: garden.Number,
  rows: Rows,
  camera_x: CameraX,
) {
  set_time_limit(120s)
  scene = Flight.new(Garden.new(number), :near, number)
  both = in_both_palettes(rows, camera_x, (edit picture) => {
    draw_garden(edit picture, scene, 0.0)
    draw_flight(edit picture, scene)
  })

  for index, spot in both[1] {
    if spot.char != '*' and not spot.is_ink() { continue }

    // Against the sun itself, they can't be made out in true color either.
    if onlooker.contrast(spot.style) >= 1.5 { expect onlooker.stands_out(both[0][index], spot) }
  }
}

test "the player has a contrast of 3 to 1, and nothing is dimmed where they'd have it anyway" (
  station: flight.Station,
  rows: Rows,
  ahead: Offset,
  height: Rows,
) {
  set_time_limit(120s)
  var scene = flight.over_cap(F64(height) / 2.0)
  while scene.station != station { scene.circle(:clockwise) }
  camera_x = 115 + ahead
  plain = in_both_palettes(rows, camera_x, (edit picture) => draw_garden(edit picture, scene, 0.0))
  both = in_both_palettes(rows, camera_x, (edit picture) => {
    draw_garden(edit picture, scene, 0.0)
    draw_player(edit picture, scene, 8.0)
  })

  at = both[1].find_where(spot => spot.char == '@') else return
  for index, spots in both {
    expect onlooker.contrast(spots[at].style) >= 3.0
    undimmed = Style { ..spots[at].style, background: plain[index][at].style.background }
    if plain[index][at].char == ' ' and onlooker.contrast(undimmed) >= 3.0 {
      expect spots[at].style == undimmed
    }
  }
}

test "on paint of any color, the player has a contrast of 3 to 1, and keeps colors that had it" (
  red: u8,
  green: u8,
) {
  set_time_limit(120s)
  scene = flight.over_cap(40.0)
  place = scene.bubble.position + bearing(scene.station).scale(16.0)
  for palette in [ColorSupport.ansi256, ColorSupport.true_color] {
    for blue in 0..=255 by 5 {
      var picture = Picture.new(1, 1, place, 0.1, palette)
      picture.shade(picture.low, picture.high, (_, _) => vec3(F64(red), F64(green), F64(blue)))
      picture.glyph(place, '@', tint.amber)
      undimmed = onlooker.spots(picture, 1, palette)[0].style
      draw_player(edit picture, scene, 8.0)
      seen = onlooker.spots(picture, 1, palette)[0].style
      expect onlooker.contrast(seen) >= 3.0
      expect (seen == undimmed) == (onlooker.contrast(undimmed) >= 3.0)
    }
  }
}
