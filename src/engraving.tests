import vectors { vec2 }
import ./garden
import ./pilot
import ./referee

// Returns a point on a shell of radius 1, with y upward.
fn read_point(text: Str) -> Point {
  [x, y] = text.split(',').filter_map(number => number.to_float()) else panic("not a point")
  vec2(x, -y).scale(1.0 / 400.0)
}

// Reads each tile's center and color back out of the picture.
fn read_tiles(picture: Str) -> List<(Point, Text)> {
  var found = List<(Point, Text)>()
  for line in picture.lines() {
    [`<polygon points=`, points, ` fill=`, color, ..] = line.split('"').list() else continue
    var center = vec2(F64(0), 0.0)
    for corner in points.words() { center += read_point(corner).scale(1.0 / 6.0) }

    found.push((center, "{color}"))
  }

  found
}

test "the picture has each frozen cell once, where it lay at the landing, and no other" {
  flight = pilot.land(each(1, 2), :near)
  tiles = read_tiles(svg(pilot.medallion_of(flight)))
  expect tiles.size == flight.bubble.shell.cells.count(cell => cell is :ice(_))
  for site in lattice.shell_sites {
    cell = flight.bubble.shell.cells[site]
    at = lattice.position(site).rotate(lattice.heading(flight.bubble.turn))
    colors = tiles.filter(tile => (tile.0 - at).length() < 0.005).map(tile => tile.1)
    expect colors == if cell is :ice(_) { [css(medallion.enamel(cell))] } else { [] }
  }
}

data Stroke { from: Point, to: Point, color: Text }

// Reads the first line of each path.
fn read_strokes(picture: Str) -> List<Stroke> {
  var found = List<Stroke>()
  for line in picture.lines() {
    [`<path d=`, path, ` stroke=`, color, ..] = line.split('"').list() else continue
    [_, from, to, ..] = path.split_in(ascii_set("ML")).list() else panic("not a line")
    found.push(Stroke { from: read_point(from), to: read_point(to), color })
  }

  found
}

test "the picture has each snowflake, vein and crack, and no other line" {
  set_time_limit(120s)
  flight = pilot.land_cracked()
  strokes = read_strokes(svg(pilot.medallion_of(flight)))
  var count = 0
  for site in lattice.shell_sites {
    :ice(ice) = flight.bubble.shell.cells[site] else continue
    at = referee.place(flight, site).scale(1.0 / 8.0)
    stars = strokes.filter(line => is_at(line.from, at)).map(line => line.color)
    if ice.is_cracked { expect stars.has(css(tint.amber)) }
    if ice.sprig.form is :heart { expect stars.has("#ffffff") }
    if ice.sprig.form is :stem | :branch {
      parent = referee.place(flight, ice.sprig.parent_of(site)).scale(1.0 / 8.0)
      expect strokes.any(line => is_at(line.from, parent) and is_at(line.to, at))
    }

    if ice.is_cracked { count += 1 }
    if ice.sprig.form is not :glaze { count += 1 }
  }

  expect strokes.size == count
}

fn is_at(a: Point, b: Point) -> Bool { (a - b).length() < 0.001 }

test "the picture's rim is of the metal that was won" {
  (goal, color) = each((garden.Goal.near, "#cd8548"), (garden.Goal.far, "#f2c14e"))
  won = pilot.win(2, goal)
  expect svg(won).contains("stop-color=\"{color}\"")
}
