import vectors { vec2 }
import ./pilot

// Reads each tile's center and color back out of the picture.
fn read_tiles(picture: Str) -> List<(Point, Text)> {
  var found = List<(Point, Text)>()
  for line in picture.lines() {
    [`<polygon points=`, points, ` fill=`, color, ..] = line.split('"').list() else continue
    var center = vec2(F64(0), 0.0)
    for corner in points.words() {
      [x, y] = corner.split(',').filter_map(number => number.to_float()) else panic("not a point")
      center += vec2(x, -y).scale(1.0 / 6.0 / 400.0)
    }

    found.push((center, "{color}"))
  }

  found
}

test "the picture has each frozen cell once, where it lay at the landing, and no other" {
  flight = pilot.land(each(1, 2), :near) else panic("the pilot lands")
  tiles = read_tiles(svg(Medallion.of(flight) else panic("it has landed")))
  expect tiles.size == flight.bubble.shell.cells.count(cell => cell is :ice(_))
  for site in lattice.shell_sites {
    cell = flight.bubble.shell.cells[site]
    at = lattice.position(site).rotate(lattice.heading(flight.bubble.turn))
    colors = tiles.filter(tile => (tile.0 - at).length() < 0.005).map(tile => tile.1)
    expect colors == if cell is :ice(_) { [css(medallion.enamel(cell))] } else { [] }
  }
}
