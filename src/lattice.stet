// Where the shell's cells are. The bubble is seen from the side, as a disc of hexagons, which is
// why its ferns branch at sixty degrees.
import vectors { vec2 }

pub type Point = vectors.Vec2<F64>

// Sites are numbered row by row over a rhombus that holds the disc with room to spare.
const span = 21
const width = 2 * span + 1
pub const site_count = width * width

pub type Site = Int where 0 <= it < site_count

pub const center: Site = span * width + span

// The square of the disc's radius in cells, and of the radius at which its rim begins.
const edge_squared = 330
const rim_squared = 289
const radius = F64(edge_squared).sqrt()
const row_height = F64(3).sqrt() / 2.0

// Cells crowd toward the rim as they would on a globe. This is the angle that the disc covers from
// its center to its rim, in radians.
const bulge: F64 = 0.95

// These go counterclockwise.
pub table Direction | columns: Int | rows: Int {
  east              | 1            | 0
  north_east        | 0            | 1
  north_west        | -1           | 1
  west              | -1           | 0
  south_west        | 0            | -1
  south_east        | 1            | -1
}

// Turns counterclockwise by this many sixths of a circle.
pub fn Direction.turned(self, sixths: i8) -> Direction {
  Direction.all[(Int(self) + sixths).floor_mod(6)]
}

fn column(site: Site) -> Int { site % width - span }
fn row(site: Site) -> Int { site / width - span }

fn distance_squared(site: Site) -> Int {
  column(site) * column(site) + column(site) * row(site) + row(site) * row(site)
}

pub fn is_on_shell(site: Site) -> Bool { distance_squared(site) <= edge_squared }
pub fn is_on_rim(site: Site) -> Bool { rim_squared <= distance_squared(site) <= edge_squared }

pub const shell_sites: List<Site> = sites_where(is_on_shell)
pub const rim_sites: List<Site> = sites_where(is_on_rim)

fn sites_where(is_wanted: fn(Site) -> Bool) -> List<Site> {
  var sites = List<Site>()
  for site in 0..site_count {
    if is_wanted(site) { sites.push(site) }
  }

  sites
}

// Two hexagons share an edge when they're one step apart along the lattice's three axes.
pub spec fn are_neighbors(a: Site, b: Site) -> Bool {
  columns = a % width - b % width
  rows = a / width - b / width
  columns.abs() + rows.abs() + (columns + rows).abs() == 2
}

fn site_of(across: Int, up: Int) -> Site? {
  if not (-span <= across <= span and -span <= up <= span) { return none }
  site: Site = (up + span) * width + across + span
  if is_on_shell(site) { site } else { none }
}

// Returns none past the edge of the shell.
pub fn neighbor(site: Site, direction: Direction) -> Site? {
  claim if result is some(next) { are_neighbors(site, next) and is_on_shell(next) }

  site_of(column(site) + direction.columns, row(site) + direction.rows)
}

const positions: List<Point> = List.filled_by(site_count, site => bulged(flat_position(site)))

fn flat_position(site: Site) -> Point {
  vec2(F64(column(site)) + F64(row(site)) / 2.0, F64(row(site)) * row_height)
}

fn bulged(flat: Point) -> Point {
  flat.normalize_or_zero().scale((flat.length() / radius * bulge).sin() / bulge.sin())
}

// Where a cell is on a shell of radius 1 that hasn't turned, with y upward.
pub fn position(site: Site) -> Point { positions[site] }

pub fn corners(site: Site) -> List<Point> {
  List.filled_by(
    6,
    corner => bulged(
      flat_position(site) + heading(30.0 + 60.0 * F64(corner)).scale(0.5 / row_height)
    ),
  )
}

// Returns the cell at a point. For a point outside the shell, it's the rim's cell on that side.
pub fn site_at(point: Point) -> Site {
  // Half a cell's diagonal inside the edge, the nearest hexagon is always on the shell.
  distance = min((min(point.length(), 1.0) * bulge.sin()).asin() / bulge * radius, radius - 0.6)
  flat = point.normalize_or_zero().scale(distance)
  rows = flat.y / row_height
  (across, up) = nearest_hexagon(flat.x - rows / 2.0, rows)
  site_of(across, up) else panic("a point inside the rim has a cell")
}

// Rounds along all three axes, and then mends the one that moved the furthest.
fn nearest_hexagon(columns: F64, rows: F64) -> (Int, Int) {
  var across = columns.round(), up = rows.round()
  diagonal = (columns + rows).round()
  across_error = (across - columns).abs()
  up_error = (up - rows).abs()
  if (diagonal - columns - rows).abs() < max(across_error, up_error) {
    if across_error > up_error { across = diagonal - up } else { up = diagonal - across }
  }

  (across.to_int() else panic("a point is finite"), up.to_int() else panic("a point is finite"))
}

// The unit vector at this many degrees counterclockwise from the right.
pub fn heading(degrees: F64) -> Point {
  vec2(degrees.to_radians().cos(), degrees.to_radians().sin())
}
