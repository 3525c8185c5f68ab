// The winter garden: three fence posts, and the bare shrubs and boughs between them.
import random { Rng }
import vectors { vec2 }
import ./lattice { Point, heading }

pub const length: F64 = 400.0
pub const height: F64 = 80.0
pub const snow_depth: F64 = 5.0
pub const post_half_width: F64 = 6.0

pub const start: Point = vec2(18.0, 48.0)

// `clearance` is how far the twigs keep from the way to this post.
pub table Goal | x: F64 | clearance: F64 {
  near         | 115.0  | 18.0
  middle       | 235.0  | 15.5
  far          | 365.0  | 13.5
}

pub data Post { goal: Goal, top: F64 }

pub fn Post.cap(self) -> Point { vec2(@goal.x, @top) }

pub fn Post.is_under(self, point: Point) -> Bool { (point.x - @goal.x).abs() <= post_half_width }

pub fn Post.nearest_point(self, to: Point) -> Point {
  vec2(to.x.clamp(@goal.x - post_half_width, @goal.x + post_half_width), min(to.y, @top))
}

// `order` is 0 for a trunk, and goes up by one at each fork.
pub data Twig { from: Point, to: Point, order: Size, has_berries: Bool = false }

pub fn Twig.nearest_point(self, to: Point) -> Point {
  along = @to - @from
  @from.mix(@to, ((to - @from).dot(along) / along.length_squared()).clamp(0.0, 1.0))
}

// A place on a clear way through the garden, and the room around it.
pub data Waypoint { at: Point, clearance: F64 }

pub type Number = Int where 1 <= it <= 999_999

pub data Garden { number: Number, posts: List<Post>, way: List<Waypoint>, twigs: List<Twig> }

// Where thickets stand on the way to each post.
table thickets(goal: Goal) -> List<F64> {
  :near   => [66.0]
  :middle => [155.0, 195.0]
  :far    => [270.0, 300.0, 330.0]
}

// How far above a post's cap the way passes.
const hover_height: F64 = 21.0

// No twig comes within 13.5 cm of a point of the way. The bubble needs 8.
spec fn is_way_clear(garden: Garden) -> Bool {
  every twig in garden.twigs {
    every point in garden.way { (twig.nearest_point(point.at) - point.at).length() >= 13.5 }
  }
}

spec fn is_wide(way: [Waypoint]) -> Bool {
  every point in way { point.clearance >= 13.5 }
}

// The same number always gives the same garden.
pub fn Garden.new(number: Number) -> Garden {
  // **A clear way,** in every garden.
  claim is_way_clear(result)
  claim result.number == number

  var rng = random.new(number)
  posts = Goal.all.map(goal => Post { goal, top: between(edit rng, 19.0, 28.0) })
  var garden = Garden { number, posts, way: lay_way(posts, edit rng), twigs: [] }
  for goal in Goal.all {
    for x in thickets(goal) {
      garden.plant(vec2(x + between(edit rng, -4.0, 4.0), 0.0), 90.0, edit rng)
      garden.plant(vec2(x + between(edit rng, -4.0, 4.0), height + 6.0), -90.0, edit rng)
    }
  }

  garden
}

pub fn Garden.post(self, goal: Goal) -> Post { @posts[Int(goal)] }

// A light breeze that comes and goes, and mostly blows down the garden.
pub fn Garden.wind(self, at: Point, seconds: F64) -> Point {
  phase = F64(@number % 100)
  vec2(
    0.5 + 1.1 * (seconds * 0.35 + at.y * 0.04 + phase).sin(),
    0.5 * (seconds * 0.5 + at.x * 0.05 + phase).sin(),
  )
}

fn between(edit rng: Rng, low: F64, high: F64) -> F64 { low + (high - low) * rng.float() }

// The way is laid first and the twigs grow around it, so no garden is blocked. It rises and falls
// from one thicket to the next, and has a point every few centimeters.
fn lay_way(posts: [Post], edit rng: Rng) -> List<Waypoint> {
  claim is_wide(result)

  var way = List<Waypoint>(), last = start, is_high = rng.chance(0.5)
  for post in posts {
    var corners = List<Point>()
    for x in thickets(post.goal) {
      corners.push(vec2(x, between(edit rng, 0.0, 7.0) + if is_high { 48.0 } else { 33.0 }))
      is_high = not is_high
    }

    corners.push(post.cap() + vec2(0.0, hover_height))
    for corner in corners {
      for step in 1..=16 {
        way.push(Waypoint {
          at: last.mix(corner, F64(step) / 16.0),
          clearance: post.goal.clearance,
        })
      }

      last = corner
    }
  }

  way
}

fn Garden.has_room_for(self, twig: Twig) -> Bool {
  @way.all(point => (twig.nearest_point(point.at) - point.at).length() >= point.clearance)
    and @posts.all(post => (twig.to - post.nearest_point(twig.to)).length() > 14.0)
}

const finest_order = 2

// Grows a trunk toward `degrees` until the way stops it.
fn Garden.plant(edit self, root: Point, degrees: F64, edit rng: Rng) {
  @grow(root, degrees, 0, 12, edit rng)
}

fn Garden.grow(edit self, root: Point, degrees: F64, order: Size, joints: Size, edit rng: Rng) {
  claim identical(@way, old @way) and @number == old @number
  claim if is_wide(old @way) and is_way_clear(old self) { is_way_clear(self) }

  var from = root, side = if rng.chance(0.5) { 1.0 } else { -1.0 }
  for joint in 0..joints {
    bent = degrees + between(edit rng, -16.0, 16.0)
    to = from + heading(bent).scale(between(edit rng, 3.5, 5.5) - F64(order) * 0.6)
    has_berries = order > 0 and joint == joints - 1 and rng.chance(0.3)
    twig = Twig { from, to, order, has_berries }
    if not @has_room_for(twig) { return }

    @twigs.push(twig)
    if order < finest_order and rng.chance(0.85) {
      fork = bent + side * between(edit rng, 35.0, 60.0)
      @grow(to, fork, order + 1, if order == 0 { 4 } else { 1 }, edit rng)
      side = -side
    }

    from = to
  }
}
