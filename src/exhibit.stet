// A medallion as its file tells it. That has the shapes of its frost, and not the bubble's cells.
import vectors { vec2 }
import ./bubble { radius }
import ./lattice { Point }
import ./medallion { Label }
import ./picture { Picture }
import ./portrait
import ./tint { hex }

// A point on a shell of radius 1, with y upward. It's small, since a cabinet holds millions.
pub type Place = vectors.Vec2<F32>

// A frozen cell's hexagon of enamel. Its corners go counterclockwise.
pub data Tile { corners: [Place; 6], color: u32 }

pub data Vein { from: Place, to: Place, color: u32 }

pub data Ferns { stems: List<Vein> = [], branches: List<Vein> = [], cracks: List<Place> = [] }

pub data Exhibit { label: Label, tiles: List<Tile>, ferns: Ferns }

// Draws it around the origin, at the bubble's size. `seconds` moves the light on its rim.
pub fn Exhibit.draw(self, edit picture: Picture, seconds: F64) {
  @label.metal.draw_disc(
    edit picture,
    vec2(0.0, 0.0),
    seconds,
    _ => medallion.bare_enamel,
    (edit face) => @draw_frost(edit face),
  )
}

fn Exhibit.draw_frost(self, edit picture: Picture) {
  for tile in @tiles { tile.paint(edit picture) }
  if radius / picture.dot_size >= portrait.dots_for_branches { ink(edit picture, @ferns.branches) }
  ink(edit picture, @ferns.stems)
  for crack in @ferns.cracks { picture.dot(point_of(crack), tint.amber) }
}

fn point_of(place: Place) -> Point { place.to_f64().scale(radius) }

fn ink(edit picture: Picture, veins: [Vein]) {
  for vein in veins {
    picture.line(point_of(vein.from), point_of(vein.to), hex(vein.color))
  }
}

fn Tile.paint(self, edit picture: Picture) {
  corners = @corners.map(point_of)
  var low = corners[0], high = corners[0]
  for corner in corners { (low, high) = (low.min(corner), high.max(corner)) }

  picture.shade(low, high, (point, behind) => if is_inside(point, corners) {
    hex(@color)
  } else {
    behind
  })
}

// A point on an edge is in both of its tiles, so none falls between them.
fn is_inside(point: Point, corners: [Point]) -> Bool {
  for index, corner in corners {
    if (corners[(index + 1) % corners.size] - corner).cross(point - corner) < -1e-9 { return false }
  }

  true
}
