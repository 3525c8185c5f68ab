// A medallion as its file tells it. That has the shapes of its frost, and not the bubble's cells.
import vectors
import ./medallion { Label }

// A point on a shell of radius 1, with y upward. It's small, since a cabinet holds millions.
pub type Place = vectors.Vec2<F32>

// A frozen cell's hexagon of enamel. Its corners go counterclockwise.
pub data Tile { corners: [Place; 6], color: u32 }

pub data Vein { from: Place, to: Place, color: u32 }

pub data Ferns { stems: List<Vein> = [], branches: List<Vein> = [], cracks: List<Place> = [] }

pub data Exhibit { label: Label, tiles: List<Tile>, ferns: Ferns }
