// The habit of a crystal: which way it likes to grow, and how fast. This only proposes shapes.
// Whether a cell may freeze at all is up to the shell.
import ./lattice { Direction, Site }

// A snowflake leaves a heart, which sends out six stems, which send out branches. Glaze is the
// clear ice that slowly fills the gaps.
pub type Form = heart | stem | branch | glaze

pub data Sprig {
  form: Form,
  // The way that it grew from its parent.
  heading: Direction = :east,
  // For a stem, how far it has come. For a branch, how far it still has to go.
  run: Size = 0,
}

// The cell that a sprig at `site` grew from. A heart has none.
pub fn Sprig.parent_of(self, site: Site) -> Site {
  lattice.neighbor(site, @heading.turned(3)) else panic("a sprig grew from a neighbor")
}

// A way to freeze a cell, and the chance of that in one tick.
pub data Offer { sprig: Sprig, chance: F64 }

// What's known of the wet cell that a fern might grow into.
pub data Gap { frozen_neighbors: Size, is_on_rim: Bool }

const stem_chance: F64 = 0.08
const branch_chance: F64 = 0.05
const sprout_chance: F64 = 0.007
const glaze_chance: F64 = 0.003

// Frost creeps fastest along the rim, which is the part that has to bear a landing.
const rim_glaze_chance: F64 = 0.07

// Ice has to be this thick before it glazes, or glaze would smother the ferns' tips.
const glazing_thickness = 50

const longest_branch = 7

// What `parent` offers to the gap that lies in `direction` from it.
pub fn offer(parent: Sprig, thickness: Int, direction: Direction, gap: Gap) -> Offer? {
  if vein(parent, direction, gap) is some(found) { return found }

  glaze = Sprig { form: :glaze, heading: direction }
  if gap.is_on_rim { return Offer { sprig: glaze, chance: rim_glaze_chance } }
  if thickness < glazing_thickness { return none }

  // Old ice at the edge of an open patch starts new ferns, so what a puff melts grows back.
  if parent.form is :glaze and gap.frozen_neighbors <= 2 {
    return Offer { sprig: Sprig { form: :stem, heading: direction, run: 1 }, chance: sprout_chance }
  }

  Offer { sprig: glaze, chance: glaze_chance }
}

fn vein(parent: Sprig, direction: Direction, gap: Gap) -> Offer? {
  is_ahead = direction == parent.heading
  is_beside = direction == parent.heading.turned(1) or direction == parent.heading.turned(-1)
  match parent.form {
    :heart => stem(direction, 1)
    :stem if is_ahead => stem(direction, parent.run + 1)
    :stem if is_beside and parent.run % 3 == 0 => branch(direction, branch_length(parent.run), gap)
    :branch if is_ahead and parent.run > 0 => branch(direction, parent.run - 1, gap)
    :stem | :branch | :glaze => none
  }
}

fn stem(heading: Direction, run: Size) -> Offer {
  Offer { sprig: Sprig { form: :stem, heading, run }, chance: stem_chance }
}

// A branch stops short of other ice, which keeps each frond distinct.
fn branch(heading: Direction, run: Size, gap: Gap) -> Offer? {
  if gap.frozen_neighbors > 2 { return none }
  Offer { sprig: Sprig { form: :branch, heading, run }, chance: branch_chance }
}

// Branches lengthen away from the heart, as the room between two stems widens.
fn branch_length(stem_run: Size) -> Size { min(stem_run * 2 / 3, longest_branch) }
