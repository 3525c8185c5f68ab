// How the bubble moves and spins. Lengths are in centimeters, with y upward, and angles are in
// degrees counterclockwise.
import random { Rng }
import vectors { vec2 }
import ./contact { Touch }
import ./lattice { Point, Site, heading }
import ./shell { Shell, Strength }

pub const tick = 50ms
pub const tick_seconds: F64 = 0.05
pub const radius: F64 = 8.0

// How fast a wet bubble sinks in still air, and how much faster it does once it's all ice.
const wet_sink: F64 = 2.8
const ice_sink: F64 = 2.6

// The seconds that it takes for most of a push, a spin or a wobble to die away.
const push_fade: F64 = 1.6
const spin_fade: F64 = 1.8
const wobble_fade: F64 = 0.7

// Wet film soaks up this share of a push by wobbling. Ice soaks up none.
const wet_give: F64 = 0.2

// The rim's cells touch whatever is within 12 degrees of them.
const touch_cosine = F64(12).to_radians().cos()

pub table Sense    | sign: F64 {
  clockwise        | -1.0
  counterclockwise | 1.0
}

// The speed and the spin that a breath adds.
table kick(strength: Strength) -> (F64, F64) {
  :sigh => (3.2, 7.0)
  :puff => (7.5, 20.0)
  :gust => (14.0, 40.0)
}

pub data Bubble {
  position: Point,
  velocity: Point = vec2(0.0, 0.0),
  turn: F64 = 0.0,
  spin: F64 = 0.0,
  // How much the film quivers, from 0 to 1.
  wobble: F64 = 0.0,
  shell: Shell = Shell.new(),
}

// Turns a direction in the garden into the shell's own frame, or back.
pub fn Bubble.to_shell(self, direction: Point) -> Point { direction.rotate(heading(-@turn)) }
pub fn Bubble.from_shell(self, direction: Point) -> Point { direction.rotate(heading(@turn)) }

// The cell under a point that's this far from the bubble's center.
pub fn Bubble.site_at(self, offset: Point) -> Site {
  lattice.site_at(@to_shell(offset.scale(1.0 / radius)))
}

// Moves on by one tick.
pub fn Bubble.drift(edit self, wind: Point, edit rng: Rng) {
  @shell.chill(edit rng)
  settled = wind - vec2(0.0, wet_sink + ice_sink * @shell.stiffness())
  @velocity = @velocity.mix(settled, tick_seconds / push_fade)
  @position += @velocity.scale(tick_seconds)
  @turn += @spin * tick_seconds
  @spin *= 1.0 - tick_seconds / spin_fade
  @wobble *= 1.0 - tick_seconds / wobble_fade
}

// `from` is the unit vector from the bubble to the player.
pub fn Bubble.blow(edit self, strength: Strength, from: Point, sense: Sense, edit rng: Rng) {
  (push, twist) = kick(strength)
  suppleness = 1.0 - @shell.stiffness()
  @velocity -= from.scale(push * (1.0 - wet_give * suppleness))
  @spin += twist * sense.sign
  @wobble = min(@wobble + suppleness * push / 10.0, 1.0)
  @shell.blow(strength, @to_shell(from), edit rng)
}

// The cells that would touch something in the direction `toward`, which is a unit vector.
pub fn Bubble.touching_sites(self, toward: Point) -> List<Site> {
  side = @to_shell(toward)
  lattice.rim_sites.filter(
    site => lattice.position(site).normalize_or_zero().dot(side) >= touch_cosine
  )
}

pub fn Bubble.touches(self, toward: Point) -> List<Touch> {
  @touching_sites(toward).map(site => Touch { cell: @shell.cells[site], speed: @speed_of(site) })
}

// In millimeters a second.
fn Bubble.speed_of(self, site: Site) -> Size {
  arm = @from_shell(lattice.position(site)).scale(radius)
  velocity = @velocity + arm.perpendicular().scale(@spin.to_radians())
  (velocity.length() * 10.0).round().to_int(0, Size.largest()) else panic("a speed is finite")
}
