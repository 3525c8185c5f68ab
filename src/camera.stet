// Which stretch of the garden is on the screen. The camera's place is the x of its middle, and
// lengths are in centimeters.
import colors { ColorSupport }
import vectors { vec2 }
import ./bubble
import ./flight { Flight }
import ./garden { Goal }
import ./picture { Picture }
import ./scene

// While the player chooses, the camera looks at a place this far short of the post.
const short_of_post: F64 = 20.0

// In flight it looks toward the chosen post, up to this far from the bubble.
const most_lead: F64 = 16.0

// In each tick it goes this share of the way to where it should look.
const easing: F64 = 0.1

// That makes it lag, which may put it this much further from the bubble than its lead would.
const most_lag: F64 = 10.0

// How far the player is from the bubble's center.
const player_reach = bubble.radius + scene.player_distance

// The picture is at least this wide, which has room for the player on either side at the worst.
const least_width = 2.0 * (most_lead + most_lag + player_reach)

// A fast bubble drags the camera along at this distance. It's a little short, so that the player is
// inside the picture and not on its very edge.
const leash = most_lead + most_lag - 0.1

// Where the camera should look during this flight.
pub fn target(flight: Flight) -> F64 {
  x = flight.bubble.position.x
  x + (flight.goal.x - x).clamp(-most_lead, most_lead)
}

// The camera's place after one more tick of a flight.
pub fn follow(camera_x: F64, flight: Flight) -> F64 {
  x = flight.bubble.position.x
  max(x - leash, min(ease(camera_x, target(flight)), x + leash))
}

// The camera's place after one more tick at the choice of post.
pub fn pan_to_post(camera_x: F64, goal: Goal) -> F64 { ease(camera_x, goal.x - short_of_post) }

fn ease(from: F64, to: F64) -> F64 { from + (to - from) * easing }

// The most rows that the garden can fill and still show `least_width`. A row is two columns high.
pub fn most_rows(columns: Size) -> Size {
  (F64(columns) / 2.0 * garden.height / least_width).to_int() else panic("a width is finite")
}

// Keeps the camera from showing more than it must beyond the garden's ends.
pub fn new_picture(columns: Size, rows: Size, camera_x: F64, palette: ColorSupport) -> Picture {
  half_width = min(garden.height * F64(columns) / F64(max(rows, 1) * 4), garden.length / 2.0)
  center = vec2(camera_x.clamp(half_width, garden.length - half_width), garden.height / 2.0)
  Picture.new(columns, rows, center, garden.height, palette)
}
