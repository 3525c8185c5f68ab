// Watches a flight from outside, and checks each step against the rules in NOTES.md. It works in
// the garden's frame, with geometry and numbers of its own, so that it shares no slip with the
// game.
import vectors { vec2, vec3 }
import ./flight { Flight }
import ./garden
import ./lattice { Point, Site, shell_sites }
import ./shell { Cell, Strength }

// In centimeters. No two neighbors are further apart than a cell's width.
const radius: F64 = 8.0
const cell_width: F64 = 0.55

// Where a cell is, from the bubble's center.
pub fn place(flight: Flight, site: Site) -> Point {
  at = lattice.position(site)
  angle = at.y.atan2(at.x) + flight.bubble.turn.to_radians()
  vec2(angle.cos(), angle.sin()).scale(at.length() * radius)
}

// Moves the flight on by one tick, and checks it.
pub fn advance(edit flight: Flight) {
  before = flight
  flight.advance()
  if before.outcome is not :flying {
    expect flight.bubble == before.bubble and flight.outcome == before.outcome
    return
  }

  check_frost(before, flight)
  check_landing(flight)
}

// Rule 5: every cell of the rim within 12 degrees of the bottom is frozen, and slow enough.
pub fn would_hold(flight: Flight) -> Bool {
  (velocity, spin) = (flight.bubble.velocity, flight.bubble.spin.to_radians())
  lattice.rim_sites.all(site => {
    at = place(flight, site)
    if at.x.atan2(-at.y).abs().to_degrees() > 12.0 { return true }
    :ice(ice) = flight.bubble.shell.cells[site] else return false
    speed = vec2(velocity.x - spin * at.y, velocity.y + spin * at.x).length()
    speed < if ice.is_cracked { 3.05 } else { 5.05 }  // The game rounds to whole mm/s.
  })
}

fn check_landing(flight: Flight) {
  at = flight.bubble.position
  if flight.outcome is :landed(goal) {
    expect would_hold(flight)
    expect (at.x - goal.x).abs() <= 6.0
      and -0.3 < at.y - radius - flight.garden.post(goal).top <= 0.0
  }

  if flight.outcome is :lost(:burst(:post_cap, _)) { expect not would_hold(flight) }
}

// Breathes on the bubble, and checks rules 1, 3 and 4.
pub fn blow(edit flight: Flight, strength: Strength) {
  before = flight
  flight.blow(strength)
  if not before.can_blow(strength) {
    expect flight.bubble == before.bubble and flight.breath == before.breath
    return
  }

  player = (30.0 * F64(before.station)).to_radians()
  for site in shell_sites {
    (was, now) = (before.bubble.shell.cells[site], flight.bubble.shell.cells[site])
    nearness = place(before, site).dot(vec2(player.cos(), player.sin()))
    if nearness <= 0.0 {
      expect now == was or (now.is_cracked() and warmth(now) == warmth(was))
    }

    if nearness > 3.0 {
      expect warmth(now) > warmth(was) or now == :film(shell.max_warmth)
    }

    expect now is :film(_) or now.crystal() == was.crystal()
    if now.is_cracked() and not was.is_cracked() { expect strength == :gust }
  }
}

fn warmth(cell: Cell) -> Int {
  match cell {
    :film(degree) => degree
    :ice(ice) => -ice.thickness
  }
}

// Rules 1 and 2: new ice is beside old ice of its crystal, or starts one under a snowflake.
fn check_frost(before: Flight, after: Flight) {
  (was, now) = (before.bubble.shell, after.bubble.shell)
  touches = flake_touches(before, after)
  var started = List<Int>()
  for site in shell_sites {
    if was.cells[site].crystal() == now.cells[site].crystal() { continue }
    expect was.cells[site] is :film(_)
    crystal = now.cells[site].crystal() else panic("film that has changed is ice")
    if crystal >= was.crystal_count {
      at = after.bubble.position + place(after, site)
      expect touches.any(touch => (touch - at).length() < cell_width) or is_in_the_sky(at)
      started.push(crystal)
    } else {
      expect shell_sites.any(
        other => was.cells[other].crystal() == crystal
          and (lattice.position(other) - lattice.position(site)).length() * radius < cell_width
      )
    }
  }

  expect started.sorted() == List.filled_by(started.size, index => was.crystal_count + index)
  expect now.crystal_count == was.crystal_count + started.size

  // Nor is a touch passed over. It leaves ice, unless the film there was warm.
  for touch in touches {
    expect shell_sites.any(
      site => (now.cells[site] is :ice(_) or was.cells[site] != :film(0))
        and (touch - after.bubble.position - place(after, site)).length() < cell_width
    )
  }
}

// Flakes begin just above the garden. One may begin and be caught there within a tick, unseen.
fn is_in_the_sky(point: Point) -> Bool { point.y > garden.height }

// Where the snowflakes that were used up in this tick met the bubble.
fn flake_touches(before: Flight, after: Flight) -> List<Point> {
  // A bubble that glanced off something was pushed back a little after it had met the snow.
  center = after.bubble.position
  drifted = before.bubble.position + after.bubble.velocity.scale(0.05)
  slack = if (center - drifted).length() < 1e-9 { 1e-9 } else { 0.3 }

  var touches = List<Point>()
  expect after.flakes.size == before.flakes.size
  for index, flake in before.flakes {
    wind = before.garden.wind(flake.position, after.seconds())
    at = flake.position + vec2(wind.x, wind.y - flake.fall_speed).scale(0.05)
    distance = vec3(at.x - center.x, at.y - center.y, flake.depth).length()
    if (after.flakes[index].position - at).length() < 1e-9 {
      expect distance > radius - slack
    } else if at.y >= garden.snow_depth {
      expect distance < radius + slack and is_in_the_sky(after.flakes[index].position)
      touches.push(at)
    }
  }

  touches
}
