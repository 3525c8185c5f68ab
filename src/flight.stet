// One bubble's journey through a garden, from the wand to its landing or its end.
import random { Rng }
import vectors { vec2 }
import ./bubble { Bubble, Sense, radius, tick_seconds }
import ./contact { Verdict }
import ./garden { Garden, Goal, Post, snow_depth, start }
import ./lattice { Point, heading, site_count }
import ./shell { Strength, coldness, follows_from }
import ./snow { Flake }

// The player stands at one of these places around the bubble, counted counterclockwise from its
// right.
pub const station_count = 12
pub type Station = Int where 0 <= it < station_count

// Breath comes back by one in each tick.
pub const full_breath = 100
pub type Breath = Int where 0 <= it <= full_breath

pub table breath_cost(strength: Strength) -> Breath {
  :sigh => 9
  :puff => 22
  :gust => 45
}

// The ticks between two breaths, which keep a held key from spending them all at once.
pub const pause_ticks = 4

pub const down: Point = vec2(0.0, -1.0)

pub type Obstacle = twig | post_side | post_cap
pub type Loss = burst(Obstacle, Verdict) | shattered | sank
pub type Outcome = flying | landed(Goal) | lost(Loss)

pub type Flight {
  pub readonly garden: Garden,
  pub readonly goal: Goal,
  pub readonly bubble: Bubble,
  pub readonly flakes: List<Flake>,
  pub readonly outcome: Outcome = :flying,
  pub readonly ticks: Size = 0,
  // This stops counting when the flight ends.
  pub readonly ticks_aloft: Size = 0,
  pub readonly station: Station = 8,
  // The way that the player last stepped. Their breath drags the shell round the same way.
  pub readonly sense: Sense = :clockwise,
  pub readonly breath: Breath = full_breath,
  pub readonly last_breath: LastBreath? = none,
  rng: Rng,
}
  // **Only on ice.** A bubble that has landed rests on that post's cap, on cells that bore it.
  claim if @outcome is :landed(goal) {
    contact.judge(@bubble.touches(down)) is :holds
      and any post in @garden.posts { post.goal == goal and is_on_cap(@bubble, post) }
  }

  // One that burst on a cap had cells there that couldn't, and the player is told why.
  claim if @outcome is :lost(:burst(:post_cap, why)) {
    why is not :holds and why == contact.judge(@bubble.touches(down))
  }

  // Only `advance` lands the bubble, so that's the one place to watch for a medallion.
  claim every method except [advance] { (@outcome is :landed(_)) == (old @outcome is :landed(_)) }

  // Only time freezes a cell, or starts a crystal.
  claim every method except [advance] {
    @bubble.shell.crystal_count == (old @bubble).shell.crystal_count
      and every site in 0..site_count {
        @bubble.shell.cells[site] is :film(_)
          or @bubble.shell.cells[site].crystal() == (old @bubble).shell.cells[site].crystal()
      }
  }

  // Only breath warms a cell, or cracks it.
  claim every method except [blow] {
    every site in 0..site_count {
      coldness(@bubble.shell.cells[site]) >= coldness((old @bubble).shell.cells[site])
        and @bubble.shell.cells[site].is_cracked() == (old @bubble).shell.cells[site].is_cracked()
    }
  }

pub data LastBreath { strength: Strength, station: Station, tick: Size }

// `weather` decides where the snow falls and how the ferns grow.
pub fn Flight.new(take garden: Garden, goal: Goal, weather: Int) -> Flight {
  claim every site in 0..site_count { result.bubble.shell.cells[site] is :film(_) }

  var rng = random.new(weather)
  flakes = snow.first_flakes(edit rng)
  Flight { garden, goal, bubble: Bubble { position: start }, flakes, rng }
}

// The unit vector from the bubble to a station.
pub fn bearing(station: Station) -> Point { heading(F64(station) * 360.0 / F64(station_count)) }

pub fn Flight.seconds(self) -> F64 { F64(@ticks) * tick_seconds }

pub fn Flight.seconds_since_end(self) -> F64 { F64(@ticks - @ticks_aloft) * tick_seconds }

// Takes one step around the bubble.
pub fn Flight.circle(edit self, sense: Sense) {
  if @outcome is not :flying { return }
  @sense = sense
  @station = (@station + if sense is :clockwise { -1 } else { 1 }).floor_mod(station_count)
}

pub fn Flight.can_blow(self, strength: Strength) -> Bool {
  is_pausing = @last_breath is some(last) and @ticks - last.tick < pause_ticks
  @outcome is :flying and @breath >= breath_cost(strength) and not is_pausing
}

pub fn Flight.blow(edit self, strength: Strength) {
  claim if old @outcome is not :flying { identical(self, old self) }
  claim if old @outcome is :flying { @outcome is :flying | :lost(:shattered) }

  // A breath that's blown shatters the shell exactly when it leaves 75 cells cracked.
  claim if (old self).can_blow(strength) {
    (@outcome is :lost(:shattered)) == (@bubble.shell.cells.count(cell => cell.is_cracked()) >= 75)
  }

  // **The side that faces the player.** No other cell gets any warmer.
  claim every site in 0..site_count {
    lattice.position(site).dot((old @bubble).to_shell(bearing(old @station))) > 0.0
      or coldness(@bubble.shell.cells[site]) == coldness((old @bubble).shell.cells[site])
  }

  // **Only a gust cracks.**
  claim every site in 0..site_count {
    if @bubble.shell.cells[site].is_cracked() {
      strength is :gust or (old @bubble).shell.cells[site].is_cracked()
    }
  }

  if not @can_blow(strength) { return }
  @breath -= breath_cost(strength)
  @last_breath = LastBreath { strength, station: @station, tick: @ticks }
  @bubble.blow(strength, bearing(@station), @sense, edit @rng)
  if @bubble.shell.crack_count() >= shell.shattering_cracks { @outcome = :lost(:shattered) }
}

// Moves on by one tick. Once the flight is over, only the snow does.
pub fn Flight.advance(edit self) {
  claim if old @outcome is not :flying {
    @outcome == old @outcome and identical(@bubble, old @bubble)
  }

  // **No ice from nowhere.** Ice stays in its crystal. New ice joins a neighbor's, or starts a new
  // one at a cell that a snowflake touched.
  claim every site in 0..site_count {
    follows_from((old @bubble).shell.cells, site, @bubble.shell.cells[site])
      or ((old @bubble).shell.cells[site] is :film(_)
        and @bubble.shell.cells[site] is :ice(ice)
        and ice.crystal >= (old @bubble).shell.crystal_count
        and any Flake.touched_site(_, _) returned touched { touched == some(site) })
  }

  // Those snowflakes are the flight's own, where they've just fallen to.
  claim before Flake.fall(flake, _, _) {
    any own in old @flakes { identical(own, flake) }
  }

  claim before Flake.touched_site(flake, _) {
    any Flake.fall(fallen, _, _) returned _ { identical(fallen, flake) }
  }

  // Every tick aloft ends as `meet_obstacles` says.
  claim if old @outcome is :flying {
    any meet_obstacles(met, among) returned outcome {
      outcome == @outcome and identical(met, @bubble) and identical(among, old @garden)
    }
  }

  @ticks += 1
  seconds = @seconds()
  for edit flake in @flakes { flake.fall(@garden.wind(flake.position, seconds), edit @rng) }
  if @outcome is not :flying { return }

  @ticks_aloft += 1
  @breath = min(@breath + 1, full_breath)
  @bubble.drift(@garden.wind(@bubble.position, seconds) + eddy(@bubble.position), edit @rng)
  catch_snow(edit @bubble, edit @flakes, edit @rng)
  @outcome = meet_obstacles(edit @bubble, @garden)
}

// Each flake that touches the bubble is used up.
fn catch_snow(edit bubble: Bubble, edit flakes: List<Flake>, edit rng: Rng) {
  // The only change to the frost is a new crystal, on cold film that one of these flakes touches.
  claim every site in 0..site_count {
    bubble.shell.cells[site] == (old bubble).shell.cells[site]
      or ((old bubble).shell.cells[site] == :film(0)
        and bubble.shell.cells[site] is :ice(ice)
        and not ice.is_cracked
        and ice.crystal >= (old bubble).shell.crystal_count
        and any flake in old flakes { flake.touched_site(old bubble) == some(site) })
  }

  for edit flake in flakes {
    site = flake.touched_site(bubble) else continue
    bubble.shell.catch_flake(site)
    flake.start_again(edit rng)
  }
}

// Over the hedges and past the garden's ends, the air turns back.
fn eddy(at: Point) -> Point {
  margin = radius + 3.0
  inside = vec2(at.x.clamp(margin, garden.length - margin), min(at.y, garden.height - margin))
  (inside - at).scale(5.0)
}

// The bubble's center is over the cap, which is 12 cm wide, and its underside has reached it.
spec fn is_on_cap(bubble: Bubble, post: Post) -> Bool {
  (bubble.position.x - post.goal.x).abs() <= 6.0 and bubble.position.y - 8.0 <= post.top
}

fn meet_obstacles(edit bubble: Bubble, garden: Garden) -> Outcome {
  // **Survival.** On a cap, it lands exactly when the cells underneath hold, and otherwise bursts.
  claim if any post in garden.posts { is_on_cap(old bubble, post) } {
    verdict = contact.judge((old bubble).touches(down))
    if verdict is :holds {
      result is :landed(_)
    } else {
      result == :lost(:burst(:post_cap, verdict))
    }
  } else {
    result is :flying | :lost(:sank) | :lost(:burst(:twig | :post_side, _))
  }

  claim if result is :landed(goal) {
    any post in garden.posts { post.goal == goal and is_on_cap(bubble, post) }
  }

  // It flies on only above the snow, and if each twig and post that it touches meets cells that
  // hold.
  claim if result is :flying {
    not ((old bubble).position.y - 8.0 <= snow_depth)
      and every twig in garden.twigs {
        verdict_at(old bubble, twig.nearest_point((old bubble).position)) is none | some(:holds)
      }
      and every post in garden.posts {
        verdict_at(old bubble, post.nearest_point((old bubble).position)) is none | some(:holds)
      }
  }

  // **No unfair loss.** Whatever it's lost on, it does touch, with cells that don't hold.
  claim match result {
    :lost(:burst(:twig, why)) => why is not :holds and any twig in garden.twigs {
      verdict_at(bubble, twig.nearest_point(bubble.position)) == some(why)
    }
    :lost(:burst(:post_side, why)) => why is not :holds and any post in garden.posts {
      verdict_at(bubble, post.nearest_point(bubble.position)) == some(why)
    }
    :lost(:sank) => bubble.position.y - 8.0 <= snow_depth
    else => true
  }

  // Only a glance moves it, and nothing here changes its frost.
  claim identical(bubble, old bubble)
    or (result is :flying and identical(bubble.shell, (old bubble).shell))

  if cap_under(bubble, garden) is some(goal) {
    verdict = contact.judge(bubble.touches(down))
    return if verdict is :holds { :landed(goal) } else { :lost(:burst(:post_cap, verdict)) }
  }

  if bubble.position.y - radius <= snow_depth { return :lost(:sank) }

  // It may touch several things at once, and has to bear them all.
  points = nearest_points(bubble.position, garden)
  for (obstacle, point) in points {
    verdict = verdict_at(bubble, point) else continue
    if verdict is not :holds { return :lost(:burst(obstacle, verdict)) }
  }

  (_, nearest) = points.min_by(((_, point)) => (point - bubble.position).length_squared())
    else panic("a garden has posts")
  if (nearest - bubble.position).length() < radius { glance_off(edit bubble, nearest) }
  :flying
}

// How the cells that face `point` bear it, or none if the bubble doesn't reach that far.
fn verdict_at(bubble: Bubble, point: Point) -> Verdict? {
  claim if (point - bubble.position).length() < 8.0 {
    (point - bubble.position).normalize() is some(toward)
      and result == some(contact.judge(bubble.touches(toward)))
  } else {
    result is none
  }

  if not ((point - bubble.position).length() < radius) { return none }
  contact.judge(bubble.touches(direction_to(point, bubble)))
}

// The post that the bubble has come down on, with its center over the cap.
fn cap_under(bubble: Bubble, garden: Garden) -> Goal? {
  garden.posts.first_where(
    post => post.is_under(bubble.position) and bubble.position.y - radius <= post.top
  )?.goal
}

// The nearest point of each post and twig.
fn nearest_points(at: Point, garden: Garden) -> List<(Obstacle, Point)> {
  garden.posts.map(post => (Obstacle.post_side, post.nearest_point(at)))
    + garden.twigs.map(twig => (Obstacle.twig, twig.nearest_point(at)))
}

fn direction_to(point: Point, bubble: Bubble) -> Point {
  (point - bubble.position).normalize()
    else panic("no tick is long enough to reach the bubble's center")
}

const rebound_speed: F64 = 2.0

fn glance_off(edit bubble: Bubble, point: Point) {
  toward = direction_to(point, bubble)
  bubble.position = point - toward.scale(radius)
  bubble.velocity -= toward.scale(max(bubble.velocity.dot(toward) + rebound_speed, 0.0))
}
