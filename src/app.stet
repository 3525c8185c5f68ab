// The game around the flights: choosing a post, pausing, winning medallions and trying again.
import random { Rng }
import ./bests { Best, Feat }
import ./cabinet { Snag }
import ./flight { Flight }
import ./garden { Garden, Goal }
import ./medallion { Label, Medallion }
import ./reading
import ./shelf { Filed, Shelf }

pub type Stage = choosing | playing | paused

// The folder can't take a medallion.
pub data Warning { folder: Text, snag: Snag }

pub type App {
  pub readonly stage: Stage = :choosing,
  // While the player chooses, this is the flight that's about to begin.
  pub flight: Flight,
  pub readonly camera_x: F64 = 0.0,
  pub readonly ticks: Size = 0,
  // Medallions wait here, oldest first, until they're safely on the disk.
  pub readonly unsaved: List<Medallion> = [],
  pub readonly shelf: Shelf = Shelf.new(),
  // What the last landing earned.
  pub readonly feat: Feat? = none,
  pub readonly saved_paths: List<Text> = [],
  // Why the last save failed, and the number that it tried, if it got that far.
  pub save_problem: Text? = none,
  pub tried_number: Size? = none,
  // This is only kept up to date while the player chooses.
  pub warning: Warning? = none,
  rng: Rng,
}
  // Choosing a post, pausing and starting over neither win a medallion nor lose one.
  claim every method except [advance, mark_saved] { identical(@unsaved, old @unsaved) }

// With no number, the garden is a random one.
pub fn App.new(number: garden.Number?, seed: Int) -> App {
  var rng = random.new(seed)
  first = Garden.new(number else any_number(edit rng))
  App { flight: Flight.new(first, :near, any_weather(edit rng)), rng }
}

fn any_number(edit rng: Rng) -> garden.Number { rng.between(1, 999_999) }
fn any_weather(edit rng: Rng) -> Int { rng.below(Int.max_value()) }

pub fn App.choose(edit self, goal: Goal) {
  @flight = Flight.new(@flight.garden, goal, any_weather(edit @rng))
  @stage = :choosing
}

// Moves the choice by this many posts, round and round.
pub fn App.shift_goal(edit self, posts: i8) {
  @choose(Goal.all[(Int(@flight.goal) + posts).floor_mod(Goal.all.size)])
}

pub fn App.change_garden(edit self) {
  @flight = Flight.new(Garden.new(any_number(edit @rng)), @flight.goal, any_weather(edit @rng))
  @stage = :choosing
}

pub fn App.launch(edit self) {
  @stage = :playing
  @camera_x = @camera_target()
}

pub fn App.pause(edit self) { @stage = :paused }
pub fn App.resume(edit self) { @stage = :playing }

pub fn App.advance(edit self) {
  // Each landing wins one medallion, at the moment that it happens.
  claim if (old @flight).outcome is :flying and @flight.outcome is :landed(_) {
    @unsaved.size == old @unsaved.size + 1
      and @unsaved[old @unsaved.size].bubble.shell.cells == @flight.bubble.shell.cells
  } else {
    @unsaved.size == old @unsaved.size
  }

  // Those that are still waiting stay as they were.
  claim identical(@unsaved[..old @unsaved.size], old @unsaved)

  @ticks += 1
  was_flying = @flight.outcome is :flying
  if @stage is :playing {
    @flight.advance()
    if was_flying and Medallion.of(@flight) is some(won) {
      @feat = bests.feat(won.label(), @labels())
      @unsaved.push(won)
    }
  }

  @camera_x += (@camera_target() - @camera_x) * 0.1
}

// The oldest unsaved medallion is now in this file.
pub fn App.mark_saved(edit self, number: Size, path: Str) {
  require not @unsaved.is_empty()

  claim identical(@unsaved, (old @unsaved)[1..])

  @shelf.put(Filed { number, exhibit: Frozen.of(reading.exhibit_of(@unsaved[0])) })
  @unsaved.remove(0)
  @saved_paths.push(path)
  @save_problem = none
  @tried_number = none
}

// Takes what has just been read from the folder, in place of all that was known of it.
pub fn App.restock(edit self, take shelf: Shelf) {
  @shelf = shelf

  // A save that failed may have left its file, which is the medallion that's still waiting.
  if @tried_number is some(number) and @unsaved.first() is some(won) {
    @shelf.leave_out(number, reading.exhibit_of(won))
  }
}

// The cabinet's medallions, in its order.
pub fn App.labels(self) -> List<Label> {
  @shelf.files.map(file => file.exhibit.label) + @unsaved.map(won => won.label())
}

// The bests of the chosen post.
pub fn App.best(self) -> Best? { bests.best(@labels(), @flight.garden.number, @flight.goal) }

// In flight, the camera looks a little way ahead, toward the chosen post.
fn App.camera_target(self) -> F64 {
  if @stage is :choosing { return @flight.goal.x - 20.0 }
  x = @flight.bubble.position.x
  x + (@flight.goal.x - x).clamp(-16.0, 16.0)
}
