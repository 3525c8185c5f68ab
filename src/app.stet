// The game around the flights: choosing a post, pausing, winning medallions, looking at them and
// trying again.
import random { Rng }
import system { FileTime }
import ./bests { Best, Feat }
import ./camera
import ./flight { Flight, Loss }
import ./garden { Garden, Goal }
import ./medallion { Label, Medallion }
import ./reading
import ./shelf { Filed, Shelf, is_newest }
import ./snags { Snag }

// How far the flight has got. The cabinet and the question cover its screen, and leave it as it is.
pub type Stage = choosing | playing | paused

// What the player sees, which also decides what their keys do and whether time moves the flight.
pub type Screen =
  | choosing
  | flying
  | paused
  | landed
  | lost(Loss)
  | cabinet
  | question  // whether to quit and lose what's unsaved

// The folder can't take a medallion.
pub data Warning { folder: Text, snag: Snag }

// A place in the cabinet: a file's number, or a position among the unsaved medallions.
type Slot = filed(Size) | waiting(Size)

pub type App {
  pub readonly stage: Stage = :choosing,
  // While the player chooses, this is the flight that's about to begin.
  pub flight: Flight,
  pub readonly camera_x: F64 = 0.0,
  pub readonly ticks: Size = 0,
  // Medallions wait here, oldest first, until they're safely on the disk.
  pub readonly unsaved: List<Medallion> = [],
  pub readonly shelf: Shelf,
  // What the last landing earned.
  pub readonly feat: Feat? = none,
  pub readonly saved_paths: List<Text> = [],
  last_saved: Size? = none,
  // Why the last save failed, and the number that it tried, if it got that far.
  pub save_problem: Text? = none,
  pub tried_number: Size? = none,
  // This is only kept up to date while the player chooses.
  pub warning: Warning? = none,
  pub readonly is_in_cabinet: Bool = false,
  shown: Slot? = none,
  // The player has pressed q. While a medallion is unsaved, the game waits for their answer.
  is_quitting: Bool = false,
  rng: Rng,
}
  // Choosing a post, pausing, starting over and the cabinet neither win a medallion nor lose one.
  claim every method except [advance, mark_saved] { identical(@unsaved, old @unsaved) }

  // Only a save or a reading of the folder changes which files are in the cabinet.
  claim every method except [mark_saved, restock, open_cabinet] { identical(@shelf, old @shelf) }

  // Only a landing changes what a landing says.
  claim every method except [advance] { @feat == old @feat }

// With no number, it starts where the shelf's newest medallion was won, or else in a random garden.
pub fn App.new(number: garden.Number?, seed: Int, take shelf: Shelf = Shelf.new()) -> App {
  claim result.stage is :choosing and not result.is_in_cabinet
  claim identical(result.shelf, old shelf)

  // **A garden that's asked for always wins,** whatever is on the shelf.
  claim if number is some(asked) {
    result.flight.garden.number == asked and result.flight.goal is :near
  } else if result.shelf.files.is_empty() {
    result.flight.goal is :near
  } else {
    any file in result.shelf.files {
      is_newest(file, result.shelf.files)
        and result.flight.garden.number == file.exhibit.label.garden
        and result.flight.goal == file.exhibit.label.post
    }
  }

  var rng = random.new(seed)
  (first, goal) = match (number, shelf.newest()) {
    (some(asked), _) => (asked, Goal.near)
    (none, some(newest)) => (newest.garden, newest.post)
    (none, none) => (any_number(edit rng), Goal.near)
  }

  App { flight: Flight.new(Garden.new(first), goal, any_weather(edit rng)), shelf, rng }
}

fn any_number(edit rng: Rng) -> garden.Number { rng.between(1, 999_999) }
fn any_weather(edit rng: Rng) -> Int { rng.below(Int.max_value()) }

pub fn App.screen(self) -> Screen {
  // The view's claim on quitting goes by this screen, so it has to mean that q was pressed.
  claim if result is :question { @is_quitting }

  match (@stage, @flight.outcome) {
    _ if @is_quitting and not @unsaved.is_empty() => :question
    _ if @is_in_cabinet => :cabinet
    (:choosing, _) => :choosing
    (:paused, _) => :paused
    (:playing, :flying) => :flying
    (:playing, :landed(_)) => :landed
    (:playing, :lost(loss)) => :lost(loss)
  }
}

// Goes back to the choice of post, with a new bubble and new snow.
fn App.return_to_choice(edit self, take garden: Garden, goal: Goal) {
  @flight = Flight.new(garden, goal, any_weather(edit @rng))
  @stage = :choosing
}

pub fn App.choose(edit self, goal: Goal) { @return_to_choice(@flight.garden, goal) }

// Moves the choice by this many posts, round and round.
pub fn App.shift_goal(edit self, posts: i8) {
  @choose(Goal.all[(Int(@flight.goal) + posts).floor_mod(Goal.all.size)])
}

pub fn App.change_garden(edit self) {
  number = any_number(edit @rng)
  @return_to_choice(Garden.new(number), @flight.goal)
}

pub fn App.launch(edit self) {
  @stage = :playing
  @camera_x = camera.target(@flight)
}

pub fn App.pause(edit self) { @stage = :paused }
pub fn App.resume(edit self) { @stage = :playing }

pub fn App.start_quitting(edit self) { @is_quitting = true }

// The player has pressed q, and all is saved. That isn't a screen: with nothing left to ask, the
// last frame shows the one that they were on, but no key or tick may act on it.
pub fn App.has_quit(self) -> Bool { @is_quitting and @unsaved.is_empty() }

pub fn App.cancel_quitting(edit self) {
  @is_quitting = false
  if @screen() is :flying { @pause() }
}

pub fn App.advance(edit self) {
  // Each landing wins one medallion, at the moment that it happens.
  claim if (old @flight).outcome is :flying and @flight.outcome is :landed(_) {
    @unsaved.size == old @unsaved.size + 1
      and @unsaved[old @unsaved.size].bubble.shell.cells == @flight.bubble.shell.cells
  } else {
    @unsaved.size == old @unsaved.size
  }

  // Those that are still waiting stay as they were.
  claim identical(@unsaved[..old @unsaved.size], old @unsaved)

  // It's measured against all that was in the cabinet before it.
  claim if @unsaved.size > old @unsaved.size {
    @feat == bests.feat(@unsaved[old @unsaved.size].label(), (old self).labels())
  } else {
    @feat == old @feat
  }

  // **Looking wins nothing,** and nor does the time after a q.
  claim if old @is_in_cabinet or old @is_quitting {
    identical(@flight, old @flight) and @unsaved.size == old @unsaved.size
  }

  @ticks += 1
  was_flying = @flight.outcome is :flying
  if @screen() is :flying | :landed | :lost(_) and not @has_quit() {
    @flight.advance()
    if was_flying and Medallion.of(@flight) is some(won) {
      @feat = bests.feat(won.label(), @labels())
      @unsaved.push(won)
    }
  }

  @move_camera()
}

fn App.move_camera(edit self) {
  @camera_x = if @stage is :choosing {
    camera.pan_to_post(@camera_x, @flight.goal)
  } else {
    camera.follow(@camera_x, @flight)
  }
}

// The oldest unsaved medallion is now in this file.
pub fn App.mark_saved(edit self, number: Size, path: Str, written: FileTime) {
  require not @unsaved.is_empty()

  claim identical(@unsaved, (old @unsaved)[1..])

  // **It stays in the cabinet,** as a file, and so does each file that has another number.
  claim any file in @shelf.files {
    file.number == number and identical(file.exhibit.value, reading.exhibit_of((old @unsaved)[0]))
  }

  claim every had in (old @shelf).files {
    had.number == number or any file in @shelf.files { identical(file, had) }
  }

  @shelf.put(Filed { number, exhibit: Frozen.of(reading.exhibit_of(@unsaved[0])), written })
  @unsaved.remove(0)
  @saved_paths.push(path)
  @last_saved = number
  @save_problem = none
  @tried_number = none

  // The cabinet stays on the medallion that it's showing.
  if @shown is some(:waiting(ahead)) {
    @shown = if ahead == 0 { :filed(number) } else { :waiting(ahead - 1) }
  }
}

// Takes what has just been read from the folder, in place of all that was known of it.
pub fn App.restock(edit self, take shelf: Shelf) {
  // The cabinet has only what was read, and all of that but what a failed save may have left.
  claim every file in @shelf.files {
    any found in (old shelf).files { identical(file, found) }
  }

  claim every found in (old shelf).files {
    @tried_number == some(found.number) or any file in @shelf.files { identical(file, found) }
  }

  @shelf = shelf

  // A save that failed may have left its file, which is the medallion that's still waiting.
  if @tried_number is some(number) and @unsaved.first() is some(won) {
    @shelf.leave_out(number, reading.exhibit_of(won))
  }
}

// The cabinet's medallions, in its order.
pub fn App.labels(self) -> List<Label> {
  // **Each file once, and then each unsaved medallion once.**
  spec filed = @shelf.files.size
  claim result.size == filed + @unsaved.size
  claim every index in 0..filed { result[index] == @shelf.files[index].exhibit.label }
  claim every index in 0..@unsaved.size { result[filed + index] == @unsaved[index].label() }

  @shelf.files.map(file => file.exhibit.label) + @unsaved.map(won => won.label())
}

// The bests of the chosen post.
pub fn App.best(self) -> Best? { bests.best(@labels(), @flight.garden.number, @flight.goal) }

pub fn App.can_open_cabinet(self) -> Bool { @screen() is :choosing | :landed | :lost(_) }

pub fn App.open_cabinet(edit self, take shelf: Shelf) {
  @restock(shelf)
  @is_in_cabinet = true

  // Medallions are saved oldest first, so while any is waiting, a landing's own is the last.
  is_from_saved_landing = @flight.outcome is :landed(_) and @unsaved.is_empty()
  @shown = if is_from_saved_landing and @last_saved is some(number) {
    :filed(number)
  } else {
    @slots().last()
  }
}

pub fn App.close_cabinet(edit self) { @is_in_cabinet = false }

fn App.slots(self) -> List<Slot> {
  @shelf.files.map(file => Slot.filed(file.number))
    + List.filled_by(@unsaved.size, ahead => Slot.waiting(ahead))
}

// Which of the labels the cabinet shows, or none if it's empty. If that file has gone, it's the
// last.
pub fn App.cabinet_position(self) -> Size? {
  slots = @slots()
  slots.find_where(slot => @shown == slot) else Size.of(slots.size - 1)
}

// Moves on by this many medallions, and stops at the ends.
pub fn App.browse(edit self, steps: i8) {
  position = @cabinet_position() else return
  slots = @slots()
  @shown = slots[(position + steps).clamp(0, slots.size - 1)]
}

pub fn App.go_to_shown_post(edit self) {
  label = @labels()[@cabinet_position() else return]
  @return_to_choice(Garden.new(label.garden), label.post)
  @close_cabinet()
}
