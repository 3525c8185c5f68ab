// The garden and the post that the game starts at.
import file_details
import io
import sim
import sockets { FakeSignals }
import system { FakeDisk, FakeEnv, FakeLog, FakeStdin, FakeStdout }
import unix { FakeTerminal, FileControl, FileInfo }
import ./app { App }
import ./garden { Goal }
import ./medallion { Label }
import ./player { play_main, saved_names, type_landings, warning }
import ./samples

with Env = FakeEnv.new(),
  Fs, Disk, FileInfo, FileControl = FakeDisk.new(),
  Log = FakeLog.new(),
  Signals = FakeSignals.new(),
  Stdin = FakeStdin { input: [], stays_open: true },
  Stdout, Console = FakeStdout.new(),
  Terminal = FakeTerminal.new()

const at_the_gold = ["Garden 5. Which post?", "[far]", "Best: 95 s, 80% frost"]
const at_the_bronzes = ["Garden 2. Which post?", "[near]", "Best: 29 s, 72% frost"]

// Plays main to a landing on `post`, and quits.
fn win_in(number: garden.Number, chosen: Goal, post: Goal) -> Label {
  sim.set_max_delay(0ms)  // The keys are timed from the start, so reading mustn't delay the game.
  (won, landing) = type_landings(1, [], number, chosen, post)[0]
  expect play_main((edit player) => player.watch_landing(landing)) == 0
  won.label()
}

// Runs main afresh, and checks its first screen.
fn expect_start(options: List<Text>, phrases: [Str]) {
  Env.arguments = options
  expect play_main((edit player) => player.expect_to_see(phrases)) == 0
}

test "the next game starts at the post that was won, and Enter blows a bubble for it" {
  set_time_limit(120s)
  won = win_in(7, :middle, :middle)
  expect won.metal is :silver
  Env.arguments = []
  expect play_main((edit player) => {
    player.expect_to_see(["Garden 7. ", "[middle]", "Best: {won.seconds} s, {won.frost}% frost"])
    player.press("\r")
    player.expect_to_see(["space puff", "→ 217 cm"])  // That's how far the middle post is.
  }) == 0
}

test "after pewter it's the post that was landed on, and each folder has its own place" {
  set_time_limit(120s)
  expect win_in(2, chosen: :far, post: :near).metal is :pewter
  samples.put_four(folder: "prizes")
  expect_start([], ["Garden 2. ", "[near]", "Not won yet"])
  expect_start(["--medallions", "prizes"], at_the_gold)
  expect_start([], ["Garden 2. ", "[near]", "Not won yet"])
}

test "a landing that fills a gap in the numbers is the newest, but not the cabinet's last" {
  set_time_limit(120s)
  samples.put_four()
  expect win_in(9, :near, :near).metal is :bronze
  expect Stdout.out.ends_with("Saved medallions/medallion-003.svg\n")
  Env.arguments = []
  expect play_main((edit player) => {
    player.expect_to_see(["Garden 9. ", "[near]"])
    player.press("c")
    player.expect_to_see(["Medallion 5 of 5"])
  }) == 0
}

test "the higher number breaks a tie, and a second is enough to be newer" {
  set_time_limit(120s)
  sim.set_max_delay(0ms)  // The player doesn't wait for a slow disk.
  samples.put_four()
  for name in saved_names() { samples.date("medallions/{name}") }
  expect_start([], at_the_gold)
  samples.date("medallions/medallion-002.svg", 1s)
  expect_start([], at_the_bronzes)
}

test "newer things that aren't medallions are passed over, and so is one that's been removed" {
  set_time_limit(120s)
  sim.set_max_delay(0ms)  // The player doesn't wait for a slow disk.
  samples.put_four()
  io.save("medallions/medallion-006.svg", "")
  file_details.make_pipe("medallions/medallion-007.svg", 0o644)
  io.copy_file("medallions/medallion-001.svg", "medallions/old.svg")
  expect_start([], at_the_gold)
  io.remove("medallions/medallion-005.svg")
  expect_start([], at_the_bronzes)
}

test "with nothing to go by, it's a random garden and the near post" {
  set_time_limit(120s)
  there = each("nothing", "folder", "file")
  if there == "folder" { io.make_folders("medallions") }
  if there == "file" { io.save("medallions", "mine") }
  numbers = [1, 2].map(seed => App.new(none, seed).flight.garden.number)
  expect numbers[0] != numbers[1]
  for index, number in numbers {
    Random.below.answer_next(index + 1)
    expect play_main((edit player) => {
      player.expect_to_see(["Garden {number}. ", "[near]"])
      expect player.text.contains(warning) == (there == "file")
    }) == 0
  }
}

test "neither another garden nor the cabinet changes the start, and --garden overrules it" {
  set_time_limit(120s)
  sim.set_max_delay(0ms)  // The player doesn't wait for a slow disk.
  samples.put_four()
  changes = Fs.changes_tried
  expect play_main((edit player) => {
    player.expect_to_see(at_the_gold)
    player.press("n")
    expect player.text.contains("Which post?") and not player.text.contains("Garden 5.")
    player.press("cw")
    player.expect_to_see(["medallion-001.svg"])
    player.press("\r")
    player.expect_to_see(at_the_bronzes)
  }) == 0

  expect_start([], at_the_gold)
  expect_start(["--garden", "5"], ["Garden 5. ", "[near]", "Not won yet"])
  expect Fs.changes_tried == changes
}

test "a flight that doesn't land leaves nothing on the disk, and so doesn't change the start" {
  set_time_limit(120s)
  sim.set_max_delay(0ms)  // The player doesn't wait for a slow disk.
  samples.put_four()
  changes = Fs.changes_tried
  (time, shown) = each((1s, "space puff"), (20s, "It sank"))
  Env.arguments = ["--garden", "2"]
  expect play_main((edit player) => {
    player.press("\r")
    player.wait(time)
    player.expect_to_see([shown])
  }) == 0

  expect Fs.changes_tried == changes
  expect_start([], at_the_gold)
}
