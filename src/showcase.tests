// The cabinet as a player sees it, and the bests that come from it.
import file_details
import io
import sim
import sockets { FakeSignals }
import system { FakeDisk, FakeEnv, FakeLog, FakeStdin, FakeStdout }
import unix { FakeTerminal, FileControl, FileInfo }
import ./bests
import ./player { down, escape, left, play_main, right, saved_names, type_a_landing, up }
import ./samples

with Env = FakeEnv.new(),
  Fs, Disk, FileInfo, FileControl = FakeDisk.new(),
  Log = FakeLog.new(),
  Signals = FakeSignals.new(),
  Stdin = FakeStdin { input: [], stays_open: true },
  Stdout, Console = FakeStdout.new(),
  Terminal = FakeTerminal.new()

// The four, with other figures that give garden 2's near post these bests.
fn put_four_with_bests(seconds: Size, frost: medallion.Percent) {
  [fast, frosty, pewter, gold] = bests.the_four() else panic("there are four")
  samples.put_four([
    Label { ..fast, seconds, frost: frost - 12 },
    Label { ..frosty, seconds: seconds + 12, frost },
    Label { ..pewter, seconds: 1, frost: 100 },
    gold,
  ])
}

const praises = ["First win here!", "Best time!", "Best frost!", "Best time and frost!"]

test "with no folder, the cabinet is empty, and looking makes none" {
  set_time_limit(120s)
  Env.arguments = ["--garden", "7"]
  expect play_main((edit player) => {
    player.expect_to_see(["Not won yet"])
    player.press("dc")
    empty = copy player.text
    player.expect_to_see(["No medallions yet"])
    for key in [left, right, up, down, "\r"] {
      player.press(key)
      expect player.text == empty
    }

    player.press(escape)
    player.expect_to_see(["Garden 7. Which post?", "[middle]"])
  }) == 0

  expect not io.exists("medallions") and Fs.changes_tried == 0
}

test "the four give their bests and fill the cabinet, and stay as they were" {
  set_time_limit(120s)
  samples.put_four()
  changes = Fs.changes_tried
  Env.arguments = ["--garden", "2"]
  expect play_main((edit player) => {
    player.expect_to_see(["[near]", "Best: 29 s, 72% frost"])
    for post in ["[middle]", "[far]"] {
      player.press(right)
      player.expect_to_see([post, "Not won yet"])
    }

    player.press("dc")
    player.expect_to_see(["Medallion 4 of 4", "A gold medallion", "Garden 5, far post"])
    player.expect_to_see(["3 crystals, 80% frost, 95 s", "medallion-005.svg"])
    player.expect_to_see([" 1 gold", " 0 silver", " 2 bronze", " 1 pewter"])
    expect not player.text.contains("couldn't") and not player.text.contains("can't")
    for (key, heading, metal) in [
      (right, "Medallion 4 of 4", "A gold"),
      (left, "Medallion 3 of 4", "A pewter"),
      (up, "Medallion 1 of 4", "A bronze"),
      (down, "Medallion 4 of 4", "A gold"),
    ] {
      player.press(key)
      player.expect_to_see([heading, metal])
    }

    player.press("\r")
    player.expect_to_see(["Garden 5. Which post?", "[far]", "Best: 95 s, 80% frost"])
  }) == 0

  expect Fs.changes_tried == changes
}

test "what can't be read is counted, and each opening reads the folder afresh" {
  set_time_limit(120s)
  sim.set_max_delay(0ms)  // The player doesn't wait for a slow disk.
  samples.put_four()
  samples.put_clutter()
  Env.arguments = ["--garden", "2"]
  expect play_main((edit player) => {
    player.press("c")
    player.expect_to_see(["Medallion 4 of 4", "4 couldn't be read"])
    player.press("c")
    io.remove("medallions/medallion-001.svg")
    player.press("c")
    player.expect_to_see(["Medallion 3 of 3"])
    player.press("c")
    player.expect_to_see(["[near]", "Best: 41 s, 72% frost"])
    io.copy_file("medallions/old.svg", "medallions/medallion-020.svg")
    player.press("c")
    player.expect_to_see(["Medallion 4 of 4", "medallion-020.svg"])
    player.press("c")
    player.expect_to_see(["Best: 29 s, 72% frost"])
  }) == 0
}

test "an unsaved medallion is in the cabinet once, before its save succeeds and after" {
  set_time_limit(120s)
  Fs.write_file("medallions", "mine")
  (won, landing) = type_a_landing()
  expect play_main((edit player) => {
    player.watch_landing(landing)
    player.expect_to_see(["First win here!", "Not saved yet"])
    player.press("c")
    player.expect_to_see(["Medallion 1 of 1", "A bronze medallion", won.caption(), "Not saved yet"])
    player.expect_to_see(["The folder can't be listed:", "isn't a folder"])
    io.remove("medallions")
    player.wait(2.2s)
    player.expect_to_see(["Medallion 1 of 1", won.caption(), "medallion-001.svg"])
    expect not player.text.contains("Not saved") and not player.text.contains("can't be listed")
  }) == 0

  expect saved_names() == ["medallion-001.svg"]
}

test "when a shut folder takes a save at last, the cabinet shows it among the others" {
  set_time_limit(120s)
  samples.put_four()
  file_details.chmod("medallions", 0o000)
  (won, landing) = type_a_landing()
  expect play_main((edit player) => {
    player.watch_landing(landing)
    player.press("c")
    player.expect_to_see(["Medallion 1 of 1", "can't be listed"])
    file_details.chmod("medallions", 0o755)
    player.wait(2.2s)
    player.expect_to_see(["Medallion 3 of 5", won.caption(), "medallion-003.svg"])
  }) == 0
}

test "the first screen has the near post's best, just under the choice and any warning" {
  samples.put_four()
  is_shut = each(false, true)
  if is_shut { file_details.chmod("medallions", 0o555) }
  Env.arguments = ["--garden", "2"]
  expect play_main((edit player) => {
    rows = player.text.lines()
    choice = rows.find_where(row => row.contains("[near]")) else panic("there's a choice")
    expect rows[choice + if is_shut { 4 } else { 1 }].trim_end().ends_with(" Best: 29 s, 72% frost")
  }) == 0
}

test "a landing says what it has beaten, and the cabinet opens on it and returns to it" {
  set_time_limit(120s)
  sim.set_max_delay(0ms)  // The keys are timed from the start, so reading mustn't delay the game.
  (faster, frostier, earned) =
    each((1, 0, "Best time!"), (0, 1, "Best frost!"), (1, 1, "Best time and frost!"), (0, 0, ""))

  (won, landing) = type_a_landing()
  put_four_with_bests(won.label().seconds + faster, won.label().frost - frostier)
  expect play_main((edit player) => {
    player.watch_landing(landing)
    changes = Fs.changes_tried
    for _ in 0..2 {
      player.expect_to_see([
        "Landed on the near post!",
        "medallions/medallion-003.svg",
        "c cabinet",
      ])
      for praise in praises { expect player.text.contains(praise) == (praise == earned) }
      player.press("c")
      player.expect_to_see(["Medallion 3 of 5", "medallion-003.svg", won.caption()])
      player.press(right)
      player.press(escape)
    }

    expect Fs.changes_tried == changes
  }) == 0

  expect saved_names().size == 5
}
