// These tests run the real main on a fake terminal. Time is simulated, so waiting takes no time.
import file_details
import sim
import sockets { FakeSignals }
import system { FakeDisk, FakeEnv, FakeLog, FakeStdin, FakeStdout }
import unix { FakeTerminal, FileControl, FileInfo }
import ./bests
import ./medallion { Label }
import ./player {
  Player, down, escape, has_ended, left, play_main, right, saved_names, type_a_landing, up, warning,
}
import ./reading

with Env = FakeEnv.new(),
  Fs, Disk, FileInfo, FileControl = FakeDisk.new(),
  Log = FakeLog.new(),
  Signals = FakeSignals.new(),
  Stdin = FakeStdin { input: [], stays_open: true },
  Stdout, Console = FakeStdout.new(),
  Terminal = FakeTerminal.new()

test "q quits, and the terminal is put back" {
  expect play_main((edit player) => {
    player.press("\r")
    player.expect_to_see(["circle"])
    player.press("q")
    expect has_ended()
  }) == 0
}

test "Ctrl-C isn't a success" {
  expect play_main((edit player) => {
    player.press("\x03")
    expect has_ended()
  }) == 130
}

test "the terminal is put back after SIGTERM" {
  _ = play_main((edit player) => {
    Signals.after(100ms, :term)
    player.wait(200ms)
    expect has_ended()
  })

  expect Signals.exit_signal == :term
}

test "it says so if there's no terminal" {
  Terminal.attached = false
  expect main() == 1 and Log.lines.any(line => line.contains("can't use the terminal"))
}

test "a garden's number is checked" {
  Env.arguments = ["--garden", each("0", "1000000", "rose")]
  expect main() == 2
}

// Checks the colors of each character that's on the screen now.
fn expect_legible(player: Player, heading: Str) {
  player.expect_to_see([heading])
  for runs in player.screen.frame(0).runs() {
    for run in runs {
      if run.text.is_blank() { continue }

      // The terminal's own colors may be anything, so they only go with each other.
      expect (run.style.color is :usual) == (run.style.background is :usual)

      // Of the 16 colors, black, dark red, dark gray and both blues are too dark to read on black.
      if run.text.bytes.any(byte => byte.is_letter() or byte.is_digit()) {
        expect run.style.color is not :black | :red | :blue | :numbered(0 | 1 | 4 | 8 | 12)
      }
    }
  }
}

test "each screen can be seen on a light or a dark terminal, however many colors it has" {
  set_time_limit(120s)
  (name, value) = each(
    ("TERM", "xterm"),
    ("TERM", "xterm-256color"),
    ("COLORTERM", "truecolor"),
    ("NO_COLOR", "1"),
  )

  Env.vars["TERM"] = "xterm"
  Env.vars[name] = value
  (_, landing) = type_a_landing()
  expect play_main((edit player) => {
    player.wait_until(landing - 500ms)
    expect_legible(player, "Breath")
    player.wait(1s)
    expect_legible(player, "Landed on")
    for (key, heading) in [("\r", "Which post?"), ("\r", "Breath"), ("p", "Paused")] {
      player.press(key, then_wait: 500ms)
      expect_legible(player, heading)
    }
  }) == 0
}

test "with 16 colors, the warning and a loss can be read too" {
  set_time_limit(120s)
  Env.vars["TERM"] = "xterm"
  Fs.write_file("medallions", "mine")
  expect play_main((edit player) => {
    expect_legible(player, warning)
    player.press("\r", then_wait: 19.5s)
    expect_legible(player, "It sank")
  }) == 0
}

test "with 16 colors, the words aren't blue and the snowflakes are white" {
  Env.vars["TERM"] = "xterm"
  expect play_main((edit player) => {
    player.press("\r")
    runs = player.screen.frame(0).runs().join([])
    name = runs.first_where(run => run.text.contains("Breath")) else panic("there are gauges")
    flake = runs.first_where(run => run.text.contains("*")) else panic("it's snowing")
    expect (name.style.color, flake.style.color) == (:white, :numbered(15))
  }) == 0
}

test "the first screen has the near post's best, just under the choice and any warning" {
  cabinet.put_four()
  is_shut = each(false, true)
  if is_shut { file_details.chmod("medallions", 0o555) }
  Env.arguments = ["--garden", "2"]
  expect play_main((edit player) => {
    rows = player.text.lines()
    choice = rows.find_where(row => row.contains("[near]")) else panic("there's a choice")
    expect rows[choice + if is_shut { 4 } else { 1 }].trim_end().ends_with(" Best: 29 s, 72% frost")
  }) == 0
}

test "with no folder, the cabinet is empty, and looking makes none" {
  set_time_limit(120s)
  Env.arguments = ["--garden", "7"]
  expect play_main((edit player) => {
    player.expect_to_see(["Not won yet"])
    player.press("dc")
    empty = copy player.text
    player.expect_to_see(["No medallions yet"])
    for key in [left, right, up, down, "\r"] {
      player.press(key)
      expect player.text == empty
    }

    player.press(escape)
    player.expect_to_see(["Garden 7. Which post?", "[middle]"])
  }) == 0

  expect not io.exists("medallions") and Fs.changes_tried == 0
}

test "the four give their bests and fill the cabinet, and stay as they were" {
  set_time_limit(120s)
  cabinet.put_four()
  changes = Fs.changes_tried
  Env.arguments = ["--garden", "2"]
  expect play_main((edit player) => {
    player.expect_to_see(["[near]", "Best: 29 s, 72% frost"])
    for post in ["[middle]", "[far]"] {
      player.press(right)
      player.expect_to_see([post, "Not won yet"])
    }

    player.press("dc")
    player.expect_to_see(["Medallion 4 of 4", "A gold medallion", "Garden 5, far post"])
    player.expect_to_see(["3 crystals, 80% frost, 95 s", "medallion-005.svg"])
    player.expect_to_see([" 1 gold", " 0 silver", " 2 bronze", " 1 pewter"])
    expect not player.text.contains("couldn't") and not player.text.contains("can't")
    for (key, heading, metal) in [
      (right, "Medallion 4 of 4", "A gold"),
      (left, "Medallion 3 of 4", "A pewter"),
      (up, "Medallion 1 of 4", "A bronze"),
      (down, "Medallion 4 of 4", "A gold"),
    ] {
      player.press(key)
      player.expect_to_see([heading, metal])
    }

    player.press("\r")
    player.expect_to_see(["Garden 5. Which post?", "[far]", "Best: 95 s, 80% frost"])
  }) == 0

  expect Fs.changes_tried == changes
}

// The four, with other figures that give garden 2's near post these bests.
fn put_four_with_bests(seconds: Size, frost: medallion.Percent) {
  [fast, frosty, pewter, gold] = bests.the_four() else panic("there are four")
  cabinet.put_four([
    Label { ..fast, seconds, frost: frost - 12 },
    Label { ..frosty, seconds: seconds + 12, frost },
    Label { ..pewter, seconds: 1, frost: 100 },
    gold,
  ])
}

const praises = ["First win here!", "Best time!", "Best frost!", "Best time and frost!"]

test "a landing says what it has beaten, and the cabinet opens on it and returns to it" {
  set_time_limit(120s)
  sim.set_max_delay(0ms)  // The keys are timed from the start, so reading mustn't delay the game.
  (faster, frostier, earned) =
    each((1, 0, "Best time!"), (0, 1, "Best frost!"), (1, 1, "Best time and frost!"), (0, 0, ""))

  (won, landing) = type_a_landing()
  put_four_with_bests(won.label().seconds + faster, won.label().frost - frostier)
  expect play_main((edit player) => {
    player.watch_landing(landing)
    changes = Fs.changes_tried
    for _ in 0..2 {
      player.expect_to_see([
        "Landed on the near post!",
        "medallions/medallion-003.svg",
        "c cabinet",
      ])
      for praise in praises { expect player.text.contains(praise) == (praise == earned) }
      player.press("c")
      player.expect_to_see(["Medallion 3 of 5", "medallion-003.svg", won.caption()])
      player.press(right)
      player.press(escape)
    }

    expect Fs.changes_tried == changes
  }) == 0

  expect saved_names().size == 5
}

test "a medallion from an earlier game fills the garden's place, however many colors there are" {
  set_time_limit(120s)
  (name, value) = each(
    ("TERM", "xterm"),
    ("TERM", "xterm-256color"),
    ("COLORTERM", "truecolor"),
    ("NO_COLOR", "1"),
  )

  Env.vars["TERM"] = "xterm"
  Env.vars[name] = value
  cabinet.put_four()
  cabinet.put_clutter()
  Fs.write_file("medallions/medallion-010.svg", reading.old_picture)
  expect play_main((edit player) => {
    player.wait(150ms)
    player.press("c", then_wait: 300ms)
    expect_legible(player, "Medallion 5 of 5")
    player.expect_to_see(["A bronze medallion", "4 crystals, 64% frost, 21 s", "1 pewter"])
    rows = player.text.lines()[..23]
      .map(line => line.char_list().first_items(50).count(char => char != ' '))
    expect rows.count(marks => marks > 0) >= 21 and rows.sum() > 300
  }) == 0
}

test "what can't be read is counted, and each opening reads the folder afresh" {
  set_time_limit(120s)
  sim.set_max_delay(0ms)  // The player doesn't wait for a slow disk.
  cabinet.put_four()
  cabinet.put_clutter()
  Env.arguments = ["--garden", "2"]
  expect play_main((edit player) => {
    player.press("c")
    player.expect_to_see(["Medallion 4 of 4", "4 couldn't be read"])
    player.press("c")
    io.remove("medallions/medallion-001.svg")
    player.press("c")
    player.expect_to_see(["Medallion 3 of 3"])
    player.press("c")
    player.expect_to_see(["[near]", "Best: 41 s, 72% frost"])
    io.copy_file("medallions/old.svg", "medallions/medallion-020.svg")
    player.press("c")
    player.expect_to_see(["Medallion 4 of 4", "medallion-020.svg"])
    player.press("c")
    player.expect_to_see(["Best: 29 s, 72% frost"])
  }) == 0
}

test "an unsaved medallion is in the cabinet once, before its save succeeds and after" {
  set_time_limit(120s)
  Fs.write_file("medallions", "mine")
  (won, landing) = type_a_landing()
  expect play_main((edit player) => {
    player.watch_landing(landing)
    player.expect_to_see(["First win here!", "Not saved yet"])
    player.press("c")
    player.expect_to_see(["Medallion 1 of 1", "A bronze medallion", won.caption(), "Not saved yet"])
    player.expect_to_see(["The folder can't be listed:", "isn't a folder"])
    io.remove("medallions")
    player.wait(2.2s)
    player.expect_to_see(["Medallion 1 of 1", won.caption(), "medallion-001.svg"])
    expect not player.text.contains("Not saved") and not player.text.contains("can't be listed")
  }) == 0

  expect saved_names() == ["medallion-001.svg"]
}

test "when a shut folder takes a save at last, the cabinet shows it among the others" {
  set_time_limit(120s)
  cabinet.put_four()
  file_details.chmod("medallions", 0o000)
  (won, landing) = type_a_landing()
  expect play_main((edit player) => {
    player.watch_landing(landing)
    player.press("c")
    player.expect_to_see(["Medallion 1 of 1", "can't be listed"])
    file_details.chmod("medallions", 0o755)
    player.wait(2.2s)
    player.expect_to_see(["Medallion 3 of 5", won.caption(), "medallion-003.svg"])
  }) == 0
}

test "--help says where the game starts" {
  Env.arguments = ["--help"]
  _ = cli.read<Options>("frozen-bubble", prints_help: false) catch e {
    expect e.help.any(line => "{line}".contains("starts where you won the folder's newest"))
    return
  }

  panic("--help isn't a way to play")
}

test "a medallion that's been shared with Windows has its start, its best and its picture" {
  set_time_limit(120s)
  sim.set_max_delay(0ms)  // The player doesn't wait for a slow disk.
  saved = cabinet.picture_of(bests.the_four()[0])
  (mark, declaration) = ("\u{feff}", "<?xml version=\"1.0\"?>\n")
  changed = each(
    saved.replace("\n", "\r\n"),
    "{mark}{saved}",
    "{declaration}{saved}",
    "{saved}\n",
    "{saved.trim_end()}",
    "{mark}{declaration}{saved}\n".replace("\n", "\r\n"),
  )

  Fs.write_file("medallions/medallion-001.svg", changed)
  expect play_main((edit player) => {
    player.expect_to_see(["Garden 2. ", "Best: 29 s, 60% frost"])
    player.press("c")
    expect player.text.contains("Medallion 1 of 1") and not player.text.contains("couldn't")
  }) == 0

  expect io.read_text("medallions/medallion-001.svg") == changed
  expect cabinet.read_shelf("medallions").files[0].exhibit.value == reading.exhibit_in(saved)
}

test "cut off just before its last >, that medallion couldn't be read" {
  set_time_limit(120s)
  whole = cabinet.picture_of(bests.the_four()[0]).replace("\n", "\r\n")
  Fs.write_file("medallions/medallion-001.svg", whole.trim_suffix(">\r\n"))
  expect play_main((edit player) => {
    player.press("c", then_wait: 300ms)
    player.expect_to_see(["No medallions yet", "1 couldn't be read"])
  }) == 0
}
