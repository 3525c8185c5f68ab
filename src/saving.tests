// Saving a medallion: at the landing, again after a failure, and beside other games.
import file_details
import sockets { FakeSignals }
import system { FakeDisk, FakeEnv, FakeLog, FakeStdin, FakeStdout }
import tasks
import unix { FakeTerminal, FileControl, FileInfo }
import ./bests
import ./loading
import ./pilot
import ./player { has_ended, play_main, saved_names, type_a_landing }
import ./samples

with Env = FakeEnv.new(),
  Fs, Disk, FileInfo, FileControl = FakeDisk.new(),
  Log = FakeLog.new(),
  Signals = FakeSignals.new(),
  Stdin = FakeStdin { input: [], stays_open: true },
  Stdout, Console = FakeStdout.new(),
  Terminal = FakeTerminal.new()

// Saves it with no earlier try to go by, and returns its number.
pub fn save_afresh(folder: Path, won: Medallion) -> Size {
  var tried_number: Size? = none
  save(folder, won, edit tried_number)
}

test "a landing saves its medallion once, beside the earlier ones" {
  set_time_limit(120s)
  Fs.write_file("prizes/medallion-001.svg", "earlier")
  (won, landing) = type_a_landing(["--medallions", "prizes"])
  expect play_main((edit player) => {
    player.wait_until(landing + 1s)
    player.expect_to_see(["A bronze medallion", "Saved as"])
    player.press("\r", then_wait: 1s)
  }) == 0

  expect io.list_names("prizes") == ["medallion-001.svg", "medallion-002.svg"]
  expect io.read_text("prizes/medallion-001.svg") == "earlier"
  expect io.read_text("prizes/medallion-002.svg") == engraving.svg(won)
  expect Stdout.out.ends_with("Saved prizes/medallion-002.svg\n")
}

test "a medallion is saved at the landing, and not left until the end" {
  set_time_limit(120s)
  (_, landing) = type_a_landing()
  expect play_main((edit player) => {
    player.wait_until(landing - 500ms)
    expect saved_names().is_empty()
    player.wait(600ms)
    expect saved_names() == ["medallion-001.svg"]
  }) == 0
}

test "a lost bubble saves nothing" {
  set_time_limit(120s)
  expect play_main((edit player) => {
    player.press("\r", then_wait: 20s)
    player.expect_to_see(["It sank"])
  }) == 0

  expect not io.exists("medallions")
}

test "medallions that have waited are saved oldest first, under the first free numbers" {
  Fs.write_file("medallions/medallion-002.svg", "earlier")
  var app = pilot.game_with_bronzes(2)
  pictures = app.unsaved.map(won => engraving.svg(won))
  save_medallions(edit app, "medallions")
  expect pictures.size == 2 and pictures[0] != pictures[1]
  expect saved_names().map(name => io.read_text("medallions/{name}"))
    == [pictures[0], "earlier", pictures[1]]
}

test "a full disk is reported, on the screen and at the end" {
  set_time_limit(120s)
  Fs.free_bytes = 0
  (_, landing) = type_a_landing()
  expect play_main((edit player) => {
    player.wait_until(landing + 1s)
    player.expect_to_see(["Not saved yet"])
    player.press("q", then_wait: 1s)
    player.press("y")
  }) == 1

  expect Log.lines.any(line => line.contains("couldn't save 1 medallion"))
  expect io.list_names("medallions").is_empty()
}

test "a medallion that couldn't be saved is kept until it can be" {
  Fs.free_bytes = 0
  var app = pilot.game_with_bronzes(1)
  save_medallions(edit app, "medallions")
  app.change_garden()
  expect app.unsaved.size == 1 and app.save_problem is not none
  Fs.free_bytes = 1_000_000
  save_medallions(edit app, "medallions")
  expect app.save_problem is none and io.list_names("medallions") == ["medallion-001.svg"]
}

test "a failed save is tried again every two seconds, even once the next bubble is aloft" {
  set_time_limit(120s)
  Fs.free_bytes = 0
  (won, landing) = type_a_landing()
  expect play_main((edit player) => {
    player.wait_until(landing + 1s)
    player.press("\r\r")

    // The tries at 0, 2 and 4 seconds fail, and the one at 6 finds room.
    player.wait_until(landing + 4.5s)
    Fs.free_bytes = 1_000_000
    player.wait(1s)
    expect saved_names().is_empty()
    player.wait(1s)
    expect io.read_text("medallions/medallion-001.svg") == engraving.svg(won)
  }) == 0

  expect saved_names().size == 1
}

test "however the game ends, an unsaved medallion gets a last try" {
  set_time_limit(120s)
  Fs.free_bytes = 0
  (won, landing) = type_a_landing()
  ending = each("q", "\x03", "hangup")
  _ = play_main((edit player) => {
    player.wait_until(landing + 500ms)
    Fs.free_bytes = 1_000_000
    player.wait(500ms)
    if ending == "hangup" { Signals.after(0ms, :hup) } else { player.press(ending) }
    player.wait(500ms)
    expect has_ended()
  })

  expect io.read_text("medallions/medallion-001.svg") == engraving.svg(won)
  expect Stdout.out.ends_with("Saved medallions/medallion-001.svg\n")
}

test "whichever call to the disk fails, the medallion is saved once, and outlasts a power cut" {
  var app = pilot.game_with_bronzes(1), failures = 0
  picture = engraving.svg(app.unsaved[0])
  for calls in 0..40 {
    folder: Path = "prizes{calls}"
    io.make_folders(folder)
    io.save("{folder}/medallion-001.svg", "earlier")
    var game = copy app
    Fs.failing_calls = [calls]
    save_medallions(edit game, folder)
    if game.save_problem is not none { failures += 1 }
    Fs.failing_calls = []
    save_medallions(edit game, folder)
    Disk.restart(0)
    expect game.unsaved.is_empty() and game.save_problem is none
    expect io.list_names(folder).map(name => io.read_text("{folder}/{name}"))
      == ["earlier", picture]
  }

  // Some calls did fail, and the loop went on past the last that a save makes.
  expect 5 < failures < 35
}

test "a medallion is counted once, whichever call of its save fails" {
  set_time_limit(120s)
  var app = pilot.game_with_bronzes(1), left_files = 0
  label = app.unsaved[0].label()
  for calls in 0..40 {
    folder: Path = "prizes{calls}"
    var game = copy app
    Fs.failing_calls = [calls]
    save_medallions(edit game, folder)
    Fs.failing_calls = []
    if game.unsaved.size == 1 and io.exists("{folder}/medallion-001.svg") { left_files += 1 }
    for _ in 0..2 {
      expect game.labels() == [label]
      game.restock(loading.read_shelf(folder))
      expect game.labels() == [label]
      save_medallions(edit game, folder)
    }
  }

  expect left_files > 0
}

test "if a failed save's file can't be read at the next try, there's a second copy" {
  set_time_limit(120s)
  var app = pilot.game_with_bronzes(1), left_files = 0
  label = app.unsaved[0].label()
  for calls in 0..40 {
    folder: Path = "prizes{calls}"
    left_file: Path = "{folder}/medallion-001.svg"
    var game = copy app
    Fs.failing_calls = [calls]
    save_medallions(edit game, folder)
    Fs.failing_calls = []
    if game.unsaved.is_empty() or not io.exists(left_file) { continue }

    left_files += 1
    file_details.chmod(left_file, 0o200)
    save_medallions(edit game, folder)
    file_details.chmod(left_file, 0o644)
    game.restock(loading.read_shelf(folder))
    expect game.unsaved.is_empty() and game.labels() == [label, label]
  }

  expect left_files > 0
}

test "a failed save's file is still its medallion, however it's wrapped before the next try" (
  wrapping: reading.Wrapping,
) {
  set_time_limit(120s)
  var app = pilot.game_with_bronzes(1)
  (label, file) = (app.unsaved[0].label(), wrapping.around(engraving.svg(app.unsaved[0])))
  Fs.write_file("medallions/medallion-001.svg", file)
  app.tried_number = 1
  save_medallions(edit app, "medallions")
  app.restock(loading.read_shelf("medallions"))
  expect saved_names() == ["medallion-001.svg"] and app.labels() == [label]
  expect io.read_text("medallions/medallion-001.svg") == file
}

test "a retry doesn't wait on a named pipe that has taken its name" {
  var app = pilot.game_with_bronzes(1)
  Fs.free_bytes = 0
  save_medallions(edit app, "medallions")
  Fs.free_bytes = 1_000_000
  file_details.make_pipe("medallions/medallion-001.svg", 0o644)
  save_medallions(edit app, "medallions")
  expect app.saved_paths == ["medallions/medallion-002.svg"]
}

test "a retry doesn't take another game's medallion for its own" {
  var app = pilot.game_with_bronzes(1)
  picture = engraving.svg(app.unsaved[0])
  Fs.free_bytes = 0
  save_medallions(edit app, "medallions")
  expect app.tried_number == 1
  Fs.free_bytes = 1_000_000
  io.save("medallions/medallion-001.svg", "theirs")
  save_medallions(edit app, "medallions")
  expect saved_names().map(name => io.read_text("medallions/{name}")) == ["theirs", picture]
}

test "another game's medallion still counts, under the name that a failed save tried" {
  var app = pilot.game_with_bronzes(1)
  Fs.free_bytes = 0
  save_medallions(edit app, "medallions")
  Fs.free_bytes = 1_000_000
  samples.put_four()
  app.restock(loading.read_shelf("medallions"))
  expect app.tried_number == 1 and app.labels() == bests.the_four() + [app.unsaved[0].label()]
}

test "games that save at the same time each get a file of their own" {
  won = pilot.win()
  _ = tasks.map([1, 2, 3], _ => save_afresh("medallions", won))
  expect io.list_names("medallions").size == 3
}

test "a cabinet that's read while other games save has each of their medallions whole, or not yet" {
  won = pilot.win()
  counts = tasks.map([1, 2, 3], _ => {
    number = save_afresh("medallions", won)
    shelf = loading.read_shelf("medallions")
    expect shelf.unreadable.is_empty() and shelf.files.any(file => file.number == number)
    shelf.files.size
  })

  expect counts.max() == 3
}
