// The question that q asks while a medallion is unsaved.
import io
import sockets { FakeSignals }
import system { FakeDisk, FakeEnv, FakeLog, FakeStdin, FakeStdout }
import unix { FakeTerminal, FileControl, FileInfo }
import ./engraving
import ./player { escape, has_ended, play_main, saved_names, type_a_landing, type_landings }

with Env = FakeEnv.new(),
  Fs, Disk, FileInfo, FileControl = FakeDisk.new(),
  Log = FakeLog.new(),
  Signals = FakeSignals.new(),
  Stdin = FakeStdin { input: [], stays_open: true },
  Stdout, Console = FakeStdout.new(),
  Terminal = FakeTerminal.new()

const ask_for_one = ["1 medallion isn't saved.", "Quit and lose it?", "y quit", "n or esc go back"]

fn expect_one_lost() {
  expect has_ended() and Log.lines.any(line => line.contains("couldn't save 1 medallion"))
  expect io.read_text("medallions") == "mine"
}

test "q alone doesn't lose a medallion that could still be saved" {
  set_time_limit(120s)
  Fs.write_file("medallions", "mine")
  (won, landing) = type_a_landing()
  expect play_main((edit player) => {
    player.watch_landing(landing)
    player.press("q")
    expect not has_ended()
    player.expect_to_see(ask_for_one)
    io.remove("medallions")
    player.wait(2s)
  }) == 0

  expect io.read_text("medallions/medallion-001.svg") == engraving.svg(won)
}

test "the question waits for its own keys: n goes back to the landing, and y quits with an error" {
  set_time_limit(120s)
  Fs.write_file("medallions", "mine")
  (_, landing) = type_a_landing()
  expect play_main((edit player) => {
    player.watch_landing(landing)
    for key in ["q", "q", "\r", "c"] {
      player.press(key)
      player.expect_to_see(ask_for_one)
      player.expect_to_see(["medallions\": it isn't a"])
    }

    player.press("n")
    player.expect_to_see(["Landed on the near post!"])
    player.press("c")
    player.expect_to_see(["Garden 2, near post"])
    player.press("q")
    player.press("y")
    expect_one_lost()
  }) == 1
}

test "with one medallion saved and two that can't be, y reports each and exits with 1" {
  set_time_limit(120s)
  [(won, first), _, (_, third)] = type_landings(3) else panic("there are three")
  expect play_main((edit player) => {
    player.watch_landing(first)
    expect saved_names() == ["medallion-001.svg"]
    io.rename("medallions", "moved")
    io.save("medallions", "mine")
    player.watch_landing(third)
    player.press("q")
    player.expect_to_see(["2 medallions aren't saved.", "Quit and lose them?"])
    player.press("y")
    expect has_ended() and player.latest_output.utf8_lossy().count("Saved ") == 1
  }) == 1

  expect Stdout.out.ends_with("Saved medallions/medallion-001.svg\n")
  expect Log.lines == [`frozen-bubble: couldn't save 2 medallions: "medallions": it isn't a folder`]
  expect io.read_text("moved/medallion-001.svg") == engraving.svg(won)
}

test "the tries go on during the question, and the game quits once everything is saved" {
  set_time_limit(120s)
  Fs.write_file("medallions", "mine")
  (_, landing) = type_landings(2)[1]
  expect play_main((edit player) => {
    player.watch_landing(landing)
    player.press("cq")
    player.expect_to_see(["2 medallions aren't saved.", "Quit and lose them?"])
    io.remove("medallions")
    player.wait(2.1s)
    expect has_ended() and not player.latest_output.contains("n't saved")
  }) == 0

  expect saved_names() == ["medallion-001.svg", "medallion-002.svg"]
}

test "q and y each try the save at once, and quit with 0 if that works" {
  set_time_limit(120s)
  Fs.write_file("medallions", "mine")
  (won, landing) = type_a_landing()
  is_asked = each(false, true)
  expect play_main((edit player) => {
    player.watch_landing(landing)
    if is_asked { player.press("q") }
    io.remove("medallions")
    player.press(if is_asked { "y" } else { "q" }, then_wait: 500ms)
    expect has_ended() and (is_asked or not player.latest_output.contains("n't saved"))
  }) == 0

  expect io.read_text("medallions/medallion-001.svg") == engraving.svg(won)
}

test "a flight stands still during the question and comes back paused, and Ctrl-C doesn't ask" {
  set_time_limit(120s)
  Fs.write_file("medallions", "mine")
  (_, landing) = type_a_landing()
  expect play_main((edit player) => {
    player.watch_landing(landing)
    player.press("\r\rq")
    player.expect_to_see(ask_for_one)
    player.wait(20s)
    player.press(escape)
    player.expect_to_see(["Paused"])
    player.press("p")
    player.expect_to_see(["space puff", "→ 97 cm"])  // That's where it was launched.
    player.press("q")
    player.press("\x03")
    expect_one_lost()
  }) == 1
}

test "a signal ends the game during the question" {
  set_time_limit(120s)
  Fs.write_file("medallions", "mine")
  (_, landing) = type_a_landing()
  _ = play_main((edit player) => {
    player.watch_landing(landing)
    player.press("q")
    player.expect_to_see(ask_for_one)
    Signals.after(1s, :term)
    player.wait(1.5s)
    expect_one_lost()
  })

  expect Signals.exit_signal == :term
}
