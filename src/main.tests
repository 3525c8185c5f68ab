// How the program and a flight begin, and how the program ends.
// AGENTS.md says where the other tests that run main are.
import sockets { FakeSignals }
import system { FakeDisk, FakeEnv, FakeLog, FakeStdin, FakeStdout }
import unix { FakeTerminal, FileControl, FileInfo }
import ./player { escape, has_ended, play_main }

with Env = FakeEnv.new(),
  Fs, Disk, FileInfo, FileControl = FakeDisk.new(),
  Log = FakeLog.new(),
  Signals = FakeSignals.new(),
  Stdin = FakeStdin { input: [], stays_open: true },
  Stdout, Console = FakeStdout.new(),
  Terminal = FakeTerminal.new()

test "Space blows the bubble without puffing it, and Esc pauses the flight and resumes it" {
  set_time_limit(120s)
  Env.arguments = ["--garden", "2"]
  expect play_main((edit player) => {
    player.press(" ")
    player.expect_to_see(["space puff", "Breath  {"█".repeat(20)}", " 0°/s"])
    player.press(escape)
    player.expect_to_see(["Paused"])
    player.press(escape)
    expect player.text.contains("space puff") and not player.text.contains("Paused")
    player.wait(20s)
    player.expect_to_see(["It sank"])
  }) == 0
}

test "q quits, and the terminal is put back" {
  expect play_main((edit player) => {
    player.press("\r")
    player.expect_to_see(["circle"])
    player.press("q")
    expect has_ended()
  }) == 0
}

test "Ctrl-C isn't a success" {
  expect play_main((edit player) => {
    player.press("\x03")
    expect has_ended()
  }) == 130
}

test "the terminal is put back after SIGTERM" {
  _ = play_main((edit player) => {
    Signals.after(100ms, :term)
    player.wait(200ms)
    expect has_ended()
  })

  expect Signals.exit_signal == :term
}

test "it says so if there's no terminal" {
  Terminal.attached = false
  expect main() == 1 and Log.lines.any(line => line.contains("can't use the terminal"))
}

test "a garden's number is checked" {
  Env.arguments = ["--garden", each("0", "1000000", "rose")]
  expect main() == 2
}

test "--help says where the game starts" {
  Env.arguments = ["--help"]
  _ = cli.read<Options>("frozen-bubble", prints_help: false) catch e {
    expect e.help.any(line => "{line}".contains("starts where you won the folder's newest"))
    return
  }

  panic("--help isn't a way to play")
}
