// Each screen can be read, whatever colors the terminal says that it has.
import sockets { FakeSignals }
import system { FakeDisk, FakeEnv, FakeLog, FakeStdin, FakeStdout }
import unix { FakeTerminal, FileControl, FileInfo }
import ./player { Player, play_main, type_a_landing, warning }
import ./reading
import ./samples

with Env = FakeEnv.new(),
  Fs, Disk, FileInfo, FileControl = FakeDisk.new(),
  Log = FakeLog.new(),
  Signals = FakeSignals.new(),
  Stdin = FakeStdin { input: [], stays_open: true },
  Stdout, Console = FakeStdout.new(),
  Terminal = FakeTerminal.new()

// The test runs with 16 colors, with 256, in true color and with none.
fn use_each_terminal() {
  (name, value) = each(
    ("TERM", "xterm"),
    ("TERM", "xterm-256color"),
    ("COLORTERM", "truecolor"),
    ("NO_COLOR", "1"),
  )

  Env.vars["TERM"] = "xterm"
  Env.vars[name] = value
}

// Checks the colors of each character that's on the screen now.
fn expect_legible(player: Player, heading: Str) {
  player.expect_to_see([heading])
  for runs in player.screen.frame(0).runs() {
    for run in runs {
      if run.text.is_blank() { continue }

      // The terminal's own colors may be anything, so they only go with each other.
      expect (run.style.color is :usual) == (run.style.background is :usual)

      // Of the 16 colors, black, dark red, dark gray and both blues are too dark to read on black.
      if run.text.bytes.any(byte => byte.is_letter() or byte.is_digit()) {
        expect run.style.color is not :black | :red | :blue | :numbered(0 | 1 | 4 | 8 | 12)
      }
    }
  }
}

test "each screen can be seen on a light or a dark terminal, however many colors it has" {
  set_time_limit(120s)
  use_each_terminal()
  (_, landing) = type_a_landing()
  expect play_main((edit player) => {
    player.wait_until(landing - 500ms)
    expect_legible(player, "Breath")
    player.wait(1s)
    expect_legible(player, "Landed on")
    for (key, heading) in [("\r", "Which post?"), ("\r", "Breath"), ("p", "Paused")] {
      player.press(key, then_wait: 500ms)
      expect_legible(player, heading)
    }
  }) == 0
}

test "a medallion from an earlier game fills the garden's place, however many colors there are" {
  set_time_limit(120s)
  use_each_terminal()
  samples.put_four()
  samples.put_clutter()
  Fs.write_file("medallions/medallion-010.svg", reading.old_picture)
  expect play_main((edit player) => {
    player.wait(150ms)
    player.press("c", then_wait: 300ms)
    expect_legible(player, "Medallion 5 of 5")
    player.expect_to_see(["A bronze medallion", "4 crystals, 64% frost, 21 s", "1 pewter"])
    rows = player.text.lines()[..23]
      .map(line => line.char_list().first_items(50).count(char => char != ' '))
    expect rows.count(marks => marks > 0) >= 21 and rows.sum() > 300
  }) == 0
}

test "with 16 colors, the warning and a loss can be read too" {
  set_time_limit(120s)
  Env.vars["TERM"] = "xterm"
  Fs.write_file("medallions", "mine")
  expect play_main((edit player) => {
    expect_legible(player, warning)
    player.press("\r", then_wait: 19.5s)
    expect_legible(player, "It sank")
  }) == 0
}

test "with 16 colors, the words aren't blue and the snowflakes are white" {
  Env.vars["TERM"] = "xterm"
  expect play_main((edit player) => {
    player.press("\r")
    runs = player.screen.frame(0).runs().join([])
    name = runs.first_where(run => run.text.contains("Breath")) else panic("there are gauges")
    flake = runs.first_where(run => run.text.contains("*")) else panic("it's snowing")
    expect (name.style.color, flake.style.color) == (:white, :numbered(15))
  }) == 0
}
