// Runs the real main on a fake machine. Time is simulated, so waiting takes no time.
//
// A file of such tests begins with the same `with` as this one. Each test sets up the machine,
// calls `type_a_landing` or `type_landings` if it needs a win, and then plays in `play_main`.
import io
import sockets { FakeSignals }
import system { FakeDisk, FakeEnv, FakeLog, FakeStdin, FakeStdout }
import tasks
import unix { FakeTerminal, FileControl, FileInfo }
import extra/tui
import ./app { App }
import ./bubble
import ./garden { Goal }
import ./main
import ./medallion { Medallion }
import ./pilot

with Env = FakeEnv.new(),
  Fs, Disk, FileInfo, FileControl = FakeDisk.new(),
  Log = FakeLog.new(),
  Signals = FakeSignals.new(),
  Stdin = FakeStdin { input: [], stays_open: true },
  Stdout, Console = FakeStdout.new(),
  Terminal = FakeTerminal.new()

pub const left = "\x1b[D"
pub const right = "\x1b[C"
pub const up = "\x1b[A"
pub const down = "\x1b[B"
pub const escape = "\x1b"

pub const warning = "Medallions can't be saved"

// Someone at a terminal of 80 by 24. They look at it at the end of each wait.
pub type Player {
  pub readonly screen: tui.Pane = tui.Pane.new(80, 24, 0),
  // What they saw when they last looked.
  pub readonly text: Text = "",
  // All that the game wrote during that wait, including frames that it has since drawn over.
  pub readonly latest_output: List<u8> = [],
  bytes_seen: Size,
  started: MonotonicTime,
}

// Runs main, hands it to `play` at its first frame, and then presses q. Returns the exit code.
pub fn play_main(play: concurrent fn(edit Player)) -> u8 {
  run_as_written()  // If a key or a signal were lost, the program would rightly keep running.
  (bytes_seen, started) = (Stdout.out.size, Clock.monotonic())
  tasks.all(
    () => main.main(),
    () => {
      var player = Player { bytes_seen, started }
      while not player.text.contains("q quit") {
        expect player.time() < 300ms
        player.wait(1ms)
      }

      play(edit player)
      Stdin.after(0ms, "q")
    },
  ).0
}

pub fn has_ended() -> Bool { Terminal.mode is :normal }

// This is long enough for the game to answer a key, or to show a landing and try to save it.
const a_moment = 150ms

// How long main has been running.
fn Player.time(self) -> Duration { Clock.monotonic() - @started }

pub fn Player.wait(edit self, time: Duration) {
  _ = tasks.sleep(time)
  @latest_output = copy Stdout.out[@bytes_seen..]
  @bytes_seen += @latest_output.size
  _ = @screen.push(@latest_output)
  @text = @screen.frame(0).text()
}

pub fn Player.wait_until(edit self, time: Duration) { @wait(time - @time()) }

pub fn Player.watch_landing(edit self, landing: Duration) { @wait_until(landing + a_moment) }

// The fake terminal hands these keys over at the game's next tick.
pub fn Player.press(edit self, keys: Str, then_wait: Duration = a_moment) {
  Stdin.after(0ms, keys)
  @wait(then_wait)
}

// These arrive at just that time, if it's more than a tick away.
pub fn Player.press_at(edit self, time: Duration, keys: Str) {
  Stdin.after(time - @time(), keys)
  @wait_until(time)
}

pub fn Player.expect_to_see(self, phrases: [Str]) {
  for phrase in phrases { expect @text.contains(phrase) }
}

// Rehearses this many flights, one straight after another, and types their keys between the ticks
// of the game that main is about to start. Returns the medallion that each should win, and the time
// of its landing.
pub fn type_landings(
  count: Size,
  options: List<Text> = [],
  number: garden.Number = 2,
  chosen: Goal = :near,
  post: Goal = :near,
) -> List<(Medallion, Duration)> {
  run_as_written()
  Env.arguments = options + ["--garden", "{number}"]
  Random.below.answer_next(5)
  var app = App.new(number, 5), time = bubble.tick / 2, landings = List<(Medallion, Duration)>()
  for index in 0..count {
    if index == 0 {
      Stdin.after(time, "d".repeat(Int(chosen)) + "\r")
      for _ in 0..Int(chosen) { app.shift_goal(1) }
    } else {
      Stdin.after(time, "\r\r")
      app.choose(chosen)
    }

    type_a_flight(edit app, edit time, post)
    expect app.unsaved.size == index + 1
    landings.push((app.unsaved[index], time))
  }

  landings
}

// The same for one bronze in garden 2.
pub fn type_a_landing(options: List<Text> = []) -> (Medallion, Duration) {
  type_landings(1, options)[0]
}

fn type_a_flight(edit app: App, edit time: Duration, post: Goal) {
  app.launch()
  while app.flight.outcome is :flying {
    pilot.take_watched_turn(edit app, post, (_, move) => {
      if move is not :wait { Stdin.after(time, key_for(move)) }
    })

    time += bubble.tick * pilot.ticks_per_move
  }
}

table key_for(move: pilot.Move) -> Str {
  :step(:clockwise)        => "a"
  :step(:counterclockwise) => "d"
  :blow(:sigh)             => "s"
  :blow(:puff)             => " "
  :blow(:gust)             => "w"
  :wait                    => ""
}

pub fn saved_names() -> List<Text> {
  if io.exists("medallions") { io.list_names("medallions") } else { [] }
}
