// frozen-bubble [--garden N]
//
// Plays the game on the terminal until the player quits.
import cli
import io
import screen_io { ScreenIo }
import terminal
import extra/term_ui as ui
import ./app { App }
import ./garden
import ./view

// Puff a freezing soap bubble through a winter garden, and land it on a fence post.
data Options {
  garden: garden.Number?,  // start in garden N, and not a random one
}

Options is cli.Cli { garden as "--garden N" }

// How long the program has to finish after a signal such as SIGTERM.
const time_to_stop = 5s

// Takes over the terminal, runs the view until it ends, and then puts the terminal back.
fn run_on_screen(edit app: App) -> ui.Ending {
  (ending, received) = terminal.full_screen(time_to_stop, screen => with ScreenIo = screen.io() {
    has_paint = ScreenIo.palette() is :ansi256 | :true_color
    ui.run(
      edit app,
      ui.Options { uses_mouse: false },
      (edit draft, edit provider) => with ui.View = edit provider {
        view.show(edit draft, has_paint)
      },
    )
  })

  // If a signal stopped the program, it exits by that signal once main has returned.
  if received is some(signal) { Signals.exit_with_signal(signal) }
  ending
}

fn main() -> u8 {
  options = cli.read<Options>("frozen-bubble") catch e { return cli.report(e) }
  var app = App.new(options.garden, Random.below(Int.max_value()))
  ending = run_on_screen(edit app) catch e {
    return io.report(1, "frozen-bubble: can't use the terminal: {e}")
  }

  match ending {
    :quit => 0
    :interrupted => 130  // as a shell reports Ctrl-C
  }
}
