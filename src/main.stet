// frozen-bubble [--garden N] [--medallions FOLDER]
//
// Plays the game on the terminal until the player quits, and saves the medallions that they win.
import cli
import io
import screen_io { ScreenIo }
import system
import terminal
import extra/term_ui as ui
import ./app { App, Warning }
import ./flight
import ./garden
import ./loading
import ./saving
import ./shell
import ./snags
import ./view

// Only a flight's own snow starts a crystal, and only the App moves a flight on, so it sees every
// landing.
claim never uses shell.Shell.catch_flake except [flight.Flight.advance]
claim never uses flight.Flight.advance except [App.advance]

// Apart from looking at the folder and reading it, the only files that the game touches are those
// of the medallions in the App's queue.
claim never uses files except [saving.save, snags.find_snag, loading.read_shelf]
claim never uses saving.save except [saving.save_medallions]
claim never uses App.mark_saved except [saving.save_medallions]

// Only the view quits, so its claim covers every way but Ctrl-C and signals.
claim never uses ui.quit except [view.show]

// Puff a freezing soap bubble through a winter garden, and land it on a fence post.
// It starts where you won the folder's newest medallion, or else in a random garden.
data Options {
  garden: garden.Number?,  // start at the near post of garden N
  medallions: cli.File?,   // save medallions in FOLDER, and not in ./medallions
}

Options is cli.Cli { garden as "--garden N", medallions as "--medallions FOLDER" }

// How long the program has to finish after a signal such as SIGTERM.
const time_to_stop = 5s

// A full disk shouldn't end the game or lose a medallion, so a failed save is tried again.
const retry_interval = 2s

// The warning has to follow a change to the folder within two seconds.
const look_interval = 1s

fn try_saving(edit app: App, folder: Path) {
  saving.save_medallions(edit app, folder)

  // Or the cabinet could show a medallion's new file, and still say that there's no listing it.
  if app.is_in_cabinet and app.shelf.problem is not none { app.restock(loading.read_shelf(folder)) }
}

fn autosave(edit app: App, folder: Path) {
  if app.unsaved.is_empty() { return }
  if ui.every("save", if app.save_problem is none { 1ms } else { retry_interval }) {
    try_saving(edit app, folder)
  }
}

fn look_at_folder(edit app: App, folder: Path) {
  app.warning = snags.find_snag(folder).map(snag => Warning { folder: folder.display(), snag })
}

// Looks as soon as the player is back at the choice of post, and then for as long as they stay.
fn watch_folder(edit app: App, folder: Path) {
  is_new_stage = ui.has_changed("stage", app.stage.name)
  if app.stage is not :choosing { return }
  if ui.every("look", look_interval) or is_new_stage { look_at_folder(edit app, folder) }
}

// Takes over the terminal, runs the view until it ends, and then puts the terminal back.
fn run_on_screen(edit app: App, folder: Path) -> ui.Ending {
  (ending, received) = terminal.full_screen(time_to_stop, screen => with ScreenIo = screen.io() {
    palette = ScreenIo.palette()
    ui.run(
      edit app,
      ui.Options { uses_mouse: false },
      (edit draft, edit provider) => with ui.View = edit provider {
        view.show(
          edit draft,
          palette,
          () => loading.read_shelf(folder),
          (edit game) => try_saving(edit game, folder),
        )
        autosave(edit draft, folder)
        watch_folder(edit draft, folder)
      },
    )
  })

  // If a signal stopped the program, it exits by that signal once main has returned.
  if received is some(signal) { Signals.exit_with_signal(signal) }
  ending
}

fn play(edit app: App, folder: Path) -> u8 {
  ending = run_on_screen(edit app, folder) catch e {
    return io.report(1, "frozen-bubble: can't use the terminal: {e}")
  }

  match ending {
    :quit => 0
    :interrupted => 130  // as a shell reports Ctrl-C
  }
}

fn main() -> u8 {
  // **With `--garden`, the game starts in that garden.**
  claim before play(game, _) {
    any cli.read<Options>(_, _, _, _, _) returned given {
      if given.garden is some(number) { game.flight.garden.number == number }
    }
  }

  options = cli.read<Options>("frozen-bubble") catch e { return cli.report(e) }
  folder: Path = options.medallions?.path() else "medallions"
  var app = App.new(options.garden, Random.below(Int.max_value()), loading.read_shelf(folder))
  look_at_folder(edit app, folder)
  exit_code = play(edit app, folder)

  // However the game ended, there's one last try for each medallion.
  saving.save_medallions(edit app, folder)
  for path in app.saved_paths { Console.print("Saved {path}") }
  problem = app.save_problem else return exit_code
  lost = app.unsaved.size.with_noun("medallion", "medallions")
  io.report(1, "frozen-bubble: couldn't save {system.unquoted_line("{lost}: {problem}")}")
}
