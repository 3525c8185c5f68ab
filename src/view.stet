// What each key does, and the beat that moves the game along.
import colors { ColorSupport }
import extra/term_ui as ui
import extra/tui { Key }
import ./app { App }
import ./bubble
import ./screen
import ./shelf { Shelf }

// This runs again after every key or timer, so change the state only inside a handler, such as
// `if ui.is_pressed(…)` or `if ui.every(…)`.
pub fn show(
  edit app: App,
  palette: ColorSupport,
  read_shelf: fn() -> Shelf,
  try_saving: fn(edit App),
) {
  // **q loses no medallion** without a y that answers the question.
  claim not ui.quit called
    or app.unsaved.is_empty()
    or ((old app).screen() is :question and ui.is_pressed(:char('y')) returned true)

  if not app.has_quit() {
    match app.screen() {
      :choosing => choosing_keys(edit app)
      :flying => flying_keys(edit app)
      :paused => paused_keys(edit app)
      :landed | :lost(_) => finished_keys(edit app)
      :cabinet => cabinet_keys(edit app)
      :question => question_keys(edit app)
    }

    if app.can_open_cabinet() and ui.is_pressed(:char('c')) { app.open_cabinet(read_shelf()) }
    if app.screen() is not :question and ui.is_pressed(:char('q')) {
      try_saving(edit app)
      app.start_quitting()
    }
  }

  if ui.every("tick", bubble.tick) { app.advance() }
  if app.has_quit() { ui.quit() }
  ui.canvas((edit frame) => screen.draw(edit frame, app, palette))
}

fn is_either_pressed(key: Key, letter: Char) -> Bool {
  ui.is_pressed(key) or ui.is_pressed(:char(letter))
}

fn choosing_keys(edit app: App) {
  if is_either_pressed(:left, 'a') { app.shift_goal(-1) }
  if is_either_pressed(:right, 'd') { app.shift_goal(1) }
  if ui.is_pressed(:char('n')) { app.change_garden() }
  if is_either_pressed(:enter, ' ') { app.launch() }
}

// The player is mostly below the bubble, where clockwise is to the left.
fn flying_keys(edit app: App) {
  if is_either_pressed(:left, 'a') { app.flight.circle(:clockwise) }
  if is_either_pressed(:right, 'd') { app.flight.circle(:counterclockwise) }
  if is_either_pressed(:down, 's') { app.flight.blow(:sigh) }
  if ui.is_pressed(:char(' ')) { app.flight.blow(:puff) }
  if is_either_pressed(:up, 'w') { app.flight.blow(:gust) }
  if is_either_pressed(:escape, 'p') { app.pause() }
}

fn paused_keys(edit app: App) {
  if is_either_pressed(:escape, 'p') { app.resume() }
  if ui.is_pressed(:char('r')) { app.choose(app.flight.goal) }
}

// None of the flying keys does anything here, so a late puff can't dismiss the result.
fn finished_keys(edit app: App) {
  if ui.is_pressed(:enter) { app.choose(app.flight.goal) }
  if ui.is_pressed(:char('n')) { app.change_garden() }
}

fn cabinet_keys(edit app: App) {
  if is_either_pressed(:left, 'a') { app.browse(-1) }
  if is_either_pressed(:right, 'd') { app.browse(1) }
  if is_either_pressed(:up, 'w') { app.browse(-10) }
  if is_either_pressed(:down, 's') { app.browse(10) }
  if ui.is_pressed(:enter) { app.go_to_shown_post() }
  if is_either_pressed(:escape, 'c') { app.close_cabinet() }
}

fn question_keys(edit app: App) {
  if ui.is_pressed(:char('y')) { ui.quit() }
  if is_either_pressed(:escape, 'n') { app.cancel_quitting() }
}
