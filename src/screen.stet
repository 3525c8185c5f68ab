// Lays out the screen: the garden, a panel beside it, and a row of keys below.
import colors { ColorSupport }
import extra/tui { Frame }
import ./app { App, Warning }
import ./bubble { tick_seconds }
import ./camera
import ./garden { Goal }
import ./instruments
import ./medallion { Medallion }
import ./panel { Panel }
import ./scene
import ./showcase
import ./tint
import ./words

pub fn draw(edit frame: Frame, app: App, palette: ColorSupport) {
  rows = max(frame.rows - 1, 0)
  panel_columns = min(max(frame.columns / 3, 30), frame.columns / 2)
  scene_columns = frame.columns - panel_columns

  // The question takes only the panel, so this side goes by what it interrupted.
  if app.is_in_cabinet {
    var area = Panel.new(scene_columns, rows, palette)
    showcase.draw_medallion(edit area, app)
    frame.put_frame(0, 0, area.frame)
  } else {
    draw_scene(edit frame, scene_columns, rows, app, palette)
  }

  var side = Panel.new(panel_columns, rows, palette)
  fill_panel(edit side, app)
  frame.put_frame(scene_columns, 0, side.frame)

  var footer = Panel.new(frame.columns, 1, palette)
  footer.row_of(keys(app).flat_map(((key, action)) => key_hint(key, action)))
  frame.put_frame(0, rows, footer.frame)
}

fn draw_scene(edit frame: Frame, columns: Size, rows: Size, app: App, palette: ColorSupport) {
  // A terminal that's tall for its width has blank rows under the garden.
  scene_rows = min(rows, camera.most_rows(columns))
  frame.put_frame(0, scene_rows, Panel.new(columns, rows - scene_rows, palette).frame)

  var picture = camera.new_picture(columns, scene_rows, app.camera_x, palette)
  scene.draw_garden(edit picture, app.flight, F64(app.ticks) * tick_seconds)
  if app.stage is not :choosing { scene.draw_flight(edit picture, app.flight) }
  picture.put_on(edit frame, 0, 0)
}

fn fill_panel(edit side: Panel, app: App) {
  match app.screen() {
    :choosing => welcome(edit side, app)
    :flying => instruments.show(edit side, app.flight)
    :paused => {
      side.headline("Paused")
      instructions(edit side)
    }
    :landed => award(edit side, app)
    :lost(loss) => {
      (what, advice) = words.explain(loss)
      instruments.close_up(edit side, app.flight, 5)
      side.say(what, tint.coral, true)
      side.say(advice)
    }
    :cabinet => showcase.fill_panel(edit side, app)
    :question => ask_to_quit(edit side, app)
  }
}

// The reason tells the player what to mend.
fn ask_to_quit(edit side: Panel, app: App) {
  side.headline(words.ask_to_quit(app.unsaved.size))
  if app.save_problem is some(problem) { side.say(problem, tint.coral) }
}

fn award(edit side: Panel, app: App) {
  won = Medallion.of(app.flight) else panic("a landing wins a medallion")
  var picture = side.square_picture(won.bubble.position, 2.1 * medallion.outer_radius, 8)
  won.draw(edit picture, app.flight.seconds_since_end())
  side.show(picture)
  side.say("Landed on the {won.post.name} post!", tint.mint, true)
  side.say("A {won.metal.name} medallion", won.metal.word_tint(side.palette))
  side.say(won.caption(), tint.mist)
  if app.feat is some(feat) { side.say(words.praise(feat), tint.amber, true) }
  if app.save_problem is some(problem) {
    side.say("Not saved yet: {problem}", tint.coral)
  } else if app.unsaved.is_empty() and app.saved_paths.last() is some(path) {
    side.say("Saved as {path}", tint.mist)
  }
}

fn welcome(edit side: Panel, app: App) {
  side.headline(words.title)
  side.say("Garden {app.flight.garden.number}. Which post?", tint.frost, true)
  side.row_of(Goal.all.map(goal => if goal == app.flight.goal {
    ("[{goal.name}] ", tint.amber)
  } else {
    (" {goal.name}  ", tint.mist)
  }))

  if app.warning is some(warning) { warn(edit side, warning) }
  side.say(words.describe_best(app.best()))
  side.skip()
  instructions(edit side)
}

// The folder comes last, so that a long name can't push the reason out of sight.
fn warn(edit side: Panel, warning: Warning) {
  side.say(words.cant_save, tint.coral, true)
  side.say(words.explain_snag(warning.snag), tint.coral)
  side.say(warning.folder)
}

fn instructions(edit side: Panel) {
  for paragraph in words.how_to_play {
    side.say(paragraph, tint.mist)
    side.skip()
  }
}

fn key_hint(key: Str, action: Str) -> List<(Text, tint.Tint)> {
  [("{key}", tint.amber), (" {action}   ", tint.mist)]
}

fn keys(app: App) -> List<(Str, Str)> {
  match app.screen() {
    :choosing => [
      ("← →", "choose"),
      ("enter", "blow a bubble"),
      ("n", "new garden"),
      ("c", "cabinet"),
      ("q", "quit"),
    ]
    :flying => [
      ("← →", "circle"),
      ("↓", "sigh"),
      ("space", "puff"),
      ("↑", "gust"),
      ("p", "pause"),
      ("q", "quit"),
    ]
    :paused => [("p", "resume"), ("r", "start over"), ("q", "quit")]
    :landed | :lost(_) => [
      ("enter", "another bubble"),
      ("n", "new garden"),
      ("c", "cabinet"),
      ("q", "quit"),
    ]
    :cabinet => cabinet_keys(app)
    :question => [("y", "quit"), ("n or esc", "go back")]
  }
}

fn cabinet_keys(app: App) -> List<(Str, Str)> {
  if app.cabinet_position() is none { return [("c", "back"), ("q", "quit")] }
  [("← →", "by one"), ("↑ ↓", "by ten"), ("enter", "go to its post"), ("c", "back"), ("q", "quit")]
}
