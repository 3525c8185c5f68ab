// A Session runs the view with no terminal.
import ./flight

type Game { app: App, session: ui.Session, screen: Text = "" }

fn Game.new(size: (Int, Int) = (80, 24)) -> Game {
  var game = Game { app: App.new(1, 1), session: ui.Session.new(size) }
  game.render()
  game
}

fn Game.render(edit self) {
  @screen = @session
    .render((edit provider) => with ui.View = edit provider { show(edit @app, true) })
    .text()
}

fn Game.press(edit self, keys: Str) {
  @session.send_keys(keys)
  @render()
}

fn Game.wait(edit self, ticks: Int) {
  for _ in 0..ticks {
    @session.advance(bubble.tick)
    @render()
  }
}

test "the first screen explains the game, and offers the posts" {
  var game = Game.new()
  expect game.screen.contains("Land the Frozen Bubble") and game.screen.contains("[near]")
  game.press(each("\x1b[C", "d"))
  expect game.screen.contains("[middle]")
  game.press("aa")
  expect game.screen.contains("[far]") and game.screen.contains("Garden 1.")
  game.press("n")
  expect game.screen.contains("[far]") and not game.screen.contains("Garden 1.")
}

test "the choice of posts fits on a small terminal" {
  expect Game.new((50, 12)).screen.contains("[near]")
}

test "each breath has its key" {
  var game = Game.new()
  (key, strength) =
    each((" ", "puff"), ("s", "sigh"), ("\x1b[B", "sigh"), ("w", "gust"), ("\x1b[A", "gust"))
  game.press("\r{key}")
  expect game.app.flight.last_breath is some(last) and last.strength.name == strength
}

test "below the bubble, the player moves the way that the arrow points" {
  var game = Game.new()
  game.press("\r\x1b[C")
  expect flight.bearing(game.app.flight.station).y < -0.99
  game.press("\x1b[D")
  expect flight.bearing(game.app.flight.station).x < -0.4
}

test "nothing moves before the launch or during a pause" {
  var game = Game.new()
  game.wait(3)
  game.press("\r")
  game.wait(3)
  game.press("p ")
  game.wait(3)
  expect game.screen.contains("Paused")
  expect game.app.flight.ticks == 3 and game.app.flight.last_breath is none
  game.press("p")
  game.wait(1)
  expect game.app.flight.ticks == 4
}

test "a loss is explained, and stays until Enter" {
  var game = Game.new()
  game.press("\r")
  for _ in 0..400 { game.app.advance() }
  game.press(" wsad")
  expect game.screen.contains("It sank into the snow.")
  game.press("\r")
  expect game.screen.contains("[near]")
}

test "every screen can be drawn at any size" {
  var game = Game.new(each((0, 0), (1, 1), (2, 40), (200, 2), (40, 12), (250, 70)))
  game.press("\r ")
  game.wait(1)
  game.press("p")
  game.press("p")
  for _ in 0..400 { game.app.advance() }
  game.press("q")
  expect game.session.has_quit()
}
