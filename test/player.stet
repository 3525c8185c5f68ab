// Plays the built program, PROGRAM, on a terminal of its own that's 80 by 24.
import exec
import settings
import tasks
import extra/tui

// `screen` is a terminal emulator, which the program's output is played on.
pub type Player { child: exec.Child, screen: tui.Pane }

pub fn Player.new(folder: Path = ".") -> Player {
  program = settings.program("PROGRAM") else panic("PROGRAM isn't set")
  options = exec.Start {
    input: :terminal,
    output: :terminal,
    folder,
    rows: 24,
    columns: 80,
    input_permit: exec.any_input(),
  }

  :started(child) = exec.start(program, options) else panic("it didn't start")
  Player { child, screen: tui.Pane.new(80, 24, 0) }
}

pub fn Player.sees(self, text: Str) -> Bool { @screen.frame(0).text().contains(text) }

pub fn Player.wait_for(edit self, text: Str) {
  terminal = Exec.stream(@child, :input) else panic("it has no terminal")
  while not @sees(text) {
    output = tasks.limit_waits(10s, () => terminal.next()) catch _ { none }
    _ = @screen.push(output else panic("it didn't show {text}, but {@screen.frame(0).text()}"))
  }
}

pub fn Player.press(self, keys: Str) {
  terminal = Exec.stream(@child, :input) else panic("it has no terminal")
  terminal.add(keys.bytes)
}

pub fn Player.quit(self) {
  @press("q")

  // Read to the end, since it can't end while the terminal's buffer is full.
  terminal = Exec.stream(@child, :input) else panic("it has no terminal")
  while tasks.limit_waits(10s, () => terminal.next()) is not none {}
  if not exec.wait_for_end(@child) is :exited(0) { panic("it didn't end cleanly") }
}
