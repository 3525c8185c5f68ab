// Types into the built program, and checks what it draws.
//
// Keep this to starting, a key or two and quitting. Test whole screens with a ui.Session.
import io
import ./player { Player }

fn main() {
  var player = Player.new()
  player.wait_for("[near]")
  player.wait_for("q quit")

  // Only the built program is held to the limits, which have to let it look above a missing folder.
  if player.sees("can't be saved") { panic("it warned of a usable folder") }
  io.save("medallions", "mine")
  player.wait_for("isn't a folder")
  player.press("\r")
  player.wait_for("space puff")
  player.quit()

  // A fake disk can't show what the system says of a working folder that has been removed.
  io.make_folders("doomed")
  player = Player.new("doomed")
  player.wait_for("q quit")
  io.remove("doomed")
  player.wait_for("The working folder is gone")
  player.quit()
}
