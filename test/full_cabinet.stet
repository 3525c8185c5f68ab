// Times the built program with 500 medallions, beside a real named pipe that nobody writes to.
import file_details
import io
import system { FileTime }
import ./player { Player }

const picture: [u8] = embed "medallion.svg"

fn check_time(what: Str, start: MonotonicTime) {
  time = Clock.monotonic() - start
  if time > 2s { panic("{what} took {time}") }
}

fn main() {
  io.make_folders("medallions")
  for number in 501..=1000 {
    io.save("medallions/medallion-{number}.svg", picture, durable: false)
  }

  file_details.make_pipe("medallions/medallion-009.svg", 0o644)

  // The game should start in garden 3, since this one is the newest, though not the last.
  io.save("medallions/medallion-700.svg", picture.replace(">2</text>", ">3</text>"))
  in_2100 = FileTime.from_seconds(4_102_444_800)
  file_details.set_times("medallions/medallion-700.svg", in_2100, in_2100)

  started = Clock.monotonic()
  var player = Player.new()
  for text in ["Garden 3.", "[near]", "Best: 21 s", "c cabinet"] { player.wait_for(text) }
  check_time("the first screen", started)

  opened = Clock.monotonic()
  player.press("c")
  for text in ["Medallion 500 of 500", "medallion-1000.svg", "1 couldn't be read"] {
    player.wait_for(text)
  }

  check_time("the cabinet", opened)

  player.press("\x1b[A")
  player.wait_for("Medallion 490 of 500")
  player.wait_for("medallion-990.svg")
  player.quit()
}
