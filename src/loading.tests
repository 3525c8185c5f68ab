import file_details
import sim
import sockets { FakeSignals }
import system { FakeDisk, FakeEnv, FakeLog, FakeStdin, FakeStdout, FileTime }
import unix { FakeTerminal, FileControl, FileInfo }
import ./bests
import ./medallion_file { name_of }
import ./player { play_main }
import ./samples { date, picture_of, put_clutter, put_four }

with Env = FakeEnv.new(),
  Fs, Disk, FileInfo, FileControl = FakeDisk.new(),
  Log = FakeLog.new(),
  Signals = FakeSignals.new(),
  Stdin = FakeStdin { input: [], stays_open: true },
  Stdout, Console = FakeStdout.new(),
  Terminal = FakeTerminal.new()

// The last name in each path that has been opened or read whole, in order.
fn names_opened() -> List<Text> {
  places = Disk.open.calls.map(call => call.args.at) + Fs.read.calls.map(call => call.args.at)
  places.map(place => match place {
    :path(path) | :in_parent(_, path) => "{path.display().cut_last('/').1 else path.display()}"
    :below(_, names) => "{names.utf8_lossy()}"
  })
}

fn numbers(shelf: Shelf) -> List<Size> { shelf.files.map(file => file.number) }

test "a missing folder is an empty one, and isn't made" {
  shelf = read_shelf(each("medallions", "a/b/c"))
  expect shelf.files.is_empty() and shelf.problem is none and Fs.changes_tried == 0
}

test "a folder that can't be listed has its reason" {
  io.save("file", "mine")
  io.make_folders("dark")
  file_details.chmod("dark", 0o300)
  expect read_shelf("file").problem == :not_folder and read_shelf("dark").problem == :denied
}

test "what isn't a medallion is counted and left out, and nothing is changed" {
  put_four()
  put_clutter()
  changes = Fs.changes_tried
  shelf = read_shelf("medallions")
  expect numbers(shelf) == [1, 2, 4, 5] and shelf.unreadable == [6, 7, 8, 9]
  expect shelf.files.map(file => file.exhibit.label) == bests.the_four()
  expect Fs.changes_tried == changes and Fs.open_count() == 0
}

test "so is a file that's shut, huge or not text, and a link that leads nowhere" {
  put_four()
  file_details.chmod("medallions/medallion-002.svg", 0o200)
  padding = " ".repeat(reading.max_bytes)
  io.save("medallions/medallion-003.svg", reading.old_picture.replace("<svg ", "<svg {padding}"))
  io.save("medallions/medallion-006.svg", [0xff, 0xfe])
  file_details.make_symlink("gone.svg", "medallions/medallion-007.svg")
  file_details.make_symlink("medallion-008.svg", "medallions/medallion-008.svg")
  shelf = read_shelf("medallions")
  expect numbers(shelf) == [1, 4, 5] and shelf.unreadable == [2, 3, 6, 7, 8]
}

test "medallions go by number, and not by how their names sort, and each copy counts" {
  for number in [1000, 999, 101] {
    Fs.write_file("prizes/{name_of(number)}", reading.old_picture)
  }

  expect numbers(read_shelf("prizes")) == [101, 999, 1000]
}

test "whichever call to the disk fails, each medallion is read or accounted for" {
  put_four()
  Fs.failing_calls = [each(0..30)]
  shelf = read_shelf("medallions")
  expect shelf.problem is not none or (numbers(shelf) + shelf.unreadable).sorted() == [1, 2, 4, 5]
}

// Any two are often the same, or just a nanosecond apart.
type Instant { era: Era, nanos: Nanos }
type Nanos = Int where 0 <= it <= 1

table Era     | seconds: Int {
  earliest    | Int.min_value()
  before_1970 | -1
  lately      | 1_700_000_000
  just_after  | 1_700_000_001
  latest      | Int.max_value()
}

test "the newest is the file last written, and the higher number on a tie" (times: [Instant; 4]) {
  set_time_limit(120s)
  put_four()
  var newest = 0
  for index, number in [1, 2, 4, 5] {
    (time, to_beat) = (times[index], times[newest])
    if (Int(time.era), time.nanos) >= (Int(to_beat.era), to_beat.nanos) { newest = index }
    written = FileTime.from_seconds(time.era.seconds, time.nanos)
    file_details.set_times("medallions/{name_of(number)}", written, FileTime.from_seconds(0))
  }

  expect read_shelf("medallions").newest() == bests.the_four()[newest]
}

test "what can't be read is never the newest" {
  put_four()
  put_clutter()
  file_details.chmod("medallions/medallion-005.svg", 0o200)
  expect read_shelf("medallions").newest() == bests.the_four()[2]
  for number in [1, 2, 4] { io.remove("medallions/{name_of(number)}") }
  expect read_shelf("medallions").newest() is none
}

test "a link is as new as the file that it leads to" {
  put_four()
  io.rename("medallions/medallion-001.svg", "medallions/old.svg")
  file_details.make_symlink("old.svg", "medallions/medallion-006.svg")
  expect read_shelf("medallions").newest() == bests.the_four()[3]
  date("medallions/old.svg", 100h)
  expect read_shelf("medallions").newest() == bests.the_four()[0]
}

test "a medallion that's been shared with Windows has its start, its best and its picture" {
  set_time_limit(120s)
  sim.set_max_delay(0ms)  // The player doesn't wait for a slow disk.
  saved = picture_of(bests.the_four()[0])
  (mark, declaration) = ("\u{feff}", "<?xml version=\"1.0\"?>\n")
  changed = each(
    saved.replace("\n", "\r\n"),
    "{mark}{saved}",
    "{declaration}{saved}",
    "{saved}\n",
    "{saved.trim_end()}",
    "{mark}{declaration}{saved}\n".replace("\n", "\r\n"),
  )

  Fs.write_file("medallions/medallion-001.svg", changed)
  expect play_main((edit player) => {
    player.expect_to_see(["Garden 2. ", "Best: 29 s, 60% frost"])
    player.press("c")
    expect player.text.contains("Medallion 1 of 1") and not player.text.contains("couldn't")
  }) == 0

  expect io.read_text("medallions/medallion-001.svg") == changed
  expect read_shelf("medallions").files[0].exhibit.value == reading.exhibit_in(saved)
}

test "cut off just before its last >, that medallion couldn't be read" {
  set_time_limit(120s)
  whole = picture_of(bests.the_four()[0]).replace("\n", "\r\n")
  Fs.write_file("medallions/medallion-001.svg", whole.trim_suffix(">\r\n"))
  expect play_main((edit player) => {
    player.press("c", then_wait: 300ms)
    player.expect_to_see(["No medallions yet", "1 couldn't be read"])
  }) == 0
}

test "newer medallions under other names are neither opened nor counted" {
  set_time_limit(120s)
  sim.set_max_delay(0ms)  // The player doesn't wait for a slow disk.
  [bronze, _, _, gold] = bests.the_four() else panic("there are four")
  Fs.write_file("medallions/medallion-001.svg", picture_of(bronze))
  date("medallions/medallion-001.svg")
  for name in ["old.svg", "medallion-7.svg", "medallion-000.svg"] {
    Fs.write_file("medallions/{name}", picture_of(gold))
    date("medallions/{name}", 24h)
  }

  expect play_main((edit player) => {
    player.expect_to_see(["Garden 2. Which post?"])
    player.press("c")
    player.expect_to_see(["Medallion 1 of 1", "medallion-001.svg"])
    expect not player.text.contains("couldn't be read")
  }) == 0

  // That's once at the start, and once for the cabinet.
  expect names_opened() == ["medallion-001.svg", "medallion-001.svg"]
}

test "a medallion of 1,000,000 bytes is read, and one with a space more isn't" {
  set_time_limit(120s)
  sim.set_max_delay(0ms)  // The player doesn't wait for a slow disk.
  size = each(1_000_000, 1_000_001)
  padding = " ".repeat(size - reading.old_picture.size)
  Fs.write_file("medallions/medallion-001.svg", "{reading.old_picture}{padding}")
  expect io.stat("medallions/medallion-001.svg")?.size == size
  expect play_main((edit player) => {
    player.press("c")
    if size == 1_000_000 {
      expect player.text.contains("Medallion 1 of 1") and not player.text.contains("couldn't")
    } else {
      player.expect_to_see(["No medallions yet", "1 couldn't be read"])
    }
  }) == 0
}

test "a link that leads out of the folder couldn't be read, and holds no best" {
  set_time_limit(120s)
  Fs.write_file("outside.svg", picture_of(bests.the_four()[0]))
  io.make_folders("medallions")
  file_details.make_symlink("../outside.svg", "medallions/medallion-001.svg")
  Env.arguments = ["--garden", "2"]
  expect play_main((edit player) => {
    player.expect_to_see(["Garden 2. ", "[near]", "Not won yet"])
    player.press("c")
    player.expect_to_see(["No medallions yet", "1 couldn't be read"])
  }) == 0
}
