// The warning that the folder can't take a medallion: when it's there, and what it says.
import file_details
import io
import sockets { FakeSignals }
import system { FakeDisk, FakeEnv, FakeLog, FakeStdin, FakeStdout }
import unix { FakeTerminal, FileControl, FileInfo }
import ./engraving
import ./pilot
import ./player { play_main, saved_names, type_a_landing, warning }
import ./saving

with Env = FakeEnv.new(),
  Fs, Disk, FileInfo, FileControl = FakeDisk.new(),
  Log = FakeLog.new(),
  Signals = FakeSignals.new(),
  Stdin = FakeStdin { input: [], stays_open: true },
  Stdout, Console = FakeStdout.new(),
  Terminal = FakeTerminal.new()

data Rights { may_list: Bool, may_write: Bool, may_enter: Bool }

fn Rights.mode(self) -> Int {
  (if @may_list { 0o400 } else { 0 })
    + (if @may_write { 0o200 } else { 0 })
    + (if @may_enter { 0o100 } else { 0 })
}

type Thing = folder(Rights) | link_to_folder(Rights) | file | broken_link

fn Thing.put_at(self, path: Path) {
  match self {
    :folder(rights) => {
      io.make_folders(path)
      file_details.chmod(path, rights.mode())
    }
    :link_to_folder(rights) => {
      Thing.folder(rights).put_at("/elsewhere")
      file_details.make_symlink("/elsewhere", path)
    }
    :file => {
      io.save(path, "mine")
      file_details.chmod(path, 0o777)
    }
    :broken_link => file_details.make_symlink("/nowhere", path)
  }
}

fn can_save_in(folder: Path) -> Bool {
  _ = saving.save_afresh(folder, pilot.win()) catch _ { return false }
  true
}

// Compares the first screen with the rule in NOTES.md, and with what a save then does. `nearest` is
// what has the folder's name, or if that's missing, the nearest thing above it.
fn expect_fair_warning(folder: Str, nearest: Thing, is_missing: Bool) {
  can_take = nearest is :folder(rights) | :link_to_folder(rights)
    and rights.may_write
    and rights.may_enter
    and (rights.may_list or is_missing)

  Env.arguments = ["--medallions", "{folder}"]
  changes = Fs.changes_tried
  expect play_main((edit player) => {
    player.expect_to_see(["[near]"])
    expect player.text.contains(warning) == not can_take
  }) == 0

  expect Fs.changes_tried == changes
  expect can_save_in(system.any_path(folder)) == can_take
}

table Start   | text: Str {
  here        | ""
  dot         | "./"
  root        | "/here/"
  up_and_back | "../here/"
}

table Below | text: Str {
  itself    | ""
  child     | "/b"
  far_below | "/b/c/d"
}

table Ending | text: Str {
  bare       | ""
  slash      | "/"
  dot        | "/."
}

// What can befall the working folder, /here, while the game runs.
type Upheaval = untouched | removed | remade | moved | moved_and_removed | removed_with_parent

fn Upheaval.befall(self) {
  match self {
    :untouched => {}
    :removed => io.remove_tree("/here")
    :remade => {
      io.remove_tree("/here")
      io.make_folders("/here")
    }
    :moved => io.rename("/here", "/there")
    :moved_and_removed | :removed_with_parent => {
      io.make_folders("/above")
      io.rename("/here", "/above/here")
      io.remove_tree(if self is :removed_with_parent { "/above" } else { "/above/here" })
    }
  }
}

table Place | text: Str {
  inside    | "a"
  working   | "."
  above     | ".."
  beside    | "../a"
  by_name   | "../here"
  in_full   | "/here/a"
  far_away  | "/prizes"
}

test "a plain file in the folder's place is warned of on the first screen, and left alone" {
  Fs.write_file("medallions", "mine")
  expect play_main((edit player) => {
    player.expect_to_see(["[near]", warning, "medallions", "isn't a folder"])
  }) == 0

  expect io.read_text("medallions") == "mine"
}

test "the warning gives the reason and the folder, just under the choice of post" {
  Thing.file.put_at("a")
  Thing.folder(Rights { may_list: true, may_write: false, may_enter: true }).put_at("shut")
  Thing.folder(Rights { may_list: false, may_write: true, may_enter: true }).put_at("dark")
  (folder, reason) = each(
    ("a", "This isn't a folder:"),
    ("a/b/c", "Its parent isn't a folder:"),
    ("dark", "You may not list this:"),
    ("shut", "You may not add files to:"),
    ("shut/b/c", "You may not create this:"),
  )

  Env.arguments = ["--medallions", folder]
  expect play_main((edit player) => {
    rows = player.text.lines()
    choice = rows.find_where(row => row.contains("[near]")) else panic("there's a choice")
    for index, wanted in [warning, reason, folder] {
      expect rows[choice + 1 + index].trim_end().ends_with(" {wanted}")
    }
  }) == 0
}

test "a folder's long name pushes the instructions out of sight, and not the reason" {
  Thing.file.put_at("a")
  Env.arguments = ["--medallions", "a{"/deeper".repeat(500)}"]
  expect play_main((edit player) => {
    player.expect_to_see(["[near]", warning, "isn't a folder", "a/deeper/"])
    expect not player.text.contains("Circle the bubble")
  }) == 0
}

test "a player who never lands gets no warning of a missing folder, and no folder" {
  set_time_limit(120s)
  Env.arguments = ["--medallions", "a/b/c"]
  expect play_main((edit player) => {
    player.wait(1.5s)
    player.press("\r", then_wait: 18.5s)
    player.expect_to_see(["It sank"])
  }) == 0

  expect not Stdout.out.contains("be saved") and io.list_names(".").is_empty()
}

test "whatever is on the disk, the warning is there exactly when a medallion couldn't be saved" (
  nearest: Thing,
  start: Start,
  below: Below,
  ending: Ending,
) {
  set_time_limit(120s)
  nearest.put_at("a")
  expect_fair_warning("{start.text}a{below.text}{ending.text}", nearest, below is not :itself)
}

test "a missing folder whose path ends in a dot can be made like any other" {
  anyone = Thing.folder(Rights { may_list: true, may_write: true, may_enter: true })
  expect_fair_warning("a/b/.", anyone, true)
}

test "a missing folder with a bare name goes by the working folder" (rights: Rights, below: Below) {
  set_time_limit(120s)
  Thing.folder(rights).put_at(".")
  expect_fair_warning("a{below.text}", :folder(rights), true)
}

test "a missing folder that .. follows is warned of, since a save can't make it" {
  Env.arguments = ["--medallions", "a/../b"]
  expect play_main((edit player) => player.expect_to_see(["[near]", "no such"])) == 0
  expect not can_save_in(system.any_path("a/../b"))
}

test "a read-only disk is warned of, but not a system that can't be asked" {
  is_read_only = each(true, false)
  FileInfo.check_access.answer_next(if is_read_only { :failed(:read_only) } else { :unsupported })
  expect play_main((edit player) => {
    player.expect_to_see(["[near]"])
    for phrase in [warning, "only"] { expect player.text.contains(phrase) == is_read_only }
  }) == 0
}

test "whatever befalls the working folder, the warning is there exactly when a save would fail" (
  upheaval: Upheaval,
  place: Place,
  below: Below,
  is_made: Bool,
) {
  set_time_limit(120s)
  name = "{place.text}{below.text}"
  if is_made { io.make_folders(system.any_path(name)) }
  Env.arguments = ["--medallions", name]
  expect play_main((edit player) => {
    upheaval.befall()
    player.wait(2s)
    expect player.text.contains(warning) == not can_save_in(system.any_path(name))
  }) == 0
}

test "the warning comes within two seconds of the working folder's removal" {
  set_time_limit(120s)
  Env.arguments = ["--garden", "2"]
  expect play_main((edit player) => {
    expect not player.text.contains(warning)
    io.remove("/here")
    player.wait(2s)
    player.expect_to_see([warning, "The working folder is gone:"])
  }) == 0
}

test "a folder that's given by its full path takes a medallion without the working folder" {
  set_time_limit(120s)
  io.make_folders("/prizes")
  (won, landing) = type_a_landing(["--medallions", "/prizes"])
  expect play_main((edit player) => {
    io.remove("/here")
    player.watch_landing(landing)
    player.press("\r")
    player.wait(2s)
    expect player.text.contains("Which post?") and not player.text.contains(warning)
  }) == 0

  expect io.read_text("/prizes/medallion-001.svg") == engraving.svg(won)
}

test "the warning goes and comes back within two seconds of a change, and nothing is made" {
  set_time_limit(120s)
  Fs.write_file("medallions", "mine")
  expect play_main((edit player) => {
    player.expect_to_see([warning])
    io.remove("medallions")
    player.wait(2s)
    expect not player.text.contains(warning) and io.list_names(".").is_empty()
    io.save("medallions", "mine")
    player.wait(2s)
    player.expect_to_see([warning])
  }) == 0
}

test "the warning stops nothing, and the next choosing screen goes by the folder as it is then" {
  set_time_limit(120s)
  Fs.write_file("medallions/medallion-001.svg", "earlier")
  file_details.chmod("medallions", 0o555)
  (won, landing) = type_a_landing()
  expect play_main((edit player) => {
    player.expect_to_see([warning])
    player.wait_until(landing + 1s)
    player.expect_to_see(["Not saved yet"])
    file_details.chmod("medallions", 0o755)
    player.wait(2s)
    expect not player.latest_output.contains("be saved")
    expect saved_names().map(name => io.read_text("medallions/{name}"))
      == ["earlier", engraving.svg(won)]

    // Not even the first frame has the old warning.
    player.press("\r")
    player.expect_to_see(["Which post?"])
    expect not player.latest_output.contains("be saved")

    // The folder is shut again during the next flight, and the player starts over.
    player.press("\r")
    file_details.chmod("medallions", 0o555)
    player.press("p")
    player.press_at(landing + 3.6s, "r")
    player.wait(10ms)
    player.expect_to_see([warning])
  }) == 0
}
