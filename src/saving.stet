// Saves the medallions that the player wins, each in a new file in the folder.
import io
import system { FileTime }
import ./app { App }
import ./engraving
import ./medallion { Medallion }
import ./medallion_file { name_of, path_of, read_picture }
import ./reading

// Saves those that are waiting, oldest first, and stops at a failure.
pub fn save_medallions(edit app: App, folder: Path) {
  // **No medallion is lost.** One leaves the queue only when it has just been saved.
  claim before App.mark_saved(game, _, _, _) {
    last save(won: saved) returned _ and identical(saved, game.unsaved[0])
  }

  claim before save(_, won, _) {
    any waiting in old app.unsaved { identical(waiting, won) }
  }

  // If any is left, there's a problem to report.
  claim app.unsaved.is_empty() or app.save_problem is not none

  while app.unsaved.first() is some(won) {
    number = save(folder, won, edit app.tried_number) catch e {
      app.save_problem = "{e}"
      return
    }

    app.mark_saved(number, path_of(folder, number).display(), FileTime.of(Clock.now()))
  }
}

// Saves under the first free number, and returns it.
//
// A save can fail after its file is in place. So `tried_number` is the last that was tried for
// this medallion, which the caller keeps until the next try.
pub fn save(folder: Path, won: Medallion, edit tried_number: Size?) -> Size {
  // **No medallion is replaced.** `save_new` fails if anything has its name.
  claim never uses files except [files.read, io.make_folders, io.save_new, io.sync_parent]
  claim if succeeds {
    io.save_new returned _ or (has_same_picture returned true and io.sync_parent returned _)
  }

  // What it writes is this medallion's picture.
  claim before io.save_new(_, contents) {
    last engraving.svg(engraved) returned drawn
      and identical(engraved, won)
      and contents == drawn.bytes
  }

  // A file that's already there only counts if it has that same picture.
  claim before has_same_picture(_, wanted) {
    last engraving.svg(engraved) returned drawn and identical(engraved, won) and wanted == drawn
  }

  picture = engraving.svg(won)
  if tried_number is some(tried) {
    path = path_of(folder, tried)
    if has_same_picture(path, picture) {
      io.sync_parent(path)
      return tried
    }
  }

  io.make_folders(folder)
  taken = Set.of(io.list_names(folder))
  var number = 0
  loop {
    number += 1
    if taken.has(name_of(number)) { continue }

    // Another game may have taken the name since the folder was listed.
    tried_number = number
    io.save_new(path_of(folder, number), picture) catch io.Error { reason: :exists, .. } {
      continue
    }

    return number
  }
}

// Line endings and other wrapping make no difference. A file that can't be read doesn't count,
// since a second copy is better than none.
fn has_same_picture(path: Path, picture: Str) -> Bool {
  claim if result {
    last read_picture(path) returned found
      and found.utf8() is some(file)
      and reading.unwrapped(file) == reading.unwrapped(picture)
  }

  contents = read_picture(path) catch _ { return false }
  contents.utf8() is some(file) and reading.unwrapped(file) == reading.unwrapped(picture)
}
