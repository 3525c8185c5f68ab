// The folder of saved medallions.
import io
import ./engraving
import ./medallion { Medallion }

// Saves under the first free number, and returns the file's path.
//
// A save can fail after its file is in place. So `tried_name` is the last name that was tried for
// this medallion, which the caller keeps until the next try.
pub fn save(folder: Path, won: Medallion, edit tried_name: Text?) -> Path {
  // **No medallion is replaced.** `save_new` fails if anything has its name.
  claim never uses files except [files.read, io.make_folders, io.save_new, io.sync_parent]
  claim if succeeds {
    io.save_new returned _ or (has_contents returned true and io.sync_parent returned _)
  }

  // What it writes is this medallion's picture.
  claim before io.save_new(_, contents) {
    last engraving.svg(engraved) returned drawn
      and identical(engraved, won)
      and contents == drawn.bytes
  }

  // A file that's already there only counts if it has that same picture.
  claim before has_contents(_, wanted) {
    last engraving.svg(engraved) returned drawn and identical(engraved, won) and wanted == drawn
  }

  picture = engraving.svg(won)
  if tried_name is some(name) {
    path: Path = "{folder}/{name}"
    if has_contents(path, picture) {
      io.sync_parent(path)
      return path
    }
  }

  io.make_folders(folder)
  taken = Set.of(io.list_names(folder))
  var number = 0
  loop {
    number += 1
    name = "medallion-{number.zero_pad(3)}.svg"
    if taken.has(name) { continue }

    // Another game may have taken the name since the folder was listed.
    path: Path = "{folder}/{name}"
    tried_name = name
    io.save_new(path, picture) catch io.Error { reason: :exists, .. } { continue }
    return path
  }
}

// A file that can't be read doesn't count, since a second copy is better than none.
fn has_contents(path: Path, picture: Str) -> Bool {
  claim if result { last io.read(path) returned found and found == picture.bytes }

  contents = io.read(path) catch _ { return false }
  contents == picture.bytes
}
