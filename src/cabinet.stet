// The folder of saved medallions.
import io
import system { FsError }
import unix { Access, FileInfo }
import ./engraving
import ./medallion { Medallion }

pub fn name_of(number: Size) -> Text { "medallion-{number.zero_pad(3)}.svg" }

pub fn path_of(folder: Path, number: Size) -> Path { "{folder}/{name_of(number)}" }

// Saves under the first free number, and returns it.
//
// A save can fail after its file is in place. So `tried_number` is the last that was tried for
// this medallion, which the caller keeps until the next try.
pub fn save(folder: Path, won: Medallion, edit tried_number: Size?) -> Size {
  // **No medallion is replaced.** `save_new` fails if anything has its name.
  claim never uses files except [files.read, io.make_folders, io.save_new, io.sync_parent]
  claim if succeeds {
    io.save_new returned _ or (has_contents returned true and io.sync_parent returned _)
  }

  // What it writes is this medallion's picture.
  claim before io.save_new(_, contents) {
    last engraving.svg(engraved) returned drawn
      and identical(engraved, won)
      and contents == drawn.bytes
  }

  // A file that's already there only counts if it has that same picture.
  claim before has_contents(_, wanted) {
    last engraving.svg(engraved) returned drawn and identical(engraved, won) and wanted == drawn
  }

  picture = engraving.svg(won)
  if tried_number is some(tried) {
    path = path_of(folder, tried)
    if has_contents(path, picture) {
      io.sync_parent(path)
      return tried
    }
  }

  io.make_folders(folder)
  taken = Set.of(io.list_names(folder))
  var number = 0
  loop {
    number += 1
    if taken.has(name_of(number)) { continue }

    // Another game may have taken the name since the folder was listed.
    tried_number = number
    io.save_new(path_of(folder, number), picture) catch io.Error { reason: :exists, .. } {
      continue
    }

    return number
  }
}

// A file that can't be read doesn't count, since a second copy is better than none.
fn has_contents(path: Path, picture: Str) -> Bool {
  claim if result { last io.read(path) returned found and found == picture.bytes }

  contents = io.read(path) catch _ { return false }
  contents == picture.bytes
}

// Why a folder can't take a medallion.
pub type Snag = not_folder | parent_not_folder | cant_list | cant_add | cant_make | other(FsError)

// Returns none if the folder can take a medallion, as far as can be told without saving one.
pub fn find_snag(folder: Path) -> Snag? {
  // **It only looks.** It changes nothing, and opens no file.
  claim never uses files except [io.exists, io.stat, FileInfo.check_access]

  {
    if io.exists(folder) { return snag_in(folder) }
    above = nearest_above(folder)
    if not is_folder(above) { return :parent_not_folder }
    if may_add_to(above) { none } else { :cant_make }
  } catch e {
    :other(e.reason)
  }
}

fn snag_in(folder: Path) -> Snag? {
  if not is_folder(folder) { return :not_folder }
  if not is_allowed(folder, :read) { return :cant_list }
  if may_add_to(folder) { none } else { :cant_add }
}

// The nearest thing that exists above a missing folder.
fn nearest_above(folder: Path) -> Path {
  // A path such as a/. has no last name to go up from, but it's the same folder as a.
  var path = system.any_path(folder.encoded().trim_suffix("/."))
  while not io.exists(path) {
    // A save doesn't make a missing folder that .. follows.
    if path.name() is none { fail io.error(path, :missing) }
    path = path.parent() else "."
  }

  path
}

fn is_folder(path: Path) -> Bool { io.stat(path)?.kind == :folder }

fn may_add_to(folder: Path) -> Bool { is_allowed(folder, :write) and is_allowed(folder, :execute) }

fn is_allowed(folder: Path, access: Access) -> Bool {
  match FileInfo.check_access(folder, access) {
    // If the system can't be asked, only a real save will show.
    :done | :unsupported => true
    :failed(:denied) => false
    :failed(reason) => fail io.error(folder, reason)
  }
}
