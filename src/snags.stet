// Finds out, before a flight, whether the folder could take its medallion.
import io
import system { FsError }
import unix { Access, FileInfo }

// Why a folder can't take a medallion.
pub type Snag =
  | not_folder
  | parent_not_folder
  | removed
  | cant_list
  | cant_add
  | cant_make
  | other(FsError)

// Returns none if the folder can take a medallion, as far as can be told without saving one.
pub fn find_snag(folder: Path) -> Snag? {
  // **It only looks.** It changes nothing, and opens no file.
  claim never uses files except [io.exists, io.stat, io.real_path, FileInfo.check_access]

  {
    if io.exists(folder) { return snag_in(folder) }
    above = nearest_above(folder)
    if not is_folder(above) { return :parent_not_folder }
    if is_removed(above) { return :removed }
    if may_add_to(above) { none } else { :cant_make }
  } catch e {
    :other(e.reason)
  }
}

fn snag_in(folder: Path) -> Snag? {
  if not is_folder(folder) { return :not_folder }
  if is_removed(folder) { return :removed }
  if not is_allowed(folder, :read) { return :cant_list }
  if may_add_to(folder) { none } else { :cant_add }
}

// The nearest thing that exists above a missing folder.
fn nearest_above(folder: Path) -> Path {
  // A path such as a/. has no last name to go up from, but it's the same folder as a.
  var path = system.any_path(folder.encoded().trim_suffix("/."))
  while not io.exists(path) {
    // A save doesn't make a missing folder that .. follows.
    if path.name() is none { fail io.error(path, :missing) }
    path = path.parent() else "."
  }

  path
}

fn is_folder(path: Path) -> Bool { io.stat(path)?.kind == :folder }

// A working folder that has been removed still exists as ".", and keeps its rights, but it has no
// path and takes no files.
fn is_removed(folder: Path) -> Bool {
  _ = io.real_path(folder) catch e { return e.reason is :missing }
  false
}

fn may_add_to(folder: Path) -> Bool { is_allowed(folder, :write) and is_allowed(folder, :execute) }

fn is_allowed(folder: Path, access: Access) -> Bool {
  match FileInfo.check_access(folder, access) {
    // If the system can't be asked, only a real save will show.
    :done | :unsupported => true
    :failed(:denied) => false
    :failed(reason) => fail io.error(folder, reason)
  }
}
