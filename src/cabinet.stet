// The folder of saved medallions.
import file_details
import io
import system { FsError }
import unix { Access, FileInfo }
import ./engraving
import ./medallion { Medallion }
import ./reading
import ./shelf { Filed, Shelf }

pub fn name_of(number: Size) -> Text { "medallion-{number.zero_pad(3)}.svg" }

// Returns none for a name that no save would give.
fn number_in(name: Str) -> Size? {
  claim if result is some(number) { number >= 1 and name_of(number) == name }

  number = try Size.of(try name.trim_prefix("medallion-").trim_suffix(".svg").to_int())
  if number >= 1 and name_of(number) == name { number } else { none }
}

pub fn read_shelf(folder: Path) -> Shelf {
  // **It only reads.**
  claim never uses files except [files.read]

  // **Nothing in the folder can crash the game as it's read.**
  claim never panics

  names = io.list_names(folder) catch e {
    return Shelf.new(if e.reason is :missing { none } else { e.reason })
  }

  var shelf = Shelf.new()
  for number in names.filter_map(name => number_in(name)) {
    match read_filed(folder, number) {
      some(file) => shelf.put(file)
      none => shelf.count_unreadable(number)
    }
  }

  shelf
}

fn read_filed(folder: Path, number: Size) -> Filed? {
  path: Path = "{folder}/{name_of(number)}"
  {
    exhibit = reading.exhibit_in(try read_picture(path).into_text())
    Filed { number, exhibit: Frozen.of(exhibit), written: (try io.stat(path)).modified }
  } catch _ {
    none
  }
}

// A named pipe would keep the game waiting, and a huge file would fill its memory.
fn read_picture(path: Path) -> List<u8> {
  claim if succeeds { last io.File.read_all returned found and found == result }

  claim before file_details.open_regular_file(opened) { identical(opened, path) }

  file_details.open_regular_file(path).read_all(reading.max_bytes)
}

// Saves under the first free number, and returns it.
//
// A save can fail after its file is in place. So `tried_number` is the last that was tried for
// this medallion, which the caller keeps until the next try.
pub fn save(folder: Path, won: Medallion, edit tried_number: Size?) -> Size {
  // **No medallion is replaced.** `save_new` fails if anything has its name.
  claim never uses files except [files.read, io.make_folders, io.save_new, io.sync_parent]
  claim if succeeds {
    io.save_new returned _ or (has_contents returned true and io.sync_parent returned _)
  }

  // What it writes is this medallion's picture.
  claim before io.save_new(_, contents) {
    last engraving.svg(engraved) returned drawn
      and identical(engraved, won)
      and contents == drawn.bytes
  }

  // A file that's already there only counts if it has that same picture.
  claim before has_contents(_, wanted) {
    last engraving.svg(engraved) returned drawn and identical(engraved, won) and wanted == drawn
  }

  picture = engraving.svg(won)
  if tried_number is some(tried) {
    path: Path = "{folder}/{name_of(tried)}"
    if has_contents(path, picture) {
      io.sync_parent(path)
      return tried
    }
  }

  io.make_folders(folder)
  taken = Set.of(io.list_names(folder))
  var number = 0
  loop {
    number += 1
    if taken.has(name_of(number)) { continue }

    // Another game may have taken the name since the folder was listed.
    tried_number = number
    io.save_new("{folder}/{name_of(number)}", picture) catch io.Error { reason: :exists, .. } {
      continue
    }

    return number
  }
}

// A file that can't be read doesn't count, since a second copy is better than none.
fn has_contents(path: Path, picture: Str) -> Bool {
  claim if result {
    last read_picture(path) returned found
      and found.utf8() is some(file)
      and reading.unwrapped(file) == reading.unwrapped(picture)
  }

  contents = read_picture(path) catch _ { return false }
  contents.utf8() is some(file) and reading.unwrapped(file) == reading.unwrapped(picture)
}
