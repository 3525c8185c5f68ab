// Reads the folder's medallions onto a shelf.
import io
import ./medallion_file { number_in, path_of, read_picture }
import ./reading
import ./shelf { Filed, Shelf }

pub fn read_shelf(folder: Path) -> Shelf {
  // **It only reads.**
  claim never uses files except [files.read]

  // **Nothing in the folder can crash the game as it's read.**
  claim never panics

  names = io.list_names(folder) catch e {
    return Shelf.new(if e.reason is :missing { none } else { e.reason })
  }

  var shelf = Shelf.new()
  for number in names.filter_map(name => number_in(name)) {
    match read_filed(folder, number) {
      some(file) => shelf.put(file)
      none => shelf.count_unreadable(number)
    }
  }

  shelf
}

fn read_filed(folder: Path, number: Size) -> Filed? {
  path = path_of(folder, number)
  {
    exhibit = reading.exhibit_in(try read_picture(path).into_text())
    Filed { number, exhibit: Frozen.of(exhibit), written: (try io.stat(path)).modified }
  } catch _ {
    none
  }
}
