// What the game knows of the folder: what it last read there, and what it has saved since.
import system { FileTime, FsError }
import ./exhibit { Exhibit }
import ./medallion { Label }

// The App is copied for every key and tick, so the copies share each exhibit.
pub data Filed { number: Size, exhibit: Frozen<Exhibit>, written: FileTime }

pub type Shelf {
  pub readonly files: List<Filed> = [],
  // The numbers of the files that have a medallion's name, but couldn't be read as one.
  pub readonly unreadable: List<Size> = [],
  // Why the folder couldn't be listed.
  pub readonly problem: FsError? = none,
}
  // **In order of number,** so no file is there twice.
  claim every later in 0..@files.size {
    every earlier in 0..later { @files[earlier].number < @files[later].number }
  }

pub fn Shelf.new(problem: FsError? = none) -> Shelf { Shelf { problem } }

// This takes the place of whatever had its number.
pub fn Shelf.put(edit self, take file: Filed) {
  claim any kept in @files { identical(kept, old file) }
  claim every had in old @files {
    had.number == (old file).number or any kept in @files { identical(kept, had) }
  }

  claim every kept in @files {
    identical(kept, old file) or any had in old @files { identical(kept, had) }
  }

  @unreadable.retain(number => number != file.number)
  at = @files.find_where(other => other.number >= file.number) else @files.size
  if at < @files.size and @files[at].number == file.number {
    @files[at] = file
  } else {
    @files.insert(at, file)
  }
}

// Takes off the file with this number, if it shows this exhibit.
pub fn Shelf.leave_out(edit self, number: Size, exhibit: Exhibit) {
  claim every kept in @files {
    not (kept.number == number and kept.exhibit.value == exhibit)
  }

  claim every had in old @files {
    had.number == number or any kept in @files { identical(kept, had) }
  }

  @files.retain(file => not (file.number == number and file.exhibit.value == exhibit))
}

pub fn Shelf.count_unreadable(edit self, number: Size) { @unreadable.push(number) }

// **The file last written,** and the higher number on a tie.
pub spec fn is_newest(file: Filed, files: [Filed]) -> Bool {
  every other in files {
    other.written < file.written or (other.written == file.written and other.number <= file.number)
  }
}

pub fn Shelf.newest(self) -> Label? {
  claim (result is none) == @files.is_empty()
  claim if result is some(label) {
    any file in @files { file.exhibit.label == label and is_newest(file, @files) }
  }

  @files.max_by(file => (file.written, file.number))?.exhibit.label
}
