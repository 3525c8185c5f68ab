// The folder of saved medallions.
import io
import ./engraving
import ./medallion { Medallion }

// Saves under the first free number, and returns the file's path.
pub fn save(folder: Path, won: Medallion) -> Path {
  // **No medallion is replaced.** `save_new` fails if anything has its name.
  claim never uses files except [io.make_folders, io.list_names, io.save_new]
  claim if succeeds { io.save_new returned _ }

  picture = engraving.svg(won)
  io.make_folders(folder)
  taken = Set.of(io.list_names(folder))
  var number = 0
  loop {
    number += 1
    name = "medallion-{number.zero_pad(3)}.svg"
    if taken.has(name) { continue }

    // Another game may have taken the name since the folder was listed.
    path: Path = "{folder}/{name}"
    io.save_new(path, picture) catch io.Error { reason: :exists, .. } { continue }
    return path
  }
}
