// Medallions' files, for the tests to fill a folder with.
import file_details
import io
import system { FileTime }
import ./bests
import ./medallion { Label }
import ./medallion_file { name_of }
import ./reading

// A real medallion's picture, with other words and another rim.
pub fn picture_of(label: Label) -> Text {
  inscription = "GARDEN {label.garden} · {label.post.name.upper_ascii()} POST"
  reading.old_picture.lines()
    .map(line => if line.starts_with(`<text y="-432"`) {
      inscription.char_list().map(letter => "<text y=\"-432\">{letter}</text>").join("") + "\n"
    } else {
      "{line}\n"
    })
    .join("")
    .replace("4 crystals, 64% frost, 21 s", label.caption())
    .replace("#cd8548", "#{label.metal.color.hex(6)}")
}

// Dates a file this long after a day that's years before any test begins.
pub fn date(path: Path, later: Duration = 0s) {
  written = FileTime.of(Moment.from_seconds(1_700_000_000) + later)
  file_details.set_times(path, written, written)
}

// Saves these as 001, 002, 004 and 005, written a day apart in that order.
pub fn put_four(labels: List<Label> = bests.the_four(), folder: Path = "medallions") {
  io.make_folders(folder)
  for index, number in [1, 2, 4, 5] {
    io.save("{folder}/{name_of(number)}", picture_of(labels[index]))
    date("{folder}/{name_of(number)}", 24h * index)
  }
}

// Adds four things that have a medallion's name but aren't one, and a medallion with another name.
pub fn put_clutter() {
  first = io.read("medallions/medallion-001.svg")
  io.save("medallions/medallion-006.svg", "")
  io.save("medallions/medallion-007.svg", first[..first.size / 2])
  io.make_folders("medallions/medallion-008.svg")
  file_details.make_pipe("medallions/medallion-009.svg", 0o644)
  io.save("medallions/old.svg", first)
}
