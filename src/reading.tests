import ./flight { Flight }
import ./medallion
import ./pilot
import ./referee
import ./tint

// This was saved before the game could read its medallions, and has to stay readable.
pub const old_picture: Str = embed "../test/medallion.svg"

test "a medallion that an earlier game saved can be read" {
  exhibit = exhibit_in(old_picture)
  expect exhibit.label
    == Label { metal: :bronze, garden: 2, post: :near, crystals: 4, frost: 64, seconds: 21 }
  expect exhibit.tiles.size == old_picture.count("<polygon")
  expect exhibit.ferns.cracks.size == old_picture.count("#ffc062")
}

fn is_at(place: Place, flight: Flight, site: lattice.Site) -> Bool {
  (place.to_f64().scale(8.0) - referee.place(flight, site)).length() < 0.04
}

fn center(tile: Tile) -> Place {
  var sum = Place.zero()
  for corner in tile.corners { sum += corner }
  sum.scale(1.0 / 6.0)
}

// The picture is read back with its label, and with each tile, vein and crack, in the shell's
// order.
fn expect_round_trip(flight: Flight) {
  won = pilot.medallion_of(flight)
  Exhibit { label, tiles, ferns } = exhibit_in(engraving.svg(won))
  expect label == won.label()

  var frozen = 0, stems = 0, branches = 0, cracks = 0
  for site in lattice.shell_sites {
    :ice(ice) = flight.bubble.shell.cells[site] else continue
    expect is_at(center(tiles[frozen]), flight, site)
    expect tint.to_terminal(tint.hex(tiles[frozen].color))
      == tint.to_terminal(medallion.enamel(:ice(ice)))
    frozen += 1
    if ice.is_cracked {
      expect is_at(ferns.cracks[cracks], flight, site)
      cracks += 1
    }

    if ice.sprig.form is :heart | :glaze { continue }
    vein = if ice.sprig.form is :stem { ferns.stems[stems] } else { ferns.branches[branches] }
    expect is_at(vein.from, flight, ice.sprig.parent_of(site)) and is_at(vein.to, flight, site)
    if ice.sprig.form is :stem { stems += 1 } else { branches += 1 }
  }

  expect (tiles.size, ferns.stems.size, ferns.branches.size, ferns.cracks.size)
    == (frozen, stems, branches, cracks)
}

test "a cracked medallion is read back as it was won" {
  set_time_limit(120s)
  expect_round_trip(pilot.land_cracked())
}

test "a medallion of any garden, post and metal is read back as it was won" (
  number: garden.Number,
  chosen: Goal,
  post: Goal,
) {
  set_time_limit(120s)
  for weather in 1..=8 {
    var flight = Flight.new(garden.Garden.new(number), chosen, weather)
    pilot.fly(edit flight, post)
    if flight.outcome is :landed(_) { return expect_round_trip(flight) }
  }
}

// The old picture, with only its first tile and its first stroke.
fn short_picture() -> Text {
  var picture = "", last = ""
  for line in old_picture.lines() {
    tag = line.first_bytes(4)
    if not (tag == last and tag is "<pol" | "<pat") { picture.add("{line}\n") }
    last = tag
  }

  picture
}

test "a picture that's cut short anywhere before the end of its last tag is refused" {
  set_time_limit(120s)
  picture = short_picture().trim_end().replace("\n", each("\n", "\r\n"))
  expect exhibit_in(picture).tiles.size == 1
  for size in 0..picture.size {
    expect exhibit_in(picture.first_bytes(size)) fails NotAMedallion {}
  }
}

table LineEnd     | text: Str {
  lf              | "\n"
  cr_lf           | "\r\n"
  cr              | "\r"
  converted_twice | "\r\r\n"
}

table Declaration | text: Str {
  absent          | ""
  short           | "<?xml version=\"1.0\"?>\n"
  full            | "<?xml version='1.0' encoding='UTF-8' standalone='no' ?>\n"
  unbroken        | "<?xml version=\"1.0\"?>"
}

table Space | text: Str {
  blank     | " "
  tab       | "\t"
  line      | "\n"
}

type LineEnds = List<LineEnd> where 1 <= it.size <= 3

// What other programs do to a file without changing its picture. Its lines take turns at the ends.
pub data Wrapping { has_mark: Bool, declaration: Declaration, ends: LineEnds, after: List<Space> }

pub fn Wrapping.around(self, picture: Str) -> Text {
  spaces = @after.map(space => space.text).join("")
  lines = "{@declaration.text}{picture.trim_end()}{spaces}".split('\n').map(line => "{line}")
  var file = if @has_mark { "\u{feff}" } else { "" }
  for index, line in lines {
    if index > 0 { file.add(@ends[index % @ends.size].text) }
    file.add(line)
  }

  file
}

test "however it's wrapped, a file is the same medallion exactly when it has its last >" (
  wrapping: Wrapping,
  kept: u16,
) {
  set_time_limit(120s)
  picture = short_picture()
  file = wrapping.around(picture)
  whole = file.trim_end().size
  for size in whole..=file.size {
    expect exhibit_in(file.first_bytes(size)) == exhibit_in(picture)
  }

  for size in List.filled_by(20, lost => whole - 1 - lost) + [Int(kept) % whole] {
    expect exhibit_in(file.first_bytes(size)) fails NotAMedallion {}
  }
}

test "a picture with a part that no medallion has is refused" {
  (real, damaged) = each(
    ("<svg ", "<html "),
    ("A frozen bubble", "A cat"),
    ("64% frost", "101% frost"),
    ("21 s<", "-21 s<"),
    ("21 s<", "99999999999999999999999 s<"),
    ("4 crystals", "4 carrots"),
    ("#cd8548", "#cd8549"),
    (">2</text>", ">0</text>"),
    (">N</text>", ">M</text>"),
    ("-317.6,213.1 ", "317.6,213.1 "),
    ("-317.6,", "-{"9".repeat(400)},"),
    ("-317.6,", "NaN,"),
    ("L-271.7,", "L271.7,"),
    ("#00b4d5", "#00b4d5ffffffffff"),
    ("<polygon", "<script"),
    ("</svg>\n", "</svg>\nmore"),
  )

  picture = short_picture()
  expect picture.contains(real)
  expect exhibit_in(picture.replace(real, damaged)) fails NotAMedallion {}
}

test "a picture with more tiles than a shell has cells is refused" {
  picture = short_picture()
  tile = picture.lines().first_where(line => line.starts_with("<polygon")) else panic("it has one")
  expect exhibit_in(picture.replace("{tile}\n", "{tile}\n".repeat(2000))) fails NotAMedallion {}
}

test "no byte that's changed makes the reader panic" (at: u16, byte: u8) {
  var bytes = short_picture().into_bytes()
  bytes[Int(at) % bytes.size] = byte
  _ = exhibit_in(bytes.utf8() else return) catch _ { return }
}
