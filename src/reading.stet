// Reads a medallion back from the SVG picture that engraving made of it.
import scan { Scanner }
import vectors { vec2 }
import ./engraving { face_radius }
import ./exhibit { Exhibit, Ferns, Place, Tile, Vein }
import ./garden { Goal }
import ./lattice
import ./medallion { Label, Medallion, Metal, Percent }

// A cell takes under 600 bytes, with its tile, its vein and its crack, so no medallion is larger.
pub const max_bytes = 1_000_000

// No shape spans more than two cells. Refusing larger ones bounds the work of drawing a file.
const longest_span: F32 = 0.15

// It's cut short, or it never was one.
pub type NotAMedallion {}

const line_end_bytes = ascii_set("\r\n")

// Undoes what other programs do to a file without changing its picture. There's then no byte order
// mark, no XML declaration and no white space at the end, and one LF between lines.
pub fn unwrapped(file: Str) -> Text {
  text = file.trim_prefix("\u{feff}").trim_end()
  picture = if text.starts_with("<?xml") and text.cut_text("?>").1 is some(rest) {
    rest.trim_start()
  } else {
    text
  }

  picture.split_in(line_end_bytes).filter(line => not line.is_empty()).join("\n")
}

pub fn exhibit_in(file: Str) -> Exhibit {
  picture = unwrapped(file)
  var text = scan.new(picture)
  eat(edit text, `<svg `)
  skip_past(edit text, `<title>A frozen bubble: `)
  caption = text.eat_until('<')
  skip_past(edit text, `<stop offset="0.45" stop-color=`)
  rim = read_color(edit text)
  metal = Metal.all.first_where(metal => metal.color == rim) else fail NotAMedallion {}

  skip_past(edit text, "<g id=\"ice\" stroke-width=\"1.2\">\n")
  var tiles = List<Tile>()
  while text.eat(`<polygon points="`) { tiles.push(read_tile(edit text)) }
  if not (1 <= tiles.size <= lattice.shell_sites.size) { fail NotAMedallion {} }

  eat(edit text, "</g>\n<g id=\"ferns\" fill=\"none\" stroke-linecap=\"round\">\n")
  var ferns = Ferns {}
  while text.eat(`<path d="`) { read_stroke(edit text, edit ferns) }
  eat(edit text, "</g>\n")

  skip_past(edit text, "<g font-family=")
  skip_past(edit text, "\n")
  inscription = read_lettering(edit text)
  eat(edit text, "\n")
  _ = read_lettering(edit text)
  if text.rest != "</g>\n</svg>" { fail NotAMedallion {} }
  label = label_of(metal, inscription, caption) else fail NotAMedallion {}
  Exhibit { label, tiles, ferns }
}

// What its file will say.
pub fn exhibit_of(won: Medallion) -> Exhibit {
  exhibit_in(engraving.svg(won)) catch _ { panic("the game can read what it engraves") }
}

// As in "GARDEN 5 · FAR POST" and "4 crystals, 80% frost, 95 s".
fn label_of(metal: Metal, inscription: Str, caption: Str) -> Label? {
  ["GARDEN", number, "·", post, "POST"] = inscription.words().list() else return none
  [crystals, _, frost, _, seconds, _] = caption.words().list() else return none
  label = Label {
    metal,
    garden: try garden.Number.of(try number.to_int()),
    post: try Goal.from_name(post.lower_ascii()),
    crystals: try Size.of(try crystals.to_int()),
    frost: try Percent.of(try frost.trim_suffix("%").to_int()),
    seconds: try Size.of(try seconds.to_int()),
  }

  if label.caption() == caption { label } else { none }
}

fn read_tile(edit text: Scanner) -> Tile {
  var corners = [read_place(edit text); 6]
  for index in 1..6 {
    eat(edit text, " ")
    corners[index] = read_place_near(edit text, corners[0])
  }

  eat(edit text, `" fill=`)
  color = read_color(edit text)
  eat(edit text, ` stroke=`)
  _ = read_color(edit text)
  eat(edit text, "/>\n")
  Tile { corners, color }
}

const path_bytes = ascii_set("ML0123456789-.,")

// A stroke's width tells what it is. Its barbs are too fine for a terminal, and so is a heart.
fn read_stroke(edit text: Scanner, edit ferns: Ferns) {
  eat(edit text, "M")
  from = read_place(edit text)
  eat(edit text, "L")
  to = read_place_near(edit text, from)
  text.skip_while(path_bytes)
  eat(edit text, `" stroke=`)
  color = read_color(edit text)
  eat(edit text, ` stroke-width="`)
  match text.eat_until('"') {
    "6" => {}
    "5" => ferns.stems.push(Vein { from, to, color })
    "2.6" => ferns.branches.push(Vein { from, to, color })
    "3" => ferns.cracks.push(from)
    else => fail NotAMedallion {}
  }

  eat(edit text, "\"/>\n")
}

fn read_lettering(edit text: Scanner) -> Text {
  var letters = ""
  while text.eat("<text ") {
    skip_past(edit text, ">")
    letters.add(text.eat_until('<'))
    eat(edit text, "</text>")
  }

  letters
}

// As in "#cd8548", with its quotes.
fn read_color(edit text: Scanner) -> u32 {
  eat(edit text, `"#`)
  digits = text.eat_until('"')
  eat(edit text, `"`)
  if digits.size != 6 { fail NotAMedallion {} }
  u32(digits.parse_digits(16) else fail NotAMedallion {})
}

fn read_place_near(edit text: Scanner, other: Place) -> Place {
  place = read_place(edit text)
  if (place - other).max_abs_component() > longest_span { fail NotAMedallion {} }
  place
}

fn read_place(edit text: Scanner) -> Place {
  x = read_coordinate(edit text)
  eat(edit text, ",")
  y = read_coordinate(edit text)
  vec2(x, -y).scale(1.0 / face_radius).to_f32()
}

const number_bytes = ascii_set("0123456789-.")

// The picture is 1000 across.
fn read_coordinate(edit text: Scanner) -> F64 {
  number = text.eat_while(number_bytes).to_float() else fail NotAMedallion {}
  if number.abs() > 500.0 { fail NotAMedallion {} }
  number
}

fn eat(edit text: Scanner, wanted: Str) {
  if not text.eat(wanted) { fail NotAMedallion {} }
}

fn skip_past(edit text: Scanner, wanted: Str) {
  _ = text.eat_until_text(wanted)
  eat(edit text, wanted)
}
