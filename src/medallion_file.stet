// What a medallion's file is called, and how it's opened. Loading and saving both go by this.
import file_details
import io
import ./reading

pub fn name_of(number: Size) -> Text { "medallion-{number.zero_pad(3)}.svg" }

// The name goes in as data, so a link that has it is followed only if it stays inside the folder.
pub fn path_of(folder: Path, number: Size) -> Path { "{folder}/{name_of(number)}" }

// Returns none for a name that no save would give.
pub fn number_in(name: Str) -> Size? {
  claim if result is some(number) { number >= 1 and name_of(number) == name }

  number = try Size.of(try name.trim_prefix("medallion-").trim_suffix(".svg").to_int())
  if number >= 1 and name_of(number) == name { number } else { none }
}

// A named pipe would keep the game waiting, and a huge file would fill its memory.
pub fn read_picture(path: Path) -> List<u8> {
  claim if succeeds { last io.File.read_all returned found and found == result }

  claim before file_details.open_regular_file(opened) { identical(opened, path) }

  file_details.open_regular_file(path).read_all(reading.max_bytes)
}
