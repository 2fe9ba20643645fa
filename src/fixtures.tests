import ./app { App }
import ./journey
import ./scene
import ./words { Lexicon }

pub fn lexicon() -> Frozen<Lexicon> { Frozen.of(Lexicon.new("cat dog ash", "cats")) }

// The file of a new journey on DOCATG, with seed 0.
pub fn some_journey() -> List<u8> { journey.encode(App.with_ring(lexicon(), "docatg").journey()) }

// The part of a screen of 24 rows that has the ants.
pub fn picture(screen: Str, columns: Size = 80) -> List<Text> {
  screen.lines()[1..=scene.min_rows].map(line => line.pad_end(columns))
}

// The ants in a picture, clockwise from the bottom, each with its angle from the top.
fn find_ants(picture: [Str]) -> List<(F64, Text)> {
  var found = List<(F64, Text)>()
  for row, line in picture {
    cells = line.char_list()
    for column, cell in cells {
      if cell is 'A'..='Z' and cells.get(column + 1) is some(')' | ']' | '}' | '>') {
        angle = F64(column - cells.size / 2).atan2(F64((picture.size - 1) / 2 - row))
        found.push((angle, "{cells[column - 1]}{cell.lower_ascii()}{cells[column + 1]}"))
      }
    }
  }

  found.sorted_by(((angle, _)) => angle)
}

// Reads the ants in a picture as a player would, clockwise around its middle. Each is a letter in
// the brackets that it's drawn with, as in "(d)[o]<g>".
pub fn read_marks(picture: [Str]) -> Text { find_ants(picture).map(((_, ant)) => ant).join("") }

// Reads the letters clockwise, from the ant that's straight above the middle.
pub fn read_from_top(screen: Str, columns: Size = 80) -> Text {
  ants = find_ants(picture(screen, columns))
  top = ants.find_where(((angle, _)) => angle == 0.0) else panic("no ant is at the top")
  (ants[top..] + ants[..top]).map(((_, ant)) => "{Char(ant.bytes[1])}").join("")
}

pub fn read_clockwise(picture: [Str]) -> List<u8> {
  read_marks(picture).bytes.filter(byte => byte.is_letter())
}

pub fn ring_on(screen: Str) -> List<u8> { read_clockwise(picture(screen)) }

pub fn is_same_ring(one: [u8], other: [u8]) -> Bool {
  one.size == other.size and (one + one).contains(other)
}
