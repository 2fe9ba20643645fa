import ./words { Lexicon }

pub fn lexicon() -> Lexicon { Lexicon.new("cat dog ash", "cats") }

// Reads the capital letters in a picture as a player would, clockwise around its middle.
pub fn read_clockwise(picture: [Str]) -> List<u8> {
  var found = List<(F64, u8)>()
  for row, line in picture {
    cells = line.char_list()
    for column, cell in cells {
      if cell is 'A'..='Z' and cells.get(column + 1) is some(')' | ']' | '}' | '>') {
        angle = F64(column - cells.size / 2).atan2(F64((picture.size - 1) / 2 - row))
        found.push((angle, u8(Int(cell)).lower_ascii()))
      }
    }
  }

  found.sorted_by(((angle, _)) => angle).map(((_, letter)) => letter)
}

pub fn is_same_ring(one: [u8], other: [u8]) -> Bool {
  one.size == other.size and (one + one).contains(other)
}
