import extra/tui
import ./app { App }
import ./journey
import ./ring
import ./scene
import ./solver
import ./words { Lexicon }

pub fn lexicon() -> Frozen<Lexicon> { Frozen.of(Lexicon.new("cat dog ash", "cats")) }

// The file of a new journey on DOCATG, with seed 0.
pub fn some_journey() -> List<u8> {
  journey.encode(App.on_solvable_ring(lexicon(), "docatg").journey())
}

// Feeds each word that's hinted, and returns the letters that are left.
pub fn left_by_hints(known: Lexicon, dealt: [u8]) -> List<u8> {
  var letters = copy dealt
  while solver.hint(known, letters) is some(span) { letters = ring.without(letters, span) }
  letters
}

// As the game ends, it sends this to put back what the terminal showed before.
const leave_alternate_screen = "\x1b[?1049l"

// The last screen that a game drew, given all that it sent to a terminal of 80 by 24.
pub fn last_drawn(output: [u8]) -> Text {
  var pane = tui.Pane.new(80, 24, 0)
  _ = pane.push(output.cut_bytes(leave_alternate_screen).0)
  pane.frame(0).text()
}

// The part of a screen of 24 rows that has the ants.
pub fn picture(screen: Str, columns: Size = 80) -> List<Text> {
  screen.lines()[1..=scene.min_rows].map(line => line.pad_end(columns))
}

fn is_ants_letter(cells: [Char], at: Size) -> Bool {
  cells[at] is 'A'..='Z' and cells.get(at + 1) is some(')' | ']' | '}' | '>')
}

// The ants in a picture, clockwise from the bottom, each with its angle from the top.
fn find_ants(picture: [Str]) -> List<(F64, Text)> {
  var found = List<(F64, Text)>()
  for row, line in picture {
    cells = line.char_list()
    for column, cell in cells {
      if is_ants_letter(cells, column) {
        angle = F64(column - cells.size / 2).atan2(F64((picture.size - 1) / 2 - row))
        found.push((angle, "{cells[column - 1]}{cell.lower_ascii()}{cells[column + 1]}"))
      }
    }
  }

  found.sorted_by(((angle, _)) => angle)
}

// Reads the ants in a picture as a player would, clockwise around its middle. Each is a letter in
// the brackets that it's drawn with, as in "(d)[o]<g>".
pub fn read_marks(picture: [Str]) -> Text { find_ants(picture).map(((_, ant)) => ant).join("") }

// Reads the letters clockwise, from the ant that's straight above the middle.
pub fn read_from_top(screen: Str, columns: Size = 80) -> Text {
  ants = find_ants(picture(screen, columns))
  top = ants.find_where(((angle, _)) => angle == 0.0) else panic("no ant is at the top")
  (ants[top..] + ants[..top]).map(((_, ant)) => "{Char(ant.bytes[1])}").join("")
}

pub fn read_clockwise(picture: [Str]) -> List<u8> {
  read_marks(picture).bytes.filter(byte => byte.is_letter())
}

pub fn ring_on(screen: Str) -> List<u8> { read_clockwise(picture(screen)) }

pub fn is_same_ring(one: [u8], other: [u8]) -> Bool {
  one.size == other.size and (one + one).contains(other)
}

pub fn shows_ring(screen: Str, letters: [u8]) -> Bool {
  is_same_ring(read_clockwise(picture(screen)), letters)
}

pub fn shows_marks(screen: Str, ants: Str) -> Bool {
  is_same_ring(read_marks(picture(screen)), ants)
}

// The rows of the list of levels.
pub fn level_rows(screen: Str) -> List<Text> {
  screen.lines().filter(line => line.contains("Level ")).map(line => "{line.trim()}")
}

// A column and a row.
type Cell = (Int, Int)

fn cells_where(picture: [Str], is_wanted: fn([Char], Size) -> Bool) -> List<Cell> {
  var found = List<Cell>()
  for row, line in picture {
    cells = line.char_list()
    for column in 0..cells.size {
      if is_wanted(cells, column) { found.push((column, row)) }
    }
  }

  found
}

// Whether the parts pair off with the owners, each going to the one that looks nearest. A part has
// to be at most a row from its owner, and `reach` columns.
fn has_one_each(owners: [Cell], parts: [Cell], reach: Int) -> Bool {
  var served = Set<Cell>()
  for (column, row) in parts {
    owner = owners.min_by(((x, y)) => F64(x - column).hypot(2.35 * F64(y - row))) else return false
    if (owner.0 - column).abs() <= reach and (owner.1 - row).abs() <= 1 { served.add(owner) }
  }

  parts.size == owners.size and served.size == owners.size
}

// There are this many letters, each with its own body beside it and a head on that. No head or body
// is stuck to another ant along a row.
pub fn shows_whole_ants(picture: [Str], count: Size) -> Bool {
  letters = cells_where(picture, (cells, at) => is_ants_letter(cells, at))
  bodies = cells_where(picture, (cells, at) => cells[at] == 'ж')
  heads = cells_where(picture, (cells, at) => cells[at] == 'ö')
  stuck = ["жж", "öö", "жöж", "öжö", "ö(", ")ö", ")ж("]
  letters.size == count
    and has_one_each(letters, bodies, reach: 2)
    and has_one_each(bodies, heads, reach: 1)
    and not picture.any(line => stuck.any(pair => line.contains(pair)))
}
