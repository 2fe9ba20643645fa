// The sizes, styles and pieces of text that both screens use.
import extra/tui { Frame, Run, Style }
import ./progress { Stars }
import ./scene { amber }
import ./words

// Rows count from the game's top. The ring's screen needs the most, so it sets the size.
pub const title_row = 0
pub const picture_row = title_row + 1
pub const prompt_row = picture_row + scene.min_rows
pub const message_row = prompt_row + 1
pub const ring_keys_row = message_row + 1
pub const last_row = ring_keys_row + 1
pub const min_rows = last_row + 1

// These are drawn over the picture's top corners, which are empty.
pub const level_row = picture_row
pub const warning_row = level_row + 1
pub const first_fed_row = picture_row

// The fed words are to one side of the ring. It's centered, so it needs their room on both.
const min_margin = 1
pub const min_columns = scene.min_columns + 2 * words.longest + min_margin

// In a wider window than this, the text in the corners stays near the ring.
const max_text_columns = 80

pub const plain = Style {}
pub const dim = Style { dim: true }
pub const warning = Style { color: :red }
pub const golden = Style { color: amber, bold: true }

// The columns that are left empty at each side.
pub fn margin(frame: Frame) -> Int { max((frame.columns - max_text_columns) / 2, 0) + min_margin }

// The shapes and the number both work without color.
pub fn stars(count: Stars) -> Text {
  "{"★".repeat(count)}{"☆".repeat(3 - count)} {count.with_noun("star", "stars")}"
}

pub fn put_centered(edit frame: Frame, row: Int, runs: [Run]) {
  // A row that's too long loses its start, so that the end of what was typed still shows.
  spare = frame.columns - tui.row_width(runs)
  frame.put_row(min(spare / 2, spare), row, runs)
}

pub fn key_help(keys: [(Text, Text)]) -> List<Run> {
  var runs = List<Run>()
  for (key, action) in keys {
    runs.push(Run { text: " {key} " })
    runs.push(Run { text: "{action} ", style: dim })
  }

  runs
}
