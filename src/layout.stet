// The sizes, styles and pieces of text that both screens use.
import extra/tui { Frame, Run, Style }
import ./progress { Stars }
import ./scene { amber }

// The ring, with a title above it, four rows below it and the list of fed words to one side.
pub const min_columns = scene.min_columns + 17
pub const min_rows = scene.min_rows + 5

pub const plain = Style {}
pub const dim = Style { dim: true }
pub const warning = Style { color: :red }
pub const golden = Style { color: amber, bold: true }

pub fn margin(frame: Frame) -> Int { max((frame.columns - 80) / 2, 0) + 1 }

// The shapes and the number both work without color.
pub fn stars(count: Stars) -> Text {
  "{"★".repeat(count)}{"☆".repeat(3 - count)} {count.with_noun("star", "stars")}"
}

pub fn put_centered(edit frame: Frame, row: Int, runs: [Run]) {
  // A row that's too long loses its start, so that the end of what was typed still shows.
  spare = frame.columns - tui.row_width(runs)
  frame.put_row(min(spare / 2, spare), row, runs)
}

pub fn key_help(keys: [(Text, Text)]) -> List<Run> {
  var runs = List<Run>()
  for (key, action) in keys {
    runs.push(Run { text: " {key} " })
    runs.push(Run { text: "{action} ", style: dim })
  }

  runs
}
