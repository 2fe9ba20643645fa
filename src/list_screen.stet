// Draws the list of levels.
import extra/tui { Frame, Run }
import ./layout { dim, golden, key_help, last_row, margin, plain, put_centered, stars, title_row }
import ./levels { Level }
import ./progress { Progress }

// Rows count from the game's top. There's an empty one below the title, and one above the keys.
const heading_row = title_row + 2
const more_above_row = heading_row + 1
const first_level_row = more_above_row + 1
const more_below_row = last_row - 2

const levels_in_view = more_below_row - first_level_row

// The levels line up at the left of a centered column that's this wide.
const list_columns = 24

pub fn draw(edit frame: Frame, top: Int, so_far: Progress, cursor: Level) {
  total = "Total: {so_far.total_stars().with_noun("star", "stars")}"
  frame.put(frame.columns - margin(frame) - total.size, top + title_row, total, plain)
  put_centered(edit frame, top + heading_row, [Run { text: "Choose a level" }])

  // A long list scrolls to keep the cursor in the middle.
  highest = so_far.highest_open()
  first = max(min(cursor - levels_in_view / 2, highest - levels_in_view + 1), 1)
  last = min(first + levels_in_view - 1, highest)
  left = frame.columns / 2 - list_columns / 2
  for level in first..=last {
    number = "{level}".pad_start("{highest}".size)
    best = stars(so_far.standing(level).best)
    text = "{if level == cursor { ">" } else { " " }} Level {number}  {best}"
    style = if level == cursor { golden } else { plain }
    frame.put(left, top + first_level_row + level - first, text, style)
  }

  if first > 1 {
    put_centered(edit frame, top + more_above_row, [Run { text: "↑ more", style: dim }])
  }

  if last < highest {
    put_centered(edit frame, top + more_below_row, [Run { text: "↓ more", style: dim }])
  }

  keys = key_help([("↑ ↓", "choose"), ("Enter", "play"), ("Esc", "back"), ("^Q", "quit")])
  put_centered(edit frame, top + last_row, keys)
}
