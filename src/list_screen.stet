// Draws the list of levels.
import extra/tui { Frame, Run }
import ./layout { dim, golden, key_help, margin, min_rows, plain, put_centered, stars }
import ./levels { Level }
import ./progress { Progress }

// The list shows this many levels at a time.
const listed_levels = min_rows - 7

pub fn draw(edit frame: Frame, top: Int, so_far: Progress, cursor: Level) {
  total = "Total: {so_far.total_stars().with_noun("star", "stars")}"
  frame.put(frame.columns - margin(frame) - total.size, top, total, plain)
  put_centered(edit frame, top + 2, [Run { text: "Choose a level" }])

  // A long list scrolls to keep the cursor in the middle.
  highest = so_far.highest_open()
  first = max(min(cursor - listed_levels / 2, highest - listed_levels + 1), 1)
  last = min(first + listed_levels - 1, highest)
  for level in first..=last {
    number = "{level}".pad_start("{highest}".size)
    best = stars(so_far.standing(level).best)
    row = "{if level == cursor { ">" } else { " " }} Level {number}  {best}"
    style = if level == cursor { golden } else { plain }
    frame.put(frame.columns / 2 - 12, top + 4 + level - first, row, style)
  }

  if first > 1 {
    put_centered(edit frame, top + 3, [Run { text: "↑ more", style: dim }])
  }

  if last < highest {
    put_centered(edit frame, top + 4 + listed_levels, [Run { text: "↓ more", style: dim }])
  }

  keys = key_help([("↑ ↓", "choose"), ("Enter", "play"), ("Esc", "back"), ("^Q", "quit")])
  put_centered(edit frame, top + min_rows - 1, keys)
}
