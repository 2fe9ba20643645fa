// Draws the ants around the syrup. Distances are in rows, and angles are in turns, clockwise from
// the top.
import math { tau }
import extra/tui { Frame, Style }
import ./game { Ant }

// The largest ring needs this much room.
pub const min_columns = 47
pub const min_rows = 19

const columns_per_row = 2.35

// An ant's head is this far in from its letter.
const ant_length = 2.0

pub const amber = tui.Color.numbered(214)
const dark_amber = tui.Color.numbered(172)
const glint = tui.Color.numbered(229)
const brown = tui.Color.numbered(131)

// The brackets tell these apart on a terminal that has no colors.
pub table Look | open: Str | close: Str | style: Style {
  hungry       | "("       | ")"        | Style { bold: true }
  spelled      | "["       | "]"        | Style { bold: true, color: :cyan }
  hinted       | "\{"      | "}"        | Style { bold: true, color: :magenta, reverse: true }
  selected     | "<"       | ">"        | Style { bold: true, color: :green, reverse: true }
}

data Spot { angle: F64, distance: F64 }

// The ring shrinks as ants leave, so that they stay close together.
fn radius(ant_count: Size) -> F64 { min(3.6 + 0.22 * F64(ant_count), 9.0) }

// Spaces the ants evenly, turned so that they're as near as they can be to their first seats. A gap
// then closes from both sides.
fn spots(ants: [Ant], seat_count: Size) -> List<Spot> {
  count = F64(ants.size)
  var turn = 0.0
  for at, ant in ants {
    turn += (F64(ant.seat) / F64(seat_count) - F64(at) / count) / count
  }

  List.filled_by(ants.size, at => Spot {
    angle: turn + F64(at) / count,
    distance: radius(ants.size),
  })
}

pub fn draw(edit frame: Frame, ants: [Ant], seat_count: Size, look_of: fn(Size) -> Look) {
  draw_syrup(edit frame, radius(ants.size) - ant_length - 0.8)
  places = spots(ants, seat_count)

  // The letters go last, so that nothing covers one.
  for spot in places { draw_head(edit frame, spot) }
  for at, ant in ants { draw_letter(edit frame, places[at], ant.letter, look_of(at)) }
}

fn nearest(x: F64) -> Int { x.round().to_int() else panic("a position isn't finite") }

fn center(frame: Frame) -> (Int, Int) { (frame.columns / 2, (frame.rows - 1) / 2) }

fn cell(frame: Frame, spot: Spot) -> (Int, Int) {
  (column, row) = center(frame)
  across = (spot.angle * tau).sin() * spot.distance * columns_per_row
  up = (spot.angle * tau).cos() * spot.distance
  (column + nearest(across), row - nearest(up))
}

// The columns and rows from an ant's letter to its legs and to its head, for each eighth of a turn.
const body_offsets = [
  ((0, 1), (0, 2)),
  ((-1, 1), (-2, 1)),
  ((-2, 0), (-3, 0)),
  ((-1, -1), (-2, -1)),
  ((0, -1), (0, -2)),
  ((1, -1), (2, -1)),
  ((2, 0), (3, 0)),
  ((1, 1), (2, 1)),
]

fn draw_head(edit frame: Frame, spot: Spot) {
  (column, row) = cell(frame, spot)
  (legs, head) = body_offsets[nearest(spot.angle * 8.0).floor_mod(8)]
  frame.put(column + legs.0, row + legs.1, "ж", Style { color: brown })
  frame.put(column + head.0, row + head.1, "ö", Style { color: brown })
}

fn draw_letter(edit frame: Frame, spot: Spot, letter: u8, look: Look) {
  (column, row) = cell(frame, spot)
  shell = if look is :hungry { Style { color: brown } } else { look.style }
  frame.put(column - 1, row, "{look.open} {look.close}", shell)
  frame.put(column, row, capitals([letter]), look.style)
}

pub fn capitals(letters: [u8]) -> Text { letters.upper_ascii().utf8_lossy() }

// Each cell holds two pixels, one above the other.
fn draw_syrup(edit frame: Frame, size: F64) {
  (center_column, center_row) = center(frame)
  reach = nearest(size * columns_per_row)
  for row in -reach..=reach {
    for column in -reach..=reach {
      (x, y) = (F64(column) / columns_per_row / size, F64(row) / size)
      half_row = 0.25 / size
      glyph = match (x.hypot(y - half_row) <= 1.0, x.hypot(y + half_row) <= 1.0) {
        (true, true) => "█"
        (true, false) => "▀"
        (false, true) => "▄"
        (false, false) => continue
      }

      frame.put(center_column + column, center_row + row, glyph, Style { color: shade(x, y) })
    }
  }
}

// The drop is lit from the top left. Its edge is 1 from its center.
fn shade(x: F64, y: F64) -> tui.Color {
  if (x + 0.35).hypot(y + 0.4) < 0.2 { return glint }
  if (x + 0.15).hypot(y + 0.15) < 0.9 { amber } else { dark_amber }
}
