// Draws the ants around the syrup. Distances are in rows, and angles are in turns, clockwise from
// the top.
import math { tau }
import extra/tui { Frame, Style }
import ./game { Ant }

// The largest ring needs this much room.
pub const min_columns = 47
pub const min_rows = 19

const columns_per_row = 2.35

// An ant's head is this far in from its letter.
const ant_length = 2.0

pub const amber = tui.Color.numbered(214)
const dark_amber = tui.Color.numbered(172)
const glint = tui.Color.numbered(229)
const brown = tui.Color.numbered(131)

// The brackets tell these apart on a terminal that has no colors.
pub table Look | open: Str | close: Str | style: Style {
  hungry       | "("       | ")"        | Style { bold: true }
  full         | "("       | ")"        | Style { bold: true, color: amber, reverse: true }
  spelled      | "["       | "]"        | Style { bold: true, color: :cyan }
  hinted       | "\{"      | "}"        | Style { bold: true, color: :magenta, reverse: true }
  selected     | "<"       | ">"        | Style { bold: true, color: :green, reverse: true }
}

// A column and a row.
type Cell = (Int, Int)

data Spot { angle: F64, distance: F64 }

// The ring shrinks as ants leave, so that they stay close together.
fn radius(ant_count: Size) -> F64 { min(3.6 + 0.22 * F64(ant_count), 9.0) }

// Spaces the ants evenly, turned so that they're as near as they can be to their first seats. A gap
// then closes from both sides.
fn spots(ants: [Ant], seat_count: Size) -> List<Spot> {
  count = F64(ants.size)
  var turn = 0.0
  for at, ant in ants {
    turn += (F64(ant.seat) / F64(seat_count) - F64(at) / count) / count
  }

  List.filled_by(ants.size, at => Spot {
    angle: turn + F64(at) / count,
    distance: radius(ants.size),
  })
}

// The ants are on their way from the ring `from` to the ring `to`. `progress` goes from 0 to 1.
pub data Walk { from: [Ant], to: [Ant], seat_count: Size, progress: F64 }

data Figure { spot: Spot, letter: u8, look: Look }

// `look_of` takes an ant's position in `walk.to`.
pub fn draw(edit frame: Frame, walk: Walk, look_of: fn(Size) -> Look) {
  starts = spots(walk.from, walk.seat_count)
  ends = spots(walk.to, walk.seat_count)
  var figures = List<Figure>()
  for at, ant in walk.from {
    if walk.progress < 1.0 and not walk.to.has(ant) {
      spot = starts[at].toward(starts[at].outside(), walk.progress)
      figures.push(Figure { spot, letter: ant.letter, look: :full })
    }
  }

  // Those who stay wait a moment for the gap to open.
  closing = max(walk.progress * 1.5 - 0.5, 0.0)
  for at, ant in walk.to {
    spot = match walk.from.find(ant) {
      some(was) => starts[was].toward(ends[at], closing)
      none => ends[at].outside().toward(ends[at], walk.progress)
    }

    figures.push(Figure { spot, letter: ant.letter, look: look_of(at) })
  }

  draw_syrup(edit frame, mix(drop_size(walk.from.size), drop_size(walk.to.size), walk.progress))
  draw_arrow(edit frame, mix(radius(walk.from.size), radius(walk.to.size), walk.progress))
  draw_figures(edit frame, figures)
}

// Shows which way is clockwise, by bending round the ring's top left shoulder.
fn draw_arrow(edit frame: Frame, ring_radius: F64) {
  (column, row) = cell(frame, Spot { angle: -0.125, distance: ring_radius + 2.9 })
  for down, line in ["╭──→", "│", "│"] { frame.put(column, row + down, line, Style { bold: true }) }
}

// After a win, the full ants come back and circle what's left of the drop.
pub fn draw_parade(edit frame: Frame, letters: [u8], seconds: F64) {
  figures = List.filled_by(letters.size, seat => {
    angle = F64(seat) / F64(letters.size) + seconds / 20.0
    place = Spot { angle, distance: radius(letters.size) }
    spot = place.outside().toward(place, min(seconds, 1.0))
    Figure { spot, letter: letters[seat], look: :full }
  })

  draw_syrup(edit frame, drop_size(0))
  draw_figures(edit frame, figures)
}

fn drop_size(ant_count: Size) -> F64 { radius(ant_count) - ant_length - 0.8 }

fn mix(from: F64, to: F64, share: F64) -> F64 { from * (1.0 - share) + to * share }

fn Spot.outside(self) -> Spot { Spot { ..self, distance: @distance + 7.0 } }

fn Spot.toward(self, goal: Spot, share: F64) -> Spot {
  Spot { angle: mix(@angle, goal.angle, share), distance: mix(@distance, goal.distance, share) }
}

// The letters go last, so that no head covers one.
fn draw_figures(edit frame: Frame, figures: [Figure]) {
  draw_bodies(edit frame, figures.map(figure => figure.spot))
  for figure in figures {
    draw_letter(edit frame, figure.spot, figure.letter, figure.look)
  }
}

fn nearest(x: F64) -> Int { x.round().to_int() else panic("a position isn't finite") }

fn center(frame: Frame) -> Cell { (frame.columns / 2, (frame.rows - 1) / 2) }

fn cell(frame: Frame, spot: Spot) -> Cell {
  (column, row) = center(frame)
  across = (spot.angle * tau).sin() * spot.distance * columns_per_row
  up = (spot.angle * tau).cos() * spot.distance
  (column + nearest(across), row - nearest(up))
}

// Where the parts of an ant are, besides its letter.
data Body { legs: Cell, head: Cell }

// For each eighth of a turn, the body of an ant whose letter is in the cell (0, 0).
const body_offsets = [
  Body { legs: (0, 1), head: (0, 2) },
  Body { legs: (-1, 1), head: (-2, 1) },
  Body { legs: (-2, 0), head: (-3, 0) },
  Body { legs: (-1, -1), head: (-2, -1) },
  Body { legs: (0, -1), head: (0, -2) },
  Body { legs: (1, -1), head: (2, -1) },
  Body { legs: (2, 0), head: (3, 0) },
  Body { legs: (1, 1), head: (2, 1) },
]

// Which of those offsets points at the syrup.
fn Spot.eighth(self) -> Int { nearest(@angle * 8.0).floor_mod(8) }

fn shifted(from: Cell, offset: Cell) -> Cell {
  ((column, row), (across, down)) = (from, offset)
  (column + across, row + down)
}

fn draw_bodies(edit frame: Frame, places: [Spot]) {
  // A slanted ant reaches into its neighbor's row, so those go last and give way.
  ordered_spots = places.sorted_by(spot => spot.eighth() % 2)

  // A cell's owner is the position in that list of the ant that's drawn there.
  var owners = Map<Cell, Size>()
  for owner, spot in ordered_spots {
    letter = cell(frame, spot)
    for across in -1..=1 { owners[shifted(letter, (across, 0))] = owner }
  }

  for owner, spot in ordered_spots {
    body = place_body(frame, spot, owner, owners)
    for ((column, row), glyph) in [(body.legs, "ж"), (body.head, "ö")] {
      owners[(column, row)] = owner
      frame.put(column, row, glyph, Style { color: brown })
    }
  }
}

// The ant faces the syrup, or turns a little if it would otherwise touch another. Ants that are
// walking past each other may have no room either way.
fn place_body(frame: Frame, spot: Spot, owner: Size, owners: Map<Cell, Size>) -> Body {
  letter = cell(frame, spot)
  choices = [0, 1, -1].map(turn => {
    offsets = body_offsets[(spot.eighth() + turn).floor_mod(8)]
    Body { legs: shifted(letter, offsets.legs), head: shifted(letter, offsets.head) }
  })

  choices.first_where(body => [body.legs, body.head].all(part => has_room(part, owner, owners)))
    else choices[0]
}

// No other ant is in the cell, or to either side of it.
fn has_room(part: Cell, owner: Size, owners: Map<Cell, Size>) -> Bool {
  [-1, 0, 1].all(across => (owners.get(shifted(part, (across, 0))) else owner) == owner)
}

fn draw_letter(edit frame: Frame, spot: Spot, letter: u8, look: Look) {
  (column, row) = cell(frame, spot)
  shell = if look is :hungry { Style { color: brown } } else { look.style }
  frame.put(column - 1, row, "{look.open} {look.close}", shell)
  frame.put(column, row, capitals([letter]), look.style)
}

pub fn capitals(letters: [u8]) -> Text { letters.upper_ascii().utf8_lossy() }

// Each cell holds two pixels, one above the other.
fn draw_syrup(edit frame: Frame, size: F64) {
  (center_column, center_row) = center(frame)
  reach = nearest(size * columns_per_row)
  for row in -reach..=reach {
    for column in -reach..=reach {
      (x, y) = (F64(column) / columns_per_row / size, F64(row) / size)
      half_row = 0.25 / size
      glyph = match (x.hypot(y - half_row) <= 1.0, x.hypot(y + half_row) <= 1.0) {
        (true, true) => "█"
        (true, false) => "▀"
        (false, true) => "▄"
        (false, false) => continue
      }

      frame.put(center_column + column, center_row + row, glyph, Style { color: shade(x, y) })
    }
  }
}

// The drop is lit from the top left. Its edge is 1 from its center.
fn shade(x: F64, y: F64) -> tui.Color {
  if (x + 0.35).hypot(y + 0.4) < 0.2 { return glint }
  if (x + 0.15).hypot(y + 0.15) < 0.9 { amber } else { dark_amber }
}
