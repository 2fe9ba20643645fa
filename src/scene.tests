import ./fixtures { is_same_ring, read_clockwise, shows_whole_ants }
import ./game { Game }
import ./levels

// This is as long as six words can be.
const largest_ring = "abcdefghijklmnopqrstuvwxyzabcd"

expect largest_ring.size == levels.most_ants

type Seat = Int where 0 <= it < 30

fn picture(ants: [Ant], seat_count: Size) -> List<Text> {
  var frame = Frame.new((min_columns, min_rows))
  draw(edit frame, Walk { from: [], to: ants, seat_count, progress: 1.0 }, _ => :hungry)
  frame.text().lines().map(line => line.pad_end(min_columns))
}

fn shows_in_order(ants: [Ant], seat_count: Size) -> Bool {
  is_same_ring(read_clockwise(picture(ants, seat_count)), ants.map(ant => ant.letter))
}

test "a ring of any size shows every letter, in clockwise order" {
  size = each(0..=largest_ring.size)
  expect shows_in_order(Game.new(largest_ring[..size]).ants, size)
}

test "so does what's left of one" (is_hungry: [Bool; 30]) {
  ants = Game.new(largest_ring).ants.filter(ant => is_hungry[ant.seat])
  expect shows_in_order(ants, largest_ring.size)
}

test "every ant is whole, whichever others have left" (gone: Set<Seat>) {
  ants = Game.new(largest_ring).ants.filter(ant => not gone.has(ant.seat))
  expect shows_whole_ants(picture(ants, largest_ring.size), ants.size)
}

test "every ant of a parade is whole, however far it has turned" {
  set_time_limit(120s)
  size = each(3..=largest_ring.size)

  // The ants take a second to arrive, and 20 to go round.
  for tick in 25..=525 {
    var frame = Frame.new((min_columns, min_rows))
    draw_parade(edit frame, largest_ring[..size], F64(tick) / 25.0)
    expect shows_whole_ants(frame.text().lines(), size)
  }
}

test "the drop shrinks with the ring" {
  ants = Game.new(largest_ring).ants
  expect picture(ants[..6], 30).join("").count("█") < picture(ants[..12], 30).join("").count("█")
}

fn shows_arrow(lines: [Text]) -> Bool {
  row = lines.find_where(line => line.contains("╭──→")) else return false
  column = lines[row].char_list().find('╭') else return false

  // Up the left side and then to the right is clockwise only above and left of the middle.
  row < min_rows / 2
    and column < min_columns / 2
    and lines[row + 1..=row + 2].all(line => line.char_list()[column] == '│')
}

test "an arrow points clockwise, and no ant covers it, however the ring has shrunk" {
  ants = Game.new(largest_ring).ants
  size = each(1..=ants.size)
  for first in 0..=ants.size - size { expect shows_arrow(picture(ants[first..first + size], 30)) }
}
