// These give the same keys to the real game and to src/model.tests, and compare the screens.
import ./app { App }
import ./driver { Driver }
import ./fixtures { level_rows, shows_marks, shows_ring }
import ./keyboard {
  backspace, ctrl_a, down, escape, left, new_ring, open_list, restart, right, shift_tab, undo, up,
}
import ./model { Model }
import ./words { Lexicon }

// Some take several keys, so that a short run gets as far as a win or a dead end.
pub const turns: List<List<Str>> = [
  ["ant", "\r"],
  ["ant", "\r", "\r"],
  ["pan", "\r"],
  ["tea", " "],
  ["pant", "\r"],
  ["?", "?", "\r"],
  ["ant"],
  ["a"],
  ["nte"],
  ["\r"],
  [" "],
  [backspace],
  [escape],
  ["?"],
  ["?"],
  [undo],
  [undo],
  [restart],
  ["7"],
  [ctrl_a],
  ["\t"],
  [right],
  [down],
  [shift_tab],
  [left],
  [up],
  [new_ring],
  [open_list, "\r"],
  [open_list, up, "\r"],
  [open_list, down, "\r"],
  [open_list, "?", escape],
]

// It has ANT three times, and only the one that overlaps PAN and TEA strands anyone.
pub const three_ants = "antpanteaant"

// The real game and the model, which are given the same keys.
type Pair { real: Driver, plain: Model }

fn Pair.new(letters: [u8]) -> Pair {
  app = App.on_solvable_ring(Frozen.of(Lexicon.new(model.familiar, model.rare)), letters)
  Pair { real: Driver.new(app), plain: Model { ring: letters } }
}

fn Pair.press(edit self, key: Str) {
  screen = @real.press(key)
  if @plain.cursor is some(cursor) { @follow_in_list(key, cursor) } else { @follow_on_ring(key) }
  if @plain.cursor is none { @compare_ring(screen) } else { @compare_list(screen) }
}

fn Pair.follow_on_ring(edit self, key: Str) {
  (app, typed) = (@real.stage.app, copy @plain.typed)
  match key {
    "\r" | " " => if @plain.ring.is_empty() { @plain.deal(app.game.dealt) } else { @plain.enter() }
    keyboard.backspace => @plain.retype(typed.first_items(max(typed.size - 1, 0)))
    keyboard.escape => @plain.retype([])
    "\t" | keyboard.right | keyboard.down => @plain.choose(1)
    keyboard.shift_tab | keyboard.left | keyboard.up => @plain.choose(-1)
    "?" => @plain.ask_for_hint(app.hint.map(span => (span.start, span.size)))
    keyboard.undo => @plain.undo()
    keyboard.restart => @plain.restart()
    keyboard.new_ring => @plain.deal(app.game.dealt)
    keyboard.open_list => @plain.cursor = @plain.level
    "7" | keyboard.ctrl_a => {}
    else => @plain.retype(typed + key.bytes)
  }
}

fn Pair.follow_in_list(edit self, key: Str, cursor: Int) {
  match key {
    "\r" => @plain.play(cursor, @real.stage.app.game.dealt)
    keyboard.escape => @plain.cursor = none
    keyboard.right | keyboard.down => @plain.move_cursor(cursor + 1)
    keyboard.left | keyboard.up => @plain.move_cursor(cursor - 1)
    else => {}
  }
}

fn Pair.compare_ring(edit self, screen: Str) {
  lines = screen.lines().map(line => line.trim())
  expect lines[0].ends_with(" {@plain.score()}") and lines[1].starts_with("Level {@plain.level}")
  expect lines[0].contains(" {@plain.stars()} ")
  for at, word in @plain.fed { expect lines[1 + at].ends_with(word) }
  expect lines[20] == @plain.prompt() and lines[21] == @plain.message()
  expect lines[22] == @plain.key_help() and lines[23] == "^N new ring  ^P levels  ^Q quit"
  if @plain.ring.is_empty() {
    // All the ants come back for the parade.
    expect shows_ring(@real.wait(1s), @plain.earlier[0])
  } else {
    expect shows_marks(screen, @plain.marks())
  }
}

fn Pair.compare_list(self, screen: Str) {
  expect level_rows(screen) == @plain.list()
  expect screen.contains("Total: {@plain.bests.sum()} star")
  expect screen.contains("↑ ↓ choose  Enter play  Esc back  ^Q quit")
}

test "the screen agrees with a plain model after each key" (turn: u8, choices: [u8; 16]) {
  set_time_limit(120s)
  start = turn % three_ants.size
  var pair = Pair.new(three_ants[start..] + three_ants[..start])
  for choice in choices {
    for key in turns[choice % turns.size] { pair.press(key) }
  }
}

test "the screen agrees with the model for every key on each kind of screen" {
  set_time_limit(120s)
  opening = each(
    "",
    "?",
    "ant \r",
    "? ant",
    "? ?",
    "ant \r {left} \r ?",
    "pant \r ?",
    "pant \r ant \r \r ant \r ?",
    "pant \r ant \r \r ant \r",
    "? ? \r ? ? \r ? ? \r ? ? \r",
    "? ? \r ant \r {open_list}",
    "? ? \r ? ? \r ? ? \r ? ? \r {open_list}",
    "? ? \r ? ? \r ? ? \r ? ? \r \r ? {open_list} {up}",
  )
  var pair = Pair.new("nteaantantpa")
  for key in opening.split(' ') {
    if not key.is_empty() { pair.press(key) }
  }

  for key in turns[each(0..turns.size)] { pair.press(key) }
}
