import ./driver { Driver, built_in_screen_after, screen_after }
import ./fixtures { is_same_ring, lexicon, picture, read_clockwise, read_from_top, read_marks }
import ./game { Game }
import ./keyboard {
  backspace, ctrl_a, ctrl_h, down, escape, interrupt, left, new_ring, open_list, quit, restart,
  right, shift_tab, undo, up,
}
import ./levels
import ./model { Model }
import ./words { Lexicon }

fn shows_ring(screen: Str, letters: [u8]) -> Bool {
  is_same_ring(read_clockwise(picture(screen)), letters)
}

fn shows_marks(screen: Str, ants: Str) -> Bool { is_same_ring(read_marks(picture(screen)), ants) }

test "the ants light up as a word is typed, in either case" {
  screen = screen_after("docatg", "cAx{backspace}")
  expect screen.contains("[C]") and screen.contains("[A]") and screen.contains("(T)")
  expect screen.contains("> CA_")
  expect screen_after("docatg", "ca{escape}").contains("> _")
}

test "a word leaves the ring for the list, and undo brings it back" {
  screen = screen_after("docatg", "cat\r")
  expect shows_ring(screen, "dog") and screen.contains("3 of 6 fed") and screen.contains("CAT")
  expect screen_after("docatg", "cat\r{undo}")
    == screen_after("docatg", "").replace("★★★ 3", "★★☆ 2")
}

test "the last word wins, and Enter goes on to the next level" {
  expect not screen_after("docatg", "cat\r").contains("Every ant is fed!")
  expect screen_after("docatg", "cat dog\r").contains("Every ant is fed!")
  expect screen_after("docatg", "cat\rdog\r\r").contains("Level 2")
  expect screen_after("docatg", "cat\r{new_ring}").contains("0 of 6 fed")
}

test "with one ant left, nothing on the screen says that it's won" {
  var driver = Driver.on_ring("dogcats")
  screen = driver.press("dog\rcat\r{each("", "\r", " ")}{escape}")
  expect shows_marks(screen, "(s)") and screen.contains("6 of 7 fed") and screen.contains("Level 1")
  expect screen.contains("> _") and not screen.contains("next ring")
}

test "Ctrl-N deals a ring at the same level, which can't be undone" {
  var driver = Driver.new(App.with_ring(lexicon(), "docatg", level: 2))
  screen = driver.press("{each("", "cat\r", "?", "??", "ca")}{new_ring}")
  fresh = Game.new(levels.in_series(lexicon(), seed: 0, level: 2, place: 1))
  expect driver.stage.app.game == fresh and fresh.dealt.size == 9
  expect shows_ring(screen, fresh.dealt) and screen.contains("Level 2")
  expect screen.contains("> _") and screen.contains("Type a word")

  expect driver.press(undo).contains("nothing to undo")
  expect driver.stage.app.game == fresh
}

test "after a win, Enter, Space and Ctrl-N all go up one level" {
  screen = screen_after("docatg", "cat\rdog\r{each("\r", " ", new_ring)}")
  expect screen.contains("Level 2") and screen.contains("0 of 9 fed")
}

test "every letter can be typed" {
  alphabet = "abcdefghijklmnopqrstuvwxyz"
  screen = screen_after("docatg", each(alphabet, alphabet.upper_ascii()))
  expect screen.contains("> ABCDEFGHIJKLMNOPQRSTUVWXYZ_")
}

test "a key does the same however the terminal sends it" {
  (usual, other) = each(
    (backspace, ctrl_h),
    ("\r", "\n"),      // Enter, on the keypad under tmux
    ("\r", "\x1bOM"),  // This and the rest are sent in application mode.
    (up, "\x1bOA"),
    (down, "\x1bOB"),
    (right, "\x1bOC"),
    (left, "\x1bOD"),
  )

  // With a copy of the word on offer, each of these keys changes the screen.
  (letters, keys) = ("catdogcatashcat", "cat\r")
  screen = screen_after(letters, "{keys}{other}")
  expect screen == screen_after(letters, "{keys}{usual}") and screen != screen_after(letters, keys)
}

test "Backspace works where it's sent as Ctrl-H, and Enter as a line feed" {
  expect screen_after("docatg", "catx{ctrl_h}\n").contains("3 of 6 fed")
}

test "a word that appears twice asks which one" {
  screen = screen_after("catdogcatash", "cat\r")
  expect screen.contains("Which one leaves? This is 1 of 2.") and shows_ring(screen, "catdogcatash")
  expect screen.contains("<C>") and screen.contains("[C]")
  expect shows_ring(screen_after("catdogcatash", "cat\r\r"), "dogcatash")
  expect shows_ring(screen_after("catdogcatash", "cat\r{each("\t", left)}\r"), "catdogash")
}

test "the copy that's marked is the one that leaves, even across the end of the list" {
  (keys, marks, rest) = each(
    ("cat\r", "[a][t](d)(o)(g)<c><a><t>(a)(s)(h)[c]", "atdogashc"),
    ("cat\r\t", "<a><t>(d)(o)(g)[c][a][t](a)(s)(h)<c>", "dogcatash"),
  )
  expect shows_marks(screen_after("atdogcatashc", keys), marks)
  expect shows_ring(screen_after("atdogcatashc", "{keys}\r"), rest)
}

test "the screen says what went wrong" {
  expect screen_after("docatg", "at\r").contains("at least 3 letters")
  expect screen_after("docatg", "tac\r").contains("don't read clockwise")
  expect screen_after("docatg", "oca\r").contains("don't know OCA")
  expect screen_after("docatg", undo).contains("nothing to undo")
  expect screen_after("acatsh", "cats\r").contains("No words are left for 2 hungry ants.")
}

test "a word of two letters doesn't count" {
  screen = built_in_screen_after("docatg", "at\r")
  expect screen.contains("A word needs at least 3 letters.") and screen.contains("0 of 6 fed")
  expect shows_ring(screen, "docatg")
}

test "an everyday long word is fed, and undo brings it back" {
  (letters, word, rest, score) = each(
    ("torestchdores", "restore", "stchdo", "7 of 13 fed"),
    ("onmelwhtdchinotableisk", "notable", "onmelwhtdchiisk", "7 of 22 fed"),
  )
  screen = built_in_screen_after(letters, "{word}\r")
  expect screen.contains(score) and shows_ring(screen, rest)
  expect shows_ring(built_in_screen_after(letters, "{word}\r{undo}"), letters)
}

test "an everyday long word is fed, even if it strands an ant" {
  (letters, keys) = ("dbreawhisharekearth", "share\rhike\rwar\r")
  expect shows_ring(built_in_screen_after(letters, keys), "thdbrea")

  screen = built_in_screen_after(letters, "{keys}breath\r")
  expect screen.contains("18 of 19 fed") and shows_ring(screen, "d")
  expect screen.contains("No words are left for 1 hungry ant.")
}

test "a compound is fed whole, or a part at a time" {
  screen = built_in_screen_after("bowrain", each("rainbow\r", "rain\rbow\r"))
  expect screen.contains("Every ant is fed!")
}

test "a swear word is refused like any unknown word, and isn't a way out" {
  (letters, keys) = ("mlgpcralduneemonbicoastor", "dune\rstorm\rlemon\rcoal\rbig\r")
  expect shows_ring(built_in_screen_after(letters, keys), "crap")

  refused = built_in_screen_after(letters, "{keys}crap\r")
  expect refused.contains("The ants don't know CRAP.") and refused.contains("21 of 25 fed")
  expect shows_ring(refused, "crap")

  hinted = built_in_screen_after(letters, "{keys}crap\r{each("?", "??")}")
  expect hinted.contains("This ring can't be emptied now.") and hinted.contains("> _")
}

test "a harmless word is fed, though a rude one inside it isn't" {
  refused = built_in_screen_after("grass", "ass\r")
  expect refused.contains("The ants don't know ASS.") and shows_ring(refused, "grass")
  expect built_in_screen_after("grass", "ass\rgrass\r").contains("Every ant is fed!")
}

test "a small window says how much room it needs" {
  expect screen_after("docatg", "", each((63, 24), (80, 23))).contains("need 64 by 24")
  expect screen_after("docatg", "", each((64, 24), (300, 100))).contains("(D)")
}

test "the keys still work in a window that's too small" {
  var driver = Driver.on_ring("docatg", (20, 5))
  _ = driver.press("cat\r")
  driver.session.resize((80, 24))
  expect shows_ring(driver.press(""), "dog")
}

test "in the smallest window, nothing hides an ant as the largest ring is emptied" {
  (word, count) = each(("cat", 10), ("stranded", 3))
  letters = word.repeat(count).pad_end(30, 'x')
  var driver = Driver.new(App.with_ring(Frozen.of(Lexicon.new(word, "xxxxxx")), letters), (64, 24))
  var screen = driver.press("")
  for _ in 0..count {
    letters_left = driver.stage.app.game.letters()
    expect is_same_ring(read_clockwise(picture(screen, columns: 64)), letters_left)
    has_copies = ring.find(letters_left, word).size > 1
    screen = driver.press(if has_copies { "{word}\r\r" } else { "{word}\r" })
  }

  expect screen.contains("{count * word.size} of 30 fed")
}

test "a player's ring of any size reads from the top, in the smallest window" {
  size = each(3..=30)
  letters = ["cat", "frog", "horse"][size % 3] + "doghenpigcowfoxowlbeeantelk"[..(size / 3 - 1) * 3]
  animals = Frozen.of(Lexicon.new("cat frog horse dog hen pig cow fox owl bee ant elk", ""))
  app = App.on_own_ring(animals, letters, 1, 0) else panic("it was refused")
  screen = Driver.new(app, (64, 24)).press("")
  expect read_from_top(screen, columns: 64) == letters and screen.contains("0 of {size} fed")
}

test "every ant has its own head and body, on a ring of any size, in a small or a large window" {
  size = each(3..=30)
  app = App.with_ring(Frozen.of(Lexicon.new("aaa aaaa aaaaa", "")), "a".repeat(size))
  expect fixtures.shows_whole_ants(
    Driver.new(app, each((64, 24), (120, 40))).press("").lines(),
    size,
  )
}

test "the end of a very long word stays in sight" {
  expect screen_after("docatg", "{"x".repeat(200)}end").contains("XEND_")
}

test "? gives a nudge, then the word, or the way back" {
  screen = screen_after("acatsh", "?")
  expect screen.contains("Try 3 letters from \{C}.") and screen.count("\{C}") == 2
  expect screen_after("acatsh", "??").contains("> CAT_")
  expect screen_after("acatsh", "??\r??\r").contains("Every ant is fed!")
  expect screen_after("acatsh", "cats\r?").contains("Undo 1 word with")
}

test "a hint says how long its word is, even across the end of the list" {
  screen = screen_after("tsca", "?")
  expect screen.contains("Try 4 letters from \{C}.") and shows_marks(screen, "(t)(s)\{c}(a)")
  expect shows_marks(screen_after("tsca", "??"), "<t><s><c><a>")
}

test "refused words and keys with nothing to do cost no star" {
  idle = "tac\r\r\t{backspace}{each(undo, restart)}"
  expect screen_after("docatg", idle).contains("There's nothing to undo.")

  won = screen_after("docatg", "{idle}cat\rdog\r")
  expect won.contains("Every ant is fed!") and won.contains("★★★ 3 stars")
  expect screen_after("docatg", "{idle}cat\rdog\r?") == won
}

test "a word that strands ants is free, but undoing it costs a star" {
  stranded = built_in_screen_after("docatg", "doc\r")
  expect shows_ring(stranded, "atg") and stranded.contains("★★★ 3 stars")
  expect built_in_screen_after("docatg", "doc\r{undo}").contains("★★☆ 2 stars")

  won = built_in_screen_after("docatg", "doc\r{undo}cat\rdog\r")
  expect won.contains("Every ant is fed!") and won.contains("★★☆ 2 stars")
}

test "Ctrl-R undoes every word at once, for the cost of one undo" {
  letters = "dbreawhisharekearth"
  screen = built_in_screen_after(letters, "share\rhike\rwar\r{restart}")
  expect shows_ring(screen, letters) and screen.contains("0 of 19 fed")
  expect screen == built_in_screen_after(letters, "").replace("★★★ 3", "★★☆ 2")
  expect screen_after("docatg", "??{escape}cat\r{restart}").contains("★☆☆ 1 star ")
}

test "a mark or a dead end leaves two stars, and a spelled word leaves one" {
  marked = built_in_screen_after("docatg", "?")
  expect shows_marks(marked, "(d)(o)\{c}(a)(t)(g)") and marked.contains("★★☆ 2 stars")
  expect screen_after("acatsh", "cats\r??").contains("★★☆ 2 stars")
  expect screen_after("docatg", "?cat\r{undo}?cat\r?dog\r").contains("★★☆ 2 stars")

  spelled = built_in_screen_after("docatg", "??")
  expect spelled.contains("> CAT_") and spelled.contains("★☆☆ 1 star ")
  expect screen_after("docatg", "??{escape}").contains("★☆☆ 1 star ")
  expect screen_after("docatg", "??\r{undo}?").contains("★☆☆ 1 star ")
  expect screen_after("docatg", "??{new_ring}").contains("★★★ 3 stars")
}

fn listed(screen: Str) -> List<Text> {
  screen.lines().filter(line => line.contains("Level ")).map(line => "{line.trim()}")
}

test "the list starts on the present level, and the ring's keys do nothing there" {
  app = App.new(Frozen.of(words.built_in()), 6, 42)
  screen = Driver.new(app, (64, 24)).press(open_list)
  expect listed(screen).size == 6 and listed(screen).all(row => row.ends_with("☆☆☆ 0 stars"))
  expect listed(screen)[5].starts_with("> Level 6") and screen.contains("Total: 0 stars")

  keys = "{each("", "row\r", "row\r?ar")}"
  idle = "x?? \t{backspace}{undo}{restart}{new_ring}{open_list}"
  back = each("\r", "\n", "{up}{escape}")
  expect Driver.new(app, (64, 24)).press("{keys}{open_list}{idle}{back}")
    == Driver.new(app, (64, 24)).press(keys)
}

test "each way to a level deals its next ring" {
  win = "??\r??\r"
  (keys, level, place) = each(
    ("{open_list}{up}\r", 1, 0),
    ("{open_list}{up}\r{open_list}{down}\r", 2, 1),
    ("{open_list}{up}\r{new_ring}{open_list}{down}\r{open_list}{up}\r", 1, 2),
    ("{new_ring}{open_list}{up}\r{win}\r", 2, 2),
    ("{win}{open_list}\r", 2, 1),
    ("{win}{open_list}{down}\r", 3, 0),
    ("{win}{undo}{open_list}{down}\r", 3, 0),
  )
  var driver = Driver.new(App.with_ring(lexicon(), "docatg", level: 2))
  screen = driver.press(keys)
  expect driver.stage.app.game == Game.new(levels.in_series(lexicon(), 0, level, place))
  expect screen.contains("Level {level}") and screen.contains("★★★ 3 stars")
}

test "a long list scrolls, and shows the cursor wherever it is" {
  level = each(1..=40)
  keys = "{open_list}{up.repeat(50)}{down.repeat(level - 1)}"
  screen = Driver.new(App.with_ring(lexicon(), "docatg", level: 40), (64, 24)).press(keys)
  rows = listed(screen)
  expect rows.size == 17 and screen.contains("> Level {"{level}".pad_start(2)} ")
  expect screen.contains("↑ more") == not rows[0].contains("Level  1 ")
  expect screen.contains("↓ more") == not rows[16].contains("Level 40 ")
}

test "quitting works in the list" {
  var driver = Driver.on_ring("docatg")
  _ = driver.press("{open_list}{each(quit, interrupt)}")
  expect driver.session.has_quit()
}

test "each change is saved once, and other keys save nothing" {
  var driver = Driver.on_ring("docatg", (64, 24))
  _ = driver.next_frame("tac\r{undo}{restart}{open_list}\rca")
  expect driver.saves.is_empty()
  _ = driver.next_frame("t\r??\r{undo}{restart}{new_ring}")
  expect driver.saves.map(saved => (saved.game.meals.size, saved.worth))
    == [(1, 3), (1, 2), (1, 1), (2, 1), (1, 1), (0, 1), (0, 3)]
}

test "after a save fails, every screen says so until a later change is saved" {
  var driver = Driver.on_ring("docatg", each((64, 24), (20, 5), (9, 1)))
  expect not driver.next_frame("cat\r{undo}").text().contains("Not saved")
  driver.is_disk_full = true
  expect driver.next_frame("cat\r").text().contains("Not saved")
    and driver.stage.app.game.meals.size == 1
  driver.is_disk_full = false
  for key in ["x", "\r", open_list, escape] {
    expect driver.next_frame(key).text().contains("Not saved")
  }

  // This goes back to the very journey that was last saved.
  expect not driver.next_frame(undo).text().contains("Not saved")
}

test "whatever is pressed, the journey that's shown is saved, or the screen says that it isn't" (
  steps: [(u8, Bool); 16],
) {
  set_time_limit(120s)
  familiar = Frozen.of(Lexicon.new(model.familiar, model.rare))
  var driver = Driver.new(App.with_ring(familiar, three_ants), (64, 24))
  driver.saves.push(driver.stage.app.journey())
  for (choice, is_disk_full) in steps {
    driver.is_disk_full = is_disk_full
    screen = driver.next_frame(turns[choice % turns.size].join("")).text()
    expect screen.contains("Not saved") or driver.saves.last() == driver.stage.app.journey()
  }
}

test "everything fits the smallest window with 30 ants" {
  letters = "cat".repeat(10)
  var driver = Driver.new(App.with_ring(lexicon(), letters, level: 100), (64, 24))
  driver.is_disk_full = true
  screen = driver.press("?")
  expect is_same_ring(read_clockwise(picture(screen, columns: 64)), letters)
  for part in [
    " Ants Around the Syrup ",
    " ★★☆ 2 stars ",
    " 0 of 30 fed",
    " Level 100 ",
    " Not saved ",
    " ╭──→ ",
    " Enter feed  ? hint  ^U undo  ^R restart",
    " ^N new ring  ^P levels  ^Q quit",
  ] {
    expect screen.contains(part)
  }
}

test "whatever was pressed, undo and the hints still win the ring" (presses: List<u8>) {
  keys = ["cat", "cats", "dog", "ash", "x", "\r", "\r", "\t", left, backspace, "?", undo]
  var driver = Driver.on_ring("dacatshogcat")
  for press in presses.first_items(30) {
    screen = driver.press(keys[press % keys.size])
    expect screen.contains("Every ant is fed!") == driver.stage.app.game.ants.is_empty()
    if driver.stage.app.game.is_won() { break }
    expect shows_ring(screen, driver.stage.app.game.letters())
  }

  expect shows_ring(driver.press(undo.repeat(4)), "dacatshogcat")
  while not driver.stage.app.game.is_won() {
    fed = driver.stage.app.game.meals.size
    _ = driver.press("??\r")
    expect driver.stage.app.game.meals.size == fed + 1
  }
}

test "fed ants walk away, and then the screen rests" {
  var driver = Driver.on_ring("docatg")
  _ = driver.press("")
  expect shows_ring(driver.next_frame("cat\r").text(), "docatg")
  expect driver.session.next_timeout() is not none
  expect shows_ring(driver.press(""), "dog")
  expect driver.session.next_timeout() is none
}

// Where the letters in reverse video are, which are the chosen ants and the full ones.
fn reversed_letters(frame: Frame) -> List<(Int, Int)> {
  var cells = List<(Int, Int)>()
  for row, runs in frame.runs() {
    var column = 0
    for run in runs {
      for cell in run.text.chars {
        if run.style.reverse and cell is 'A'..='Z' { cells.push((column, row)) }
        column += 1
      }
    }
  }

  cells
}

test "the ants that walk away set out from where the marked ones stood" {
  var driver = Driver.on_ring("atdogcatashc")
  _ = driver.press(each("cat\r", "cat\r\t"))
  marked = reversed_letters(driver.next_frame())
  expect marked.size == 3 and reversed_letters(driver.next_frame("\r")) == marked
}

test "the ants of a ring that's given up don't walk away as if they were fed" {
  var driver = Driver.on_ring("cats")
  _ = driver.press("")
  expect reversed_letters(driver.next_frame(new_ring)).is_empty()
}

test "the full ants parade after a win" {
  var driver = Driver.on_ring("docatg")
  expect driver.press("cat\rdog\r").contains("6 of 6 fed")
  first = driver.wait(1s)
  expect shows_ring(first, "docatg") and driver.wait(walk_time) != first
}

// The real game and the model, which are given the same keys.
type Pair { real: Driver, plain: Model }

fn Pair.new(letters: [u8]) -> Pair {
  app = App.with_ring(Frozen.of(Lexicon.new(model.familiar, model.rare)), letters)
  Pair { real: Driver.new(app), plain: Model { ring: letters } }
}

fn Pair.press(edit self, key: Str) {
  screen = @real.press(key)
  if @plain.cursor is some(cursor) { @follow_in_list(key, cursor) } else { @follow_on_ring(key) }
  if @plain.cursor is none { @compare_ring(screen) } else { @compare_list(screen) }
}

fn Pair.follow_in_list(edit self, key: Str, cursor: Int) {
  match key {
    "\r" => @plain.play(cursor, @real.stage.app.game.dealt)
    keyboard.escape => @plain.cursor = none
    keyboard.right | keyboard.down => @plain.move_cursor(cursor + 1)
    keyboard.left | keyboard.up => @plain.move_cursor(cursor - 1)
    else => {}
  }
}

fn Pair.compare_list(self, screen: Str) {
  expect listed(screen) == @plain.list()
  expect screen.contains("Total: {@plain.bests.sum()} star")
  expect screen.contains("↑ ↓ choose  Enter play  Esc back  ^Q quit")
}

fn Pair.follow_on_ring(edit self, key: Str) {
  (app, typed) = (@real.stage.app, copy @plain.typed)
  match key {
    "\r" | " " => if @plain.ring.is_empty() { @plain.deal(app.game.dealt) } else { @plain.enter() }
    keyboard.backspace => @plain.retype(typed.first_items(max(typed.size - 1, 0)))
    keyboard.escape => @plain.retype([])
    "\t" | keyboard.right | keyboard.down => @plain.choose(1)
    keyboard.shift_tab | keyboard.left | keyboard.up => @plain.choose(-1)
    "?" => @plain.ask_for_hint(app.hint.map(span => (span.start, span.size)))
    keyboard.undo => @plain.undo()
    keyboard.restart => @plain.restart()
    keyboard.new_ring => @plain.deal(app.game.dealt)
    keyboard.open_list => @plain.cursor = @plain.level
    "7" | keyboard.ctrl_a => {}
    else => @plain.retype(typed + key.bytes)
  }
}

fn Pair.compare_ring(edit self, screen: Str) {
  lines = screen.lines().map(line => line.trim())
  expect lines[0].ends_with(" {@plain.score()}") and lines[1].starts_with("Level {@plain.level}")
  expect lines[0].contains(" {@plain.stars()} ")
  for at, word in @plain.fed { expect lines[1 + at].ends_with(word) }
  expect lines[20] == @plain.prompt() and lines[21] == @plain.message()
  expect lines[22] == @plain.key_help() and lines[23] == "^N new ring  ^P levels  ^Q quit"
  if @plain.ring.is_empty() {
    // All the ants come back for the parade.
    expect shows_ring(@real.wait(1s), @plain.earlier[0])
  } else {
    expect shows_marks(screen, @plain.marks())
  }
}

// Some take several keys, so that a short run gets as far as a win or a dead end.
const turns: List<List<Str>> = [
  ["ant", "\r"],
  ["ant", "\r", "\r"],
  ["pan", "\r"],
  ["tea", " "],
  ["pant", "\r"],
  ["?", "?", "\r"],
  ["ant"],
  ["a"],
  ["nte"],
  ["\r"],
  [" "],
  [backspace],
  [escape],
  ["?"],
  ["?"],
  [undo],
  [undo],
  [restart],
  ["7"],
  [ctrl_a],
  ["\t"],
  [right],
  [down],
  [shift_tab],
  [left],
  [up],
  [new_ring],
  [open_list, "\r"],
  [open_list, up, "\r"],
  [open_list, down, "\r"],
  [open_list, "?", escape],
]

// It has ANT three times, and only the one that overlaps PAN and TEA strands anyone.
const three_ants = "antpanteaant"

test "the screen agrees with a plain model after each key" (turn: u8, choices: [u8; 16]) {
  set_time_limit(120s)
  start = turn % three_ants.size
  var pair = Pair.new(three_ants[start..] + three_ants[..start])
  for choice in choices {
    for key in turns[choice % turns.size] { pair.press(key) }
  }
}

test "the screen agrees with the model for every key on each kind of screen" {
  set_time_limit(120s)
  opening = each(
    "",
    "?",
    "ant \r",
    "? ant",
    "? ?",
    "ant \r {left} \r ?",
    "pant \r ?",
    "pant \r ant \r \r ant \r ?",
    "pant \r ant \r \r ant \r",
    "? ? \r ? ? \r ? ? \r ? ? \r",
    "? ? \r ant \r {open_list}",
    "? ? \r ? ? \r ? ? \r ? ? \r {open_list}",
    "? ? \r ? ? \r ? ? \r ? ? \r \r ? {open_list} {up}",
  )
  var pair = Pair.new("nteaantantpa")
  for key in opening.split(' ') {
    if not key.is_empty() { pair.press(key) }
  }

  for key in turns[each(0..turns.size)] { pair.press(key) }
}

test "every ant of a large ring has a head and a body" {
  built_in = Frozen.of(words.built_in())
  (app, count) = each(
    (App.new(built_in, level: 8, seed: 0), 27),
    (App.with_ring(built_in, "catdoghenpigcowfoxowlbeeantelk"), 30),
  )
  screen = Driver.new(app).press("")
  expect fixtures.ring_on(screen).size == count
  expect screen.count("ö") == count and screen.count("ж") == count
}
