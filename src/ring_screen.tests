import ./driver { Driver, built_in_screen_after, screen_after }
import ./fixtures { shows_marks, shows_ring }
import ./keyboard { backspace, escape, left, new_ring, restart, undo }

test "the ants light up as a word is typed, in either case" {
  screen = screen_after("docatg", "cAx{backspace}")
  expect screen.contains("[C]") and screen.contains("[A]") and screen.contains("(T)")
  expect screen.contains("> CA_")
  expect screen_after("docatg", "ca{escape}").contains("> _")
}

test "a word leaves the ring for the list, and undo brings it back" {
  screen = screen_after("docatg", "cat\r")
  expect shows_ring(screen, "dog") and screen.contains("3 of 6 fed") and screen.contains("CAT")
  expect screen_after("docatg", "cat\r{undo}")
    == screen_after("docatg", "").replace("★★★ 3", "★★☆ 2")
}

test "the last word wins, and Enter goes on to the next level" {
  expect not screen_after("docatg", "cat\r").contains("Every ant is fed!")
  expect screen_after("docatg", "cat dog\r").contains("Every ant is fed!")
  expect screen_after("docatg", "cat\rdog\r\r").contains("Level 2")
  expect screen_after("docatg", "cat\r{new_ring}").contains("0 of 6 fed")
}

test "with one ant left, nothing on the screen says that it's won" {
  var driver = Driver.on_ring("dogcats")
  screen = driver.press("dog\rcat\r{each("", "\r", " ")}{escape}")
  expect shows_marks(screen, "(s)") and screen.contains("6 of 7 fed") and screen.contains("Level 1")
  expect screen.contains("> _") and not screen.contains("next ring")
}

test "a word that appears twice asks which one" {
  screen = screen_after("catdogcatash", "cat\r")
  expect screen.contains("Which one leaves? This is 1 of 2.") and shows_ring(screen, "catdogcatash")
  expect screen.contains("<C>") and screen.contains("[C]")
  expect shows_ring(screen_after("catdogcatash", "cat\r\r"), "dogcatash")
  expect shows_ring(screen_after("catdogcatash", "cat\r{each("\t", left)}\r"), "catdogash")
}

test "the copy that's marked is the one that leaves, even across the end of the list" {
  (keys, marks, rest) = each(
    ("cat\r", "[a][t](d)(o)(g)<c><a><t>(a)(s)(h)[c]", "atdogashc"),
    ("cat\r\t", "<a><t>(d)(o)(g)[c][a][t](a)(s)(h)<c>", "dogcatash"),
  )
  expect shows_marks(screen_after("atdogcatashc", keys), marks)
  expect shows_ring(screen_after("atdogcatashc", "{keys}\r"), rest)
}

test "the screen says what went wrong" {
  expect screen_after("docatg", "at\r").contains("at least 3 letters")
  expect screen_after("docatg", "tac\r").contains("don't read clockwise")
  expect screen_after("docatg", "oca\r").contains("don't know OCA")
  expect screen_after("docatg", undo).contains("nothing to undo")
  expect screen_after("acatsh", "cats\r").contains("No words are left for 2 hungry ants.")
}

test "a word of two letters doesn't count" {
  screen = built_in_screen_after("docatg", "at\r")
  expect screen.contains("A word needs at least 3 letters.") and screen.contains("0 of 6 fed")
  expect shows_ring(screen, "docatg")
}

test "an everyday long word is fed, and undo brings it back" {
  (letters, word, rest, score) = each(
    ("torestchdores", "restore", "stchdo", "7 of 13 fed"),
    ("onmelwhtdchinotableisk", "notable", "onmelwhtdchiisk", "7 of 22 fed"),
  )
  screen = built_in_screen_after(letters, "{word}\r")
  expect screen.contains(score) and shows_ring(screen, rest)
  expect shows_ring(built_in_screen_after(letters, "{word}\r{undo}"), letters)
}

test "an everyday long word is fed, even if it strands an ant" {
  (letters, keys) = ("dbreawhisharekearth", "share\rhike\rwar\r")
  expect shows_ring(built_in_screen_after(letters, keys), "thdbrea")

  screen = built_in_screen_after(letters, "{keys}breath\r")
  expect screen.contains("18 of 19 fed") and shows_ring(screen, "d")
  expect screen.contains("No words are left for 1 hungry ant.")
}

test "a compound is fed whole, or a part at a time" {
  screen = built_in_screen_after("bowrain", each("rainbow\r", "rain\rbow\r"))
  expect screen.contains("Every ant is fed!")
}

test "a swear word is refused like any unknown word, and isn't a way out" {
  (letters, keys) = ("mlgpcralduneemonbicoastor", "dune\rstorm\rlemon\rcoal\rbig\r")
  expect shows_ring(built_in_screen_after(letters, keys), "crap")

  refused = built_in_screen_after(letters, "{keys}crap\r")
  expect refused.contains("The ants don't know CRAP.") and refused.contains("21 of 25 fed")
  expect shows_ring(refused, "crap")

  hinted = built_in_screen_after(letters, "{keys}crap\r{each("?", "??")}")
  expect hinted.contains("This ring can't be emptied now.") and hinted.contains("> _")
}

test "a harmless word is fed, though a rude one inside it isn't" {
  refused = built_in_screen_after("grass", "ass\r")
  expect refused.contains("The ants don't know ASS.") and shows_ring(refused, "grass")
  expect built_in_screen_after("grass", "ass\rgrass\r").contains("Every ant is fed!")
}

test "? gives a nudge, then the word, or the way back" {
  screen = screen_after("acatsh", "?")
  expect screen.contains("Try 3 letters from \{C}.") and screen.count("\{C}") == 2
  expect screen_after("acatsh", "??").contains("> CAT_")
  expect screen_after("acatsh", "??\r??\r").contains("Every ant is fed!")
  expect screen_after("acatsh", "cats\r?").contains("Undo 1 word with")
}

test "a hint says how long its word is, even across the end of the list" {
  screen = screen_after("tsca", "?")
  expect screen.contains("Try 4 letters from \{C}.") and shows_marks(screen, "(t)(s)\{c}(a)")
  expect shows_marks(screen_after("tsca", "??"), "<t><s><c><a>")
}

test "refused words and keys with nothing to do cost no star" {
  idle = "tac\r\r\t{backspace}{each(undo, restart)}"
  expect screen_after("docatg", idle).contains("There's nothing to undo.")

  won = screen_after("docatg", "{idle}cat\rdog\r")
  expect won.contains("Every ant is fed!") and won.contains("★★★ 3 stars")
  expect screen_after("docatg", "{idle}cat\rdog\r?") == won
}

test "a word that strands ants is free, but undoing it costs a star" {
  stranded = built_in_screen_after("docatg", "doc\r")
  expect shows_ring(stranded, "atg") and stranded.contains("★★★ 3 stars")
  expect built_in_screen_after("docatg", "doc\r{undo}").contains("★★☆ 2 stars")

  won = built_in_screen_after("docatg", "doc\r{undo}cat\rdog\r")
  expect won.contains("Every ant is fed!") and won.contains("★★☆ 2 stars")
}

test "Ctrl-R undoes every word at once, for the cost of one undo" {
  letters = "dbreawhisharekearth"
  screen = built_in_screen_after(letters, "share\rhike\rwar\r{restart}")
  expect shows_ring(screen, letters) and screen.contains("0 of 19 fed")
  expect screen == built_in_screen_after(letters, "").replace("★★★ 3", "★★☆ 2")
  expect screen_after("docatg", "??{escape}cat\r{restart}").contains("★☆☆ 1 star ")
}

test "a mark or a dead end leaves two stars, and a spelled word leaves one" {
  marked = built_in_screen_after("docatg", "?")
  expect shows_marks(marked, "(d)(o)\{c}(a)(t)(g)") and marked.contains("★★☆ 2 stars")
  expect screen_after("acatsh", "cats\r??").contains("★★☆ 2 stars")
  expect screen_after("docatg", "?cat\r{undo}?cat\r?dog\r").contains("★★☆ 2 stars")

  spelled = built_in_screen_after("docatg", "??")
  expect spelled.contains("> CAT_") and spelled.contains("★☆☆ 1 star ")
  expect screen_after("docatg", "??{escape}").contains("★☆☆ 1 star ")
  expect screen_after("docatg", "??\r{undo}?").contains("★☆☆ 1 star ")
  expect screen_after("docatg", "??{new_ring}").contains("★★★ 3 stars")
}

test "whatever was pressed, undo and the hints still win the ring" (presses: List<u8>) {
  keys = ["cat", "cats", "dog", "ash", "x", "\r", "\r", "\t", left, backspace, "?", undo]
  var driver = Driver.on_ring("dacatshogcat")
  for press in presses.first_items(30) {
    screen = driver.press(keys[press % keys.size])
    expect screen.contains("Every ant is fed!") == driver.stage.app.game.ants.is_empty()
    if driver.stage.app.game.is_won() { break }
    expect shows_ring(screen, driver.stage.app.game.letters())
  }

  expect shows_ring(driver.press(undo.repeat(4)), "dacatshogcat")
  while not driver.stage.app.game.is_won() {
    fed = driver.stage.app.game.meals.size
    _ = driver.press("??\r")
    expect driver.stage.app.game.meals.size == fed + 1
  }
}
