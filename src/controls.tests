import ./driver { Driver, screen_after }
import ./fixtures { lexicon, shows_ring }
import ./game { Game }
import ./keyboard {
  backspace, ctrl_h, down, interrupt, left, new_ring, open_list, quit, right, undo, up,
}

test "every letter can be typed" {
  alphabet = "abcdefghijklmnopqrstuvwxyz"
  screen = screen_after("docatg", each(alphabet, alphabet.upper_ascii()))
  expect screen.contains("> ABCDEFGHIJKLMNOPQRSTUVWXYZ_")
}

test "a key does the same however the terminal sends it" {
  (usual, other) = each(
    (backspace, ctrl_h),
    ("\r", "\n"),      // Enter, on the keypad under tmux
    ("\r", "\x1bOM"),  // This and the rest are sent in application mode.
    (up, "\x1bOA"),
    (down, "\x1bOB"),
    (right, "\x1bOC"),
    (left, "\x1bOD"),
  )

  // With a copy of the word on offer, each of these keys changes the screen.
  (letters, keys) = ("catdogcatashcat", "cat\r")
  screen = screen_after(letters, "{keys}{other}")
  expect screen == screen_after(letters, "{keys}{usual}") and screen != screen_after(letters, keys)
}

test "Backspace works where it's sent as Ctrl-H, and Enter as a line feed" {
  expect screen_after("docatg", "catx{ctrl_h}\n").contains("3 of 6 fed")
}

test "Ctrl-N deals a ring at the same level, which can't be undone" {
  var driver = Driver.new(App.on_solvable_ring(lexicon(), "docatg", level: 2))
  screen = driver.press("{each("", "cat\r", "?", "??", "ca")}{new_ring}")
  fresh = Game.new(levels.in_series(lexicon(), seed: 0, level: 2, place: 1))
  expect driver.stage.app.game == fresh and fresh.dealt.size == 9
  expect shows_ring(screen, fresh.dealt) and screen.contains("Level 2")
  expect screen.contains("> _") and screen.contains("Type a word")

  expect driver.press(undo).contains("nothing to undo")
  expect driver.stage.app.game == fresh
}

test "after a win, Enter, Space and Ctrl-N all go up one level" {
  screen = screen_after("docatg", "cat\rdog\r{each("\r", " ", new_ring)}")
  expect screen.contains("Level 2") and screen.contains("0 of 9 fed")
}

test "quitting works in the list" {
  var driver = Driver.on_ring("docatg")
  _ = driver.press("{open_list}{each(quit, interrupt)}")
  expect driver.session.has_quit()
}

test "the keys still work in a window that's too small" {
  var driver = Driver.on_ring("docatg", (20, 5))
  _ = driver.press("cat\r")
  driver.session.resize((80, 24))
  expect shows_ring(driver.press(""), "dog")
}
