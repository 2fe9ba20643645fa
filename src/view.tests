// These check that everything fits the window.
import ./driver { Driver, screen_after }
import ./fixtures {
  is_same_ring, lexicon, picture, read_clockwise, read_from_top, ring_on, shows_whole_ants,
}
import ./ring
import ./words { Lexicon }

test "a small window says how much room it needs" {
  expect screen_after("docatg", "", each((63, 24), (80, 23))).contains("need 64 by 24")
  expect screen_after("docatg", "", each((64, 24), (300, 100))).contains("(D)")
}

test "everything fits the smallest window with 30 ants" {
  letters = "cat".repeat(10)
  var driver = Driver.new(App.on_solvable_ring(lexicon(), letters, level: 100), (64, 24))
  driver.is_disk_full = true
  screen = driver.press("?")
  expect is_same_ring(read_clockwise(picture(screen, columns: 64)), letters)
  for part in [
    " Ants Around the Syrup ",
    " ★★☆ 2 stars ",
    " 0 of 30 fed",
    " Level 100 ",
    " Not saved ",
    " ╭──→ ",
    " Enter feed  ? hint  ^U undo  ^R restart",
    " ^N new ring  ^P levels  ^Q quit",
  ] {
    expect screen.contains(part)
  }
}

test "in the smallest window, nothing hides an ant as the largest ring is emptied" {
  (word, count) = each(("cat", 10), ("stranded", 3))
  letters = word.repeat(count).pad_end(30, 'x')
  var driver =
    Driver.new(App.on_solvable_ring(Frozen.of(Lexicon.new(word, "xxxxxx")), letters), (64, 24))
  var screen = driver.press("")
  for _ in 0..count {
    letters_left = driver.stage.app.game.letters()
    expect is_same_ring(read_clockwise(picture(screen, columns: 64)), letters_left)
    has_copies = ring.find(letters_left, word).size > 1
    screen = driver.press(if has_copies { "{word}\r\r" } else { "{word}\r" })
  }

  expect screen.contains("{count * word.size} of 30 fed")
}

test "the end of a very long word stays in sight" {
  expect screen_after("docatg", "{"x".repeat(200)}end").contains("XEND_")
}

test "a player's ring of any size reads from the top, in the smallest window" {
  size = each(3..=30)
  letters = ["cat", "frog", "horse"][size % 3] + "doghenpigcowfoxowlbeeantelk"[..(size / 3 - 1) * 3]
  animals = Frozen.of(Lexicon.new("cat frog horse dog hen pig cow fox owl bee ant elk", ""))
  app = App.on_ring_if_solvable(animals, letters, 1, 0) else panic("it was refused")
  screen = Driver.new(app, (64, 24)).press("")
  expect read_from_top(screen, columns: 64) == letters and screen.contains("0 of {size} fed")
}

test "every ant has its own head and body, on a ring of any size, in a small or a large window" {
  size = each(3..=30)
  app = App.on_solvable_ring(Frozen.of(Lexicon.new("aaa aaaa aaaaa", "")), "a".repeat(size))
  screen = Driver.new(app, each((64, 24), (120, 40))).press("")
  expect shows_whole_ants(screen.lines(), size)
}

test "so does every ant of a large ring of real words, in the usual window" {
  built_in = Frozen.of(words.built_in())
  (app, count) = each(
    (App.new(built_in, level: 8, seed: 0), 27),
    (App.on_solvable_ring(built_in, "catdoghenpigcowfoxowlbeeantelk"), 30),
  )
  screen = Driver.new(app).press("")
  expect ring_on(screen).size == count and shows_whole_ants(screen.lines(), count)
}
