import ./app { App }
import ./driver { Driver }
import ./fixtures { level_rows, lexicon }
import ./game { Game }
import ./keyboard { backspace, down, escape, new_ring, open_list, restart, undo, up }
import ./words

test "the list starts on the present level, and the ring's keys do nothing there" {
  app = App.new(Frozen.of(words.built_in()), 6, 42)
  screen = Driver.new(app, (64, 24)).press(open_list)
  expect level_rows(screen).size == 6
    and level_rows(screen).all(row => row.ends_with("☆☆☆ 0 stars"))
  expect level_rows(screen)[5].starts_with("> Level 6") and screen.contains("Total: 0 stars")

  keys = "{each("", "row\r", "row\r?ar")}"
  idle = "x?? \t{backspace}{undo}{restart}{new_ring}{open_list}"
  back = each("\r", "\n", "{up}{escape}")
  expect Driver.new(app, (64, 24)).press("{keys}{open_list}{idle}{back}")
    == Driver.new(app, (64, 24)).press(keys)
}

test "each way to a level deals its next ring" {
  win = "??\r??\r"
  (keys, level, place) = each(
    ("{open_list}{up}\r", 1, 0),
    ("{open_list}{up}\r{open_list}{down}\r", 2, 1),
    ("{open_list}{up}\r{new_ring}{open_list}{down}\r{open_list}{up}\r", 1, 2),
    ("{new_ring}{open_list}{up}\r{win}\r", 2, 2),
    ("{win}{open_list}\r", 2, 1),
    ("{win}{open_list}{down}\r", 3, 0),
    ("{win}{undo}{open_list}{down}\r", 3, 0),
  )
  var driver = Driver.new(App.on_solvable_ring(lexicon(), "docatg", level: 2))
  screen = driver.press(keys)
  expect driver.stage.app.game == Game.new(levels.in_series(lexicon(), 0, level, place))
  expect screen.contains("Level {level}") and screen.contains("★★★ 3 stars")
}

test "a long list scrolls, and shows the cursor wherever it is" {
  level = each(1..=40)
  keys = "{open_list}{up.repeat(50)}{down.repeat(level - 1)}"
  screen = Driver.new(App.on_solvable_ring(lexicon(), "docatg", level: 40), (64, 24)).press(keys)
  rows = level_rows(screen)
  expect rows.size == 17 and screen.contains("> Level {"{level}".pad_start(2)} ")
  expect screen.contains("↑ more") == not rows[0].contains("Level  1 ")
  expect screen.contains("↓ more") == not rows[16].contains("Level 40 ")
}
