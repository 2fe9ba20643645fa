// These look at the very next frame, since a change has to be saved before it's shown.
import ./app { App }
import ./comparison { three_ants, turns }
import ./driver { Driver }
import ./keyboard { escape, new_ring, open_list, restart, undo }
import ./model
import ./words { Lexicon }

test "each change is saved once, and other keys save nothing" {
  var driver = Driver.on_ring("docatg", (64, 24))
  _ = driver.next_frame("tac\r{undo}{restart}{open_list}\rca")
  expect driver.saves.is_empty()
  _ = driver.next_frame("t\r??\r{undo}{restart}{new_ring}")
  expect driver.saves.map(saved => (saved.game.meals.size, saved.worth))
    == [(1, 3), (1, 2), (1, 1), (2, 1), (1, 1), (0, 1), (0, 3)]
}

test "after a save fails, every screen says so until a later change is saved" {
  var driver = Driver.on_ring("docatg", each((64, 24), (20, 5), (9, 1)))
  expect not driver.next_frame("cat\r{undo}").text().contains("Not saved")
  driver.is_disk_full = true
  expect driver.next_frame("cat\r").text().contains("Not saved")
    and driver.stage.app.game.meals.size == 1
  driver.is_disk_full = false
  for key in ["x", "\r", open_list, escape] {
    expect driver.next_frame(key).text().contains("Not saved")
  }

  // This goes back to the very journey that was last saved.
  expect not driver.next_frame(undo).text().contains("Not saved")
}

test "whatever is pressed, the journey that's shown is saved, or the screen says that it isn't" (
  steps: [(u8, Bool); 16],
) {
  set_time_limit(120s)
  familiar = Frozen.of(Lexicon.new(model.familiar, model.rare))
  var driver = Driver.new(App.on_solvable_ring(familiar, three_ants), (64, 24))
  driver.saves.push(driver.stage.app.journey())
  for (choice, is_disk_full) in steps {
    driver.is_disk_full = is_disk_full
    screen = driver.next_frame(turns[choice % turns.size].join("")).text()
    expect screen.contains("Not saved") or driver.saves.last() == driver.stage.app.journey()
  }
}
