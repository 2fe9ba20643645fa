import ./driver { Driver }
import ./fixtures { shows_ring }
import ./keyboard { new_ring }

test "fed ants walk away, and then the screen rests" {
  var driver = Driver.on_ring("docatg")
  _ = driver.press("")
  expect shows_ring(driver.next_frame("cat\r").text(), "docatg")
  expect driver.session.next_timeout() is not none
  expect shows_ring(driver.press(""), "dog")
  expect driver.session.next_timeout() is none
}

// Where the letters in reverse video are, which are the chosen ants and the full ones.
fn reversed_letters(frame: Frame) -> List<(Int, Int)> {
  var cells = List<(Int, Int)>()
  for row, runs in frame.runs() {
    var column = 0
    for run in runs {
      for cell in run.text.chars {
        if run.style.reverse and cell is 'A'..='Z' { cells.push((column, row)) }
        column += 1
      }
    }
  }

  cells
}

test "the ants that walk away set out from where the marked ones stood" {
  var driver = Driver.on_ring("atdogcatashc")
  _ = driver.press(each("cat\r", "cat\r\t"))
  marked = reversed_letters(driver.next_frame())
  expect marked.size == 3 and reversed_letters(driver.next_frame("\r")) == marked
}

test "the ants of a ring that's given up don't walk away as if they were fed" {
  var driver = Driver.on_ring("cats")
  _ = driver.press("")
  expect reversed_letters(driver.next_frame(new_ring)).is_empty()
}

test "the full ants parade after a win" {
  var driver = Driver.on_ring("docatg")
  expect driver.press("cat\rdog\r").contains("6 of 6 fed")
  first = driver.wait(1s)
  expect shows_ring(first, "docatg") and driver.wait(walk_time) != first
}
