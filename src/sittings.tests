// How a journey goes on from one sitting to the next, however a game stops or its disk fails.
import server/scenarios { set_disk_fault }
import ./fixtures { is_same_ring, picture, read_marks, ring_on, some_journey }
import ./game { Game }
import ./journey { Journey }
import ./keyboard { escape, open_list, restart, undo, up }
import ./levels
import ./machine { Stop, on_machine, press, saved_in, screen_of, start_game, stop }
import ./progress { Progress }
import ./words

test "however the game is stopped, all comes back but the half-typed word" with scenarios {
  on_machine([("ann", some_journey())], () => {
    first = start_game()
    expect press(first, "cat\r?do").contains("> DO_")
    stop(first, each(Stop.all))

    second = start_game()
    screen = screen_of(second)
    expect is_same_ring(read_marks(picture(screen)), "\{d}(o)(g)") and screen.contains("> _")
    expect screen.contains("3 of 6 fed") and screen.contains("2 stars")
    expect is_same_ring(ring_on(press(second, undo)), "docatg")
    stop(second, :quit)
  })
}

test "starting again gives back no star" with scenarios {
  on_machine([("ann", some_journey())], () => {
    first = start_game()
    expect press(first, "??{escape}cat\r{restart}").contains("0 of 6 fed")
    stop(first, :quit)
    second = start_game()
    expect screen_of(second).contains("★☆☆ 1 star")
    stop(second, :quit)
  })
}

test "bests and series go on alike, whether or not it's quit between steps" with scenarios {
  set_time_limit(120s)
  (built_in, quits) = (words.built_in(), each(false, true))
  steps: List<(Str, List<Str>, (levels.Level, Size)?)> = [
    ("cat\rdog\r", ["Every ant is fed!", "3 stars"], none),
    (undo, ["3 of 6 fed", "2 stars"], none),
    ("dog\r", ["Every ant is fed!", "2 stars"], none),
    ("\r", ["Level 2", "3 stars"], (2, 0)),
    (open_list, ["Level 1  ★★★", "> Level 2  ☆☆☆", "Total: 3 stars"], none),
    ("{up}\r", ["Level 1", "3 stars"], (1, 1)),
    ("??\r??\r", ["Every ant is fed!", "1 star"], none),
    (open_list, ["> Level 1  ★★★", "Total: 3 stars"], none),
    ("{up}{escape}", ["Every ant is fed!", "1 star"], none),
    ("\r", ["Level 2", "3 stars"], (2, 1)),
  ]
  on_machine([("ann", some_journey())], () => {
    var game = start_game()
    for (keys, parts, dealt) in steps {
      _ = press(game, keys)
      if quits and keys != open_list {
        stop(game, :quit)
        game = start_game()
      }

      screen = screen_of(game)
      for part in parts { expect screen.contains(part) }
      if dealt is some((level, place)) {
        expect is_same_ring(ring_on(screen), levels.in_series(built_in, 0, level, place))
      }
    }

    stop(game, :quit)
  })
}

test "play goes on while the disk fails, and the next save catches up" with scenarios {
  on_machine([("ann", some_journey())], () => {
    first = start_game()
    set_disk_fault(each(:full, :error))
    screen = press(first, "cat\r")
    expect screen.contains("Not saved") and screen.contains("3 of 6 fed")
    set_disk_fault(:ok)
    screen_after = press(first, "?")
    expect not screen_after.contains("Not saved")
    stop(first, :power_cut)

    second = start_game()
    expect screen_of(second) == screen_after
    stop(second, :quit)
  })
}

test "whatever fails during a save, a change that was shown as saved comes back" with scenarios {
  set_time_limit(120s)
  on_machine([("ann", some_journey())], () => {
    first = start_game()
    seen = simulate(() => press(first, "cat\r"))
    stop(first, :power_cut)

    second = start_game()
    screen = screen_of(second)
    is_promised = seen.contains("3 of 6 fed") and not seen.contains("Not saved")
    expect screen.contains("3 of 6 fed") or (screen.contains("0 of 6 fed") and not is_promised)
    stop(second, :quit)
  })
}

test "however far failed saves got, the game still knows the file for its own" with scenarios {
  set_time_limit(120s)
  on_machine([("ann", some_journey())], () => {
    game = start_game()
    for keys in ["?", "?"] {
      set_disk_fault(:error_after(each(0..3)), optional: true)
      _ = press(game, keys)
    }

    set_disk_fault(:ok)
    expect not press(game, "\r").contains("Not saved") and saved_in("ann").game.meals.size == 1
    stop(game, :quit)
  })
}

test "a replaced ring is announced, and saved before any key is pressed" with scenarios {
  // XYZ stands for a word that has left the list.
  var so_far = Progress.new(seed: 0, highest_open: 1)
  so_far.record_win(1, 3)
  _ = so_far.advance(2)
  stale = Journey { progress: so_far, level: 2, game: Game.new("xyz"), worth: 1, hint: none }
  next = levels.in_series(words.built_in(), 0, 2, place: 1)
  on_machine([("ann", journey.encode(stale))], () => {
    for is_first in [true, false] {
      game = start_game()
      screen = screen_of(game)
      expect screen.contains("your ring was replaced") == is_first
      expect is_same_ring(ring_on(screen), next) and screen.contains("3 stars")
      expect press(game, open_list).contains("Level 1  ★★★")
      stop(game, :kill)
    }
  })
}
