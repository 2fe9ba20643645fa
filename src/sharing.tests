// How a game keeps its journey safe from other games, and from changes to its file.
import file_details
import io
import server/scenarios {
  becomes_true, main_host, read_file_bytes, remove_file, start_command, write_file,
}
import ./fixtures { some_journey }
import ./machine {
  bobs_journey, is_refused_as_in_use, link, on_machine, press, saved_in, screen_of, start_game,
  stop,
}

// Two words empty any ring of level 1, and the last Enter goes on to level 2.
const win_by_hints = "??\r??\r\r"

fn level_and_stars(file: Str) -> (Int, Int) {
  saved = saved_in(file)
  (saved.level, saved.progress.total_stars())
}

// Locks

test "a journey is in use until its game is killed, and another one isn't" with scenarios {
  on_machine([("ann", some_journey())], () => {
    first = start_game()
    _ = press(first, "cat\r")  // A save mustn't let go of it.
    before = read_file_bytes("ann")
    expect start_game().exit_code() == 1 and read_file_bytes("ann") == before

    other = start_game("bob")
    expect press(other, "?").contains("2 stars") and press(first, "").contains("3 stars")
    stop(first, :kill)
    third = start_game()
    expect screen_of(third).contains("3 of 6 fed")
    for game in [other, third] { stop(game, :quit) }
  })
}

test "a player's own ring is won while the journey is in use, and leaves it alone" with scenarios {
  on_machine([], () => {
    first = start_command("", has_terminal: true)
    expect press(first, "?").contains("2 stars")
    before = read_file_bytes(".ants-journey") else panic("there's no journey")

    own = start_command("--ring docatg", has_terminal: true)
    expect press(own, "cat\rdog\r").contains("Every ant is fed!")
    expect press(own, "\r").contains("Level 2")
    for game in [own, first] { stop(game, :quit) }
    expect read_file_bytes(".ants-journey") == before
  })
}

test "of two games that start a new journey at once, just one plays" with scenarios {
  set_time_limit(120s)
  on_machine([], () => {
    games = simulate(only: [], () => {
      started = List.filled_by(2, _ => start_command("--save ann", has_terminal: true))

      // The simulation may start either one late.
      expect becomes_true(1m, () => started.all(game => {
        game.exit_code() is not none or screen_of(game).contains("Level 1")
      }))

      started
    })

    expect games.count(game => game.exit_code() == 1) == 1
    stop(games.first_where(game => game.exit_code() is none) else panic("neither plays"), :quit)
  })
}

test "a game that gets in once the lock file is removed wipes out no stars" with scenarios {
  on_machine([], () => {
    first = start_game()
    remove_file("ann.lock")
    second = start_game()
    expect press(first, win_by_hints).contains("Level 2")
    expect press(second, "?").contains("Not saved")
    for game in [first, second] { stop(game, :quit) }
    expect level_and_stars("ann") == (2, 1)
  })
}

test "of two games that save one journey at once, just one is told that it's kept" with scenarios {
  set_time_limit(120s)
  on_machine([("ann", some_journey())], () => {
    first = start_game()
    remove_file("ann.lock")
    second = start_game()
    simulate(only: [], () => {
      first.type_text("cat\r")
      second.type_text("?")
      expect becomes_true(1m, () => {
        screen_of(first).contains("3 of 6 fed") and screen_of(second).contains("2 stars")
      })
    })

    is_firsts = saved_in("ann").game.meals.size == 1
    expect screen_of(first).contains("Not saved") == not is_firsts
    expect screen_of(second).contains("Not saved") == is_firsts
    for game in [first, second] { stop(game, :quit) }
  })
}

// Links

test "a game keeps to its journey when a link is switched to another" with scenarios {
  // Each has the option, the link, and what follows a player's name in the name of their file.
  (option, name, rest) = each(
    ("--save me", "me", ""),
    ("--save me/journey", "me", "/journey"),
    ("", ".ants-journey", ""),
  )
  (ann, bob) = ("ann{rest}", "bob{rest}")
  files: List<(Str, [u8])> = [(ann, some_journey()), (bob, bobs_journey())]
  on_machine(files, () => {
    link("ann", name)
    game = start_command(option, has_terminal: true)
    expect press(game, "").contains("0 of 6 fed")
    link("bob", name)
    expect press(game, win_by_hints).contains("Level 2")
    stop(game, :quit)
    expect not game.terminal_output().contains("Not saved")
    expect read_file_bytes(bob) == bobs_journey() and level_and_stars(ann) == (2, 1)
  })
}

test "a journey that's started through a link is in use, by either name" with scenarios {
  on_machine([], () => {
    link("real", "ann")
    first = start_game("ann")
    for name in ["ann", "real"] { expect is_refused_as_in_use(start_game(name)) }
    expect press(first, win_by_hints).contains("Level 2")
    stop(first, :quit)
    expect main_host().run_function(() => file_details.link_target("ann")) == "real".bytes
    expect level_and_stars("real") == (2, 1)
  })
}

test "a game doesn't save through a link that takes the place of its file" with scenarios {
  on_machine([("ann", some_journey())], () => {
    game = start_game()
    bobs = each(none, some(some_journey()), some(bobs_journey()))
    if bobs is some(held) { write_file("bob", held) }
    link("bob", "ann")
    expect press(game, "?").contains("Not saved") and read_file_bytes("bob") == bobs
    stop(game, :quit)
  })
}

test "nor through one that takes the place of its folder" with scenarios {
  on_machine([("a/ann", some_journey())], () => {
    game = start_game("a/ann")
    main_host().run_function(() => io.rename("a", "b"))
    link("b", "a")
    expect press(game, "?").contains("Not saved") and read_file_bytes("b/ann") == some_journey()
    stop(game, :quit)
  })
}

// Files that change during a game

test "a journey that's copied over mine during a game is left alone" with scenarios {
  on_machine([("ann", some_journey())], () => {
    game = start_game()
    write_file("ann", bobs_journey())
    expect press(game, "?").contains("Not saved")
    won = press(game, "?\r??\r")
    expect won.contains("Every ant is fed!") and won.contains("Not saved")
    stop(game, :quit)
    expect read_file_bytes("ann") == bobs_journey()
  })
}

test "saving goes on once my journey is put back" with scenarios {
  on_machine([], () => {
    first = start_game()
    backup = read_file_bytes("ann") else panic("there's no journey")
    write_file("ann", "hello")
    expect press(first, "?").contains("Not saved") and read_file_bytes("ann") == "hello".bytes
    write_file("ann", backup)
    expect not press(first, "?").contains("Not saved")
    stop(first, :quit)

    second = start_game()
    expect screen_of(second).contains("★☆☆ 1 star")
    stop(second, :quit)
  })
}

test "a journey that's removed during a game is made again" with scenarios {
  on_machine([("ann", some_journey())], () => {
    game = start_game()
    remove_file("ann")
    expect not press(game, "?").contains("Not saved") and saved_in("ann").worth == 2
    stop(game, :quit)
  })
}
