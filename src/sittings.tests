// These run whole games on a simulated machine, where they can overlap, be killed and lose power.
import file_details
import io
import system
import server/scenarios {
  HostProcess, becomes_true, main_host, power_loss, read_file_bytes, remove_file, set_disk_fault,
  start_command, wait, write_file,
}
import ./fixtures { is_same_ring, last_drawn, picture, read_marks, ring_on, some_journey }
import ./game { Game }
import ./journey { Journey }
import ./keyboard { escape, interrupt, new_ring, open_list, quit, restart, undo, up }
import ./levels
import ./main
import ./progress { Progress }
import ./words

// Returns the screen once the ants have stopped walking.
fn press(game: HostProcess, keys: Str) -> Text {
  game.type_text(keys)
  wait(1s)
  screen_of(game)
}

fn screen_of(game: HostProcess) -> Text { last_drawn(game.terminal_output()) }

fn start_game(file: Str = "ann") -> HostProcess {
  game = start_command("--save {file}", has_terminal: true)
  wait(1s)
  game
}

fn with_journey(saved: [u8], story: fn()) {
  scenarios.run(main.main, autostart: false, files: [("ann", saved)], story)
}

type Stop = quit | interrupt | hang_up | kill | power_cut

fn stop(game: HostProcess, how: Stop) {
  match how {
    :quit => game.type_text(quit)
    :interrupt => game.type_text(interrupt)
    :hang_up => game.signal(:hup)
    :kill => game.signal(:kill)
    :power_cut => power_loss()
  }

  expect game.wait_for_exit(10s) is not none
}

test "however the game is stopped, all comes back but the half-typed word" with scenarios {
  with_journey(some_journey(), () => {
    first = start_game()
    expect press(first, "cat\r?do").contains("> DO_")
    stop(first, each(Stop.all))

    second = start_game()
    screen = screen_of(second)
    expect is_same_ring(read_marks(picture(screen)), "\{d}(o)(g)") and screen.contains("> _")
    expect screen.contains("3 of 6 fed") and screen.contains("2 stars")
    expect is_same_ring(ring_on(press(second, undo)), "docatg")
    stop(second, :quit)
  })
}

test "starting again gives back no star" with scenarios {
  with_journey(some_journey(), () => {
    first = start_game()
    expect press(first, "??{escape}cat\r{restart}").contains("0 of 6 fed")
    stop(first, :quit)
    second = start_game()
    expect screen_of(second).contains("★☆☆ 1 star")
    stop(second, :quit)
  })
}

test "bests and series go on alike, whether or not it's quit between steps" with scenarios {
  set_time_limit(120s)
  (built_in, quits) = (words.built_in(), each(false, true))
  steps: List<(Str, List<Str>, (levels.Level, Size)?)> = [
    ("cat\rdog\r", ["Every ant is fed!", "3 stars"], none),
    (undo, ["3 of 6 fed", "2 stars"], none),
    ("dog\r", ["Every ant is fed!", "2 stars"], none),
    ("\r", ["Level 2", "3 stars"], (2, 0)),
    (open_list, ["Level 1  ★★★", "> Level 2  ☆☆☆", "Total: 3 stars"], none),
    ("{up}\r", ["Level 1", "3 stars"], (1, 1)),
    ("??\r??\r", ["Every ant is fed!", "1 star"], none),
    (open_list, ["> Level 1  ★★★", "Total: 3 stars"], none),
    ("{up}{escape}", ["Every ant is fed!", "1 star"], none),
    ("\r", ["Level 2", "3 stars"], (2, 1)),
  ]
  with_journey(some_journey(), () => {
    var game = start_game()
    for (keys, parts, dealt) in steps {
      _ = press(game, keys)
      if quits and keys != open_list {
        stop(game, :quit)
        game = start_game()
      }

      screen = screen_of(game)
      for part in parts { expect screen.contains(part) }
      if dealt is some((level, place)) {
        expect is_same_ring(ring_on(screen), levels.in_series(built_in, 0, level, place))
      }
    }

    stop(game, :quit)
  })
}

test "a journey is in use until its game is killed, and another one isn't" with scenarios {
  with_journey(some_journey(), () => {
    first = start_game()
    _ = press(first, "cat\r")  // A save mustn't let go of it.
    before = read_file_bytes("ann")
    expect start_game().exit_code() == 1 and read_file_bytes("ann") == before

    other = start_game("bob")
    expect press(other, "?").contains("2 stars") and press(first, "").contains("3 stars")
    stop(first, :kill)
    third = start_game()
    expect screen_of(third).contains("3 of 6 fed")
    for game in [other, third] { stop(game, :quit) }
  })
}

test "a player's own ring is won while the journey is in use, and leaves it alone" with scenarios {
  scenarios.run(main.main, autostart: false, settings: ["HOME=."], () => {
    first = start_command("", has_terminal: true)
    expect press(first, "?").contains("2 stars")
    before = read_file_bytes(".ants-journey") else panic("there's no journey")

    own = start_command("--ring docatg", has_terminal: true)
    expect press(own, "cat\rdog\r").contains("Every ant is fed!")
    expect press(own, "\r").contains("Level 2")
    for game in [own, first] { stop(game, :quit) }
    expect read_file_bytes(".ants-journey") == before
  })
}

test "of two games that start a new journey at once, just one plays" with scenarios {
  set_time_limit(120s)
  scenarios.run(main.main, autostart: false, () => {
    games = simulate(only: [], () => {
      started = List.filled_by(2, _ => start_command("--save ann", has_terminal: true))

      // The simulation may start either one late.
      expect becomes_true(1m, () => started.all(game => {
        game.exit_code() is not none or screen_of(game).contains("Level 1")
      }))

      started
    })

    expect games.count(game => game.exit_code() == 1) == 1
    stop(games.first_where(game => game.exit_code() is none) else panic("neither plays"), :quit)
  })
}

test "play goes on while the disk fails, and the next save catches up" with scenarios {
  with_journey(some_journey(), () => {
    first = start_game()
    set_disk_fault(each(:full, :error))
    screen = press(first, "cat\r")
    expect screen.contains("Not saved") and screen.contains("3 of 6 fed")
    set_disk_fault(:ok)
    screen_after = press(first, "?")
    expect not screen_after.contains("Not saved")
    stop(first, :power_cut)

    second = start_game()
    expect screen_of(second) == screen_after
    stop(second, :quit)
  })
}

test "whatever fails during a save, a change that was shown as saved comes back" with scenarios {
  set_time_limit(120s)
  with_journey(some_journey(), () => {
    first = start_game()
    seen = simulate(() => press(first, "cat\r"))
    stop(first, :power_cut)

    second = start_game()
    screen = screen_of(second)
    is_promised = seen.contains("3 of 6 fed") and not seen.contains("Not saved")
    expect screen.contains("3 of 6 fed") or (screen.contains("0 of 6 fed") and not is_promised)
    stop(second, :quit)
  })
}

test "a replaced ring is announced, and saved before any key is pressed" with scenarios {
  // XYZ stands for a word that has left the list.
  var so_far = Progress.new(seed: 0, highest_open: 1)
  so_far.record_win(1, 3)
  _ = so_far.advance(2)
  stale = Journey { progress: so_far, level: 2, game: Game.new("xyz"), worth: 1, hint: none }
  next = levels.in_series(words.built_in(), 0, 2, place: 1)
  with_journey(journey.encode(stale), () => {
    for is_first in [true, false] {
      game = start_game()
      screen = screen_of(game)
      expect screen.contains("your ring was replaced") == is_first
      expect is_same_ring(ring_on(screen), next) and screen.contains("3 stars")
      expect press(game, open_list).contains("Level 1  ★★★")
      stop(game, :kill)
    }
  })
}

// Two words empty any ring of level 1, and the last Enter goes on to level 2.
const win_by_hints = "??\r??\r\r"

// Bob is on level 4, with 3 stars.
fn bobs_journey() -> List<u8> {
  var so_far = Progress.new(seed: 1, highest_open: 1)
  for level in 1..=3 { so_far.record_win(level, 1) }
  game = Game.new("catdog")
  journey.encode(Journey { progress: so_far, level: 4, game, worth: 3, hint: none })
}

fn saved_in(file: Str) -> Journey {
  journey.decode(read_file_bytes(file) else []) else panic("{file} has no journey")
}

fn level_and_stars(file: Str) -> (Int, Int) {
  saved = saved_in(file)
  (saved.level, saved.progress.total_stars())
}

// As `ln -sfn` does.
fn link(target: Str, name: Str) {
  main_host().run_function(() => {
    io.remove(system.any_path(name))
    file_details.make_symlink(system.any_path(target), system.any_path(name))
  })
}

test "a game keeps to its journey when a link is switched to another" with scenarios {
  // Each has the option, the link, and what follows a player's name in the name of their file.
  (option, name, rest) = each(
    ("--save me", "me", ""),
    ("--save me/journey", "me", "/journey"),
    ("", ".ants-journey", ""),
  )
  (ann, bob) = ("ann{rest}", "bob{rest}")
  files: List<(Str, [u8])> = [(ann, some_journey()), (bob, bobs_journey())]
  scenarios.run(main.main, autostart: false, settings: ["HOME=."], files: files, () => {
    link("ann", name)
    game = start_command(option, has_terminal: true)
    expect press(game, "").contains("0 of 6 fed")
    link("bob", name)
    expect press(game, win_by_hints).contains("Level 2")
    stop(game, :quit)
    expect not game.terminal_output().contains("Not saved")
    expect read_file_bytes(bob) == bobs_journey() and level_and_stars(ann) == (2, 1)
  })
}

fn is_refused_as_in_use(game: HostProcess) -> Bool {
  game.exit_code() == 1 and game.terminal_output().contains("another game is using it")
}

test "a journey that's started through a link is in use, by either name" with scenarios {
  scenarios.run(main.main, autostart: false, () => {
    link("real", "ann")
    first = start_game("ann")
    for name in ["ann", "real"] { expect is_refused_as_in_use(start_game(name)) }
    expect press(first, win_by_hints).contains("Level 2")
    stop(first, :quit)
    expect main_host().run_function(() => file_details.link_target("ann")) == "real".bytes
    expect level_and_stars("real") == (2, 1)
  })
}

type Player = ann | bob

fn Player.file(self) -> Text { "{@name}/journey" }

// The ways to name a journey. All the links lead to one player's at a time.
type Route = direct(Player) | linked_file | linked_folder | link_to_link

// What can be done to a player's files from outside the game.
type Meddling = nothing | remove | remove_lock | restore_backup | copy_another

// Something happens to the files, another game starts, and each running game makes a move.
data Round { linked: Player, meddling: Meddling, victim: Player, route: Route, oldest_quits: Bool }

// A running game, the player whose journey it started on, and what it last read or saved there.
data Sitting { game: HostProcess, player: Player, last_seen: List<u8>?, has_lock: Bool = true }

fn meddle(edit running: List<Sitting>, how: Meddling, victim: Player) {
  match how {
    :nothing => {}
    :remove => remove_file(victim.file())
    :remove_lock => {
      remove_file("{victim.file()}.lock")
      for edit sitting in running {
        if sitting.player == victim { sitting.has_lock = false }
      }
    }
    :restore_backup => write_file(victim.file(), some_journey())
    :copy_another => write_file(victim.file(), bobs_journey())
  }
}

fn start_round(edit running: List<Sitting>, round: Round) {
  if round.oldest_quits and not running.is_empty() { stop(running.remove(0).game, :quit) }
  link(round.linked.file(), "mine")
  link(round.linked.name, "me")
  meddle(edit running, round.meddling, round.victim)

  (name, player): (Text, Player) = match round.route {
    :direct(named) => (named.file(), named)
    :linked_file => ("mine", round.linked)
    :linked_folder => ("me/journey", round.linked)
    :link_to_link => ("far", round.linked)
  }

  game = start_game(name)
  expect is_refused_as_in_use(game)
    == running.any(other => other.player == player and other.has_lock)
  if game.exit_code() is none {
    running.push(Sitting { game, player, last_seen: read_file_bytes(player.file()) })
  }
}

// The move is saved unless that would overwrite what this game hasn't seen, and then it says so.
fn make_move(edit sitting: Sitting) {
  file = sitting.player.file()
  is_kept = read_file_bytes(file) is none or read_file_bytes(file) == sitting.last_seen
  untouched = Player.all.filter(player => player != sitting.player or not is_kept)
  before = untouched.map(player => read_file_bytes(player.file()))
  screen = press(sitting.game, new_ring)
  expect untouched.map(player => read_file_bytes(player.file())) == before
  expect screen.contains("Not saved") == not is_kept
  if is_kept {
    expect is_same_ring(saved_in(file).game.dealt, ring_on(screen))
    sitting.last_seen = read_file_bytes(file)
  }
}

test "a game overwrites only what it last read or saved" (rounds: [Round; 4]) with scenarios {
  set_time_limit(120s)
  files: List<(Str, [u8])> = [("ann/journey", some_journey()), ("bob/journey", some_journey())]
  scenarios.run(main.main, autostart: false, files: files, () => {
    link("me/../mine", "far")
    var running = List<Sitting>()
    for round in rounds {
      start_round(edit running, round)
      for edit sitting in running { make_move(edit sitting) }
    }

    for sitting in running { stop(sitting.game, :quit) }
  })
}

test "a journey that's copied over mine during a game is left alone" with scenarios {
  with_journey(some_journey(), () => {
    game = start_game()
    write_file("ann", bobs_journey())
    expect press(game, "?").contains("Not saved")
    won = press(game, "?\r??\r")
    expect won.contains("Every ant is fed!") and won.contains("Not saved")
    stop(game, :quit)
    expect read_file_bytes("ann") == bobs_journey()
  })
}

test "a journey that's removed during a game is made again" with scenarios {
  with_journey(some_journey(), () => {
    game = start_game()
    remove_file("ann")
    expect not press(game, "?").contains("Not saved") and saved_in("ann").worth == 2
    stop(game, :quit)
  })
}

test "a game that gets in once the lock file is removed wipes out no stars" with scenarios {
  scenarios.run(main.main, autostart: false, () => {
    first = start_game()
    remove_file("ann.lock")
    second = start_game()
    expect press(first, win_by_hints).contains("Level 2")
    expect press(second, "?").contains("Not saved")
    for game in [first, second] { stop(game, :quit) }
    expect level_and_stars("ann") == (2, 1)
  })
}

test "a game doesn't save through a link that takes the place of its file" with scenarios {
  with_journey(some_journey(), () => {
    game = start_game()
    bobs = each(none, some(some_journey()), some(bobs_journey()))
    if bobs is some(held) { write_file("bob", held) }
    link("bob", "ann")
    expect press(game, "?").contains("Not saved") and read_file_bytes("bob") == bobs
    stop(game, :quit)
  })
}

test "however far failed saves got, the game still knows the file for its own" with scenarios {
  set_time_limit(120s)
  with_journey(some_journey(), () => {
    game = start_game()
    for keys in ["?", "?"] {
      set_disk_fault(:error_after(each(0..3)), optional: true)
      _ = press(game, keys)
    }

    set_disk_fault(:ok)
    expect not press(game, "\r").contains("Not saved") and saved_in("ann").game.meals.size == 1
    stop(game, :quit)
  })
}

test "of two games that save one journey at once, just one is told that it's kept" with scenarios {
  set_time_limit(120s)
  with_journey(some_journey(), () => {
    first = start_game()
    remove_file("ann.lock")
    second = start_game()
    simulate(only: [], () => {
      first.type_text("cat\r")
      second.type_text("?")
      expect becomes_true(1m, () => {
        screen_of(first).contains("3 of 6 fed") and screen_of(second).contains("2 stars")
      })
    })

    is_firsts = saved_in("ann").game.meals.size == 1
    expect screen_of(first).contains("Not saved") == not is_firsts
    expect screen_of(second).contains("Not saved") == is_firsts
    for game in [first, second] { stop(game, :quit) }
  })
}
