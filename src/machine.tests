// Runs whole games on a simulated machine, where they can overlap, be killed and lose power.
import file_details
import io
import system
import server/scenarios { HostProcess, main_host, power_loss, read_file_bytes, start_command, wait }
import ./fixtures { last_drawn }
import ./game { Game }
import ./journey { Journey }
import ./keyboard { interrupt, quit }
import ./main
import ./progress { Progress }

// Runs the story on a new machine that has these files. Its home is the working folder.
pub fn on_machine(files: [(Str, [u8])], story: fn()) {
  scenarios.run(main.main, autostart: false, settings: ["HOME=."], files: files, story)
}

pub fn start_game(file: Str = "ann") -> HostProcess {
  game = start_command("--save {file}", has_terminal: true)
  wait(1s)
  game
}

pub fn screen_of(game: HostProcess) -> Text { last_drawn(game.terminal_output()) }

// Returns the screen once the ants have stopped walking.
pub fn press(game: HostProcess, keys: Str) -> Text {
  game.type_text(keys)
  wait(1s)
  screen_of(game)
}

pub type Stop = quit | interrupt | hang_up | kill | power_cut

pub fn stop(game: HostProcess, how: Stop) {
  match how {
    :quit => game.type_text(quit)
    :interrupt => game.type_text(interrupt)
    :hang_up => game.signal(:hup)
    :kill => game.signal(:kill)
    :power_cut => power_loss()
  }

  expect game.wait_for_exit(10s) is not none
}

pub fn is_refused_as_in_use(game: HostProcess) -> Bool {
  game.exit_code() == 1 and game.terminal_output().contains("another game is using it")
}

// As `ln -sfn` does.
pub fn link(target: Str, name: Str) {
  main_host().run_function(() => {
    io.remove(system.any_path(name))
    file_details.make_symlink(system.any_path(target), system.any_path(name))
  })
}

// Bob is on level 4, with 3 stars.
pub fn bobs_journey() -> List<u8> {
  var so_far = Progress.new(seed: 1, highest_open: 1)
  for level in 1..=3 { so_far.record_win(level, 1) }
  game = Game.new("catdog")
  journey.encode(Journey { progress: so_far, level: 4, game, worth: 3, hint: none })
}

pub fn saved_in(file: Str) -> Journey {
  journey.decode(read_file_bytes(file) else []) else panic("{file} has no journey")
}
