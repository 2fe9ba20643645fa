// Types into the built program, PROGRAM, on a terminal of its own, and checks what it draws.
// It follows the hints from the first level to past the hardest, is killed, and goes on from there.
// It also plays the largest rings that --ring takes, and renames a folder under a game.
import exec
import io
import net
import system
import tasks
import extra/tui

// A script can't import src/keyboard.tests.
const backspace = "\x7f"
const open_list = "\x10"  // Ctrl-P
const quit = "\x11"       // Ctrl-Q

const columns = 80
const rows = 24

// A running game, and a terminal emulator that has been given its output so far.
type Game { child: exec.Child, pane: tui.Pane }

fn program() -> system.Setting { Env.get("PROGRAM") else panic("PROGRAM isn't set") }

fn Game.start(command: Command, folder: Path? = none) -> Game {
  options = exec.Start {
    input: :terminal,
    output: :terminal,
    error: :terminal,
    rows,
    columns,
    folder,
    settings: [exec.EnvVar { name: "HOME", value: "." }],  // so that no real journey is touched
    input_permit: exec.any_input(),
  }

  :started(child) = exec.start(command, options) else panic("it didn't start")
  Game { child, pane: tui.Pane.new(columns, rows, 0) }
}

fn Game.screen(self) -> Text { @pane.frame(0).text() }

fn Game.use_terminal<T: Owned, E>(self, action: fn(net.Conn) -> T fails E) -> T {
  terminal = Exec.stream(@child, :input) else panic("it has no terminal")
  action(terminal)
}

fn Game.press(self, keys: Str) { @use_terminal(terminal => terminal.add(keys.bytes)) }

// Returns none once the game has ended.
fn Game.next_output(self) -> List<u8>? {
  @use_terminal(terminal => tasks.limit_waits(10s, () => terminal.next()))
}

// Reads the game's output until the screen shows one of the texts.
fn Game.wait_for(edit self, texts: [Str]) {
  while not texts.any(text => @screen().contains(text)) {
    output = @next_output() catch _ { none }
    _ = @pane.push(output else panic("it didn't show {texts}, but {@screen()}"))
  }
}

fn Game.win_by_hints(edit self) {
  won = "Every ant is fed!"

  // No ring has room for more than ten words.
  for _ in 0..10 {
    // The z shows when the keys before it have been handled.
    @wait_for(["> _"])
    @press("??\rz")
    @wait_for(["> Z_", won])
    if @screen().contains(won) { return }
    @press(backspace)
  }

  panic("the hints didn't win {@screen()}")
}

fn Game.expect_exit(self, exit_code: Int) {
  // Read to the end, since it can't end while the terminal's buffer is full.
  while @next_output() is not none {}
  if not (exec.wait_for_end(@child) is :exited(code) and code == exit_code) {
    panic("it didn't exit with {exit_code}")
  }
}

fn Game.quit(self) {
  @press(quit)
  @expect_exit(0)
}

fn Game.expect_refusal(edit self, reason: Str, exit_code: Int) {
  @wait_for([reason])
  @expect_exit(exit_code)
}

fn win_largest_ring(letters: Str) {
  var game = Game.start("{program()} --ring {exec.any_argument(letters)}")
  game.wait_for(["0 of 30 fed"])
  game.win_by_hints()
  game.quit()
}

fn play_until_killed() {
  var game = Game.start("{program()}")
  for level in 1..=12 {
    game.wait_for(["Level {level}"])
    game.win_by_hints()
    game.press("\r")
  }

  game.wait_for(["Level 13"])
  Game.start("{program()}").expect_refusal(".ants-journey: another game is using it", 1)
  game.press("?")
  game.wait_for(["2 stars"])
  if Exec.signal(game.child, :kill, false) is not :done { panic("it couldn't be killed") }
  _ = exec.wait_for_end(game.child)
}

fn go_on_after_kill() {
  var game = Game.start("{program()}")
  for part in ["Level 13", "2 stars", "Press ? again"] { game.wait_for([part]) }
  game.press(open_list)
  game.wait_for(["Total: 12 stars"])
  game.quit()
}

fn rename_working_folder() {
  io.make_folders("a")
  var first = Game.start("{program()} --save ann", folder: "a")
  first.wait_for(["3 stars"])
  io.rename("a", "b")
  first.press("?")
  first.wait_for(["Press ? again"])
  if first.screen().contains("Not saved") { panic("it didn't save in the renamed folder") }
  first.quit()

  var second = Game.start("{program()} --save ann", folder: "b")
  second.wait_for(["2 stars"])
  second.quit()
  if io.exists("a") { panic("the old folder was made again") }
}

fn main() {
  win_largest_ring("catdoghenpigcowfoxowlbeeantelk")

  // These came from a search for the rings with the most dead ends. Each has over 50,000.
  win_largest_ring("rspathrumpbrandcartspsirendtea")
  Game.start("{program()} --ring rtaretqwhopstareateddyespareta")
    .expect_refusal("can't be emptied", 2)

  play_until_killed()
  go_on_after_kill()
  rename_working_folder()
}
