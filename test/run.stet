// Types into the built program, PROGRAM, on a terminal of its own, and checks what it draws.
// It follows the hints from the first level to past the hardest, is killed, and goes on from there.
// It also plays the largest rings that --ring takes.
import exec
import net
import tasks
import extra/tui

// Plays the program's output on `screen`, which is a terminal emulator, until that shows one of
// the texts.
fn wait_for(terminal: net.Conn, edit screen: tui.Pane, texts: [Str]) {
  while not texts.any(text => screen.frame(0).text().contains(text)) {
    output = tasks.limit_waits(10s, () => terminal.next()) catch _ { none }
    _ = screen.push(output else panic("it didn't show {texts}, but {screen.frame(0).text()}"))
  }
}

fn win_by_hints(terminal: net.Conn, edit screen: tui.Pane) {
  won = "Every ant is fed!"

  // No ring has room for more than ten words.
  for _ in 0..10 {
    // The z shows when the keys before it have been handled.
    wait_for(terminal, edit screen, ["> _"])
    terminal.add("??\rz".bytes)
    wait_for(terminal, edit screen, ["> Z_", won])
    if screen.frame(0).text().contains(won) { return }
    terminal.add("\x7f".bytes)
  }

  panic("the hints didn't win {screen.frame(0).text()}")
}

fn start(ring: Str? = none) -> exec.Child {
  program = Env.get("PROGRAM") else panic("PROGRAM isn't set")
  command: Command = match ring {
    some(letters) => "{program} --ring {exec.any_argument(letters)}"
    none => "{program}"
  }

  options = exec.Start {
    input: :terminal,
    output: :terminal,
    error: :terminal,
    rows: 24,
    columns: 80,
    settings: [exec.EnvVar { name: "HOME", value: "." }],  // so that no real journey is touched
    input_permit: exec.any_input(),
  }

  :started(child) = exec.start(command, options) else panic("it didn't start")
  child
}

fn finish(child: exec.Child, terminal: net.Conn, exit_code: Int) {
  // Read to the end, since it can't end while the terminal's buffer is full.
  while tasks.limit_waits(10s, () => terminal.next()) is not none {}
  if not (exec.wait_for_end(child) is :exited(code) and code == exit_code) {
    panic("it didn't exit with {exit_code}")
  }
}

fn expect_refusal(child: exec.Child, reason: Str, exit_code: Int) {
  terminal = Exec.stream(child, :input) else panic("it has no terminal")
  var screen = tui.Pane.new(80, 24, 0)
  wait_for(terminal, edit screen, [reason])
  finish(child, terminal, exit_code)
}

fn play_until_killed() {
  child = start()
  terminal = Exec.stream(child, :input) else panic("it has no terminal")
  var screen = tui.Pane.new(80, 24, 0)
  for level in 1..=12 {
    wait_for(terminal, edit screen, ["Level {level}"])
    win_by_hints(terminal, edit screen)
    terminal.add("\r".bytes)
  }

  wait_for(terminal, edit screen, ["Level 13"])
  expect_refusal(start(), ".ants-journey: another game is using it", 1)
  terminal.add("?".bytes)
  wait_for(terminal, edit screen, ["2 stars"])
  if Exec.signal(child, :kill, false) is not :done { panic("it couldn't be killed") }
  _ = exec.wait_for_end(child)
}

fn win_largest_ring(letters: Str) {
  child = start(letters)
  terminal = Exec.stream(child, :input) else panic("it has no terminal")
  var screen = tui.Pane.new(80, 24, 0)
  wait_for(terminal, edit screen, ["0 of 30 fed"])
  win_by_hints(terminal, edit screen)
  terminal.add("\x11".bytes)
  finish(child, terminal, 0)
}

fn main() {
  win_largest_ring("catdoghenpigcowfoxowlbeeantelk")

  // These came from a search for the rings with the most dead ends. Each has over 50,000.
  win_largest_ring("rspathrumpbrandcartspsirendtea")
  expect_refusal(start("rtaretqwhopstareateddyespareta"), "can't be emptied", 2)

  play_until_killed()

  child = start()
  terminal = Exec.stream(child, :input) else panic("it has no terminal")
  var screen = tui.Pane.new(80, 24, 0)
  for part in ["Level 13", "2 stars", "Press ? again"] { wait_for(terminal, edit screen, [part]) }
  terminal.add("\x10".bytes)
  wait_for(terminal, edit screen, ["Total: 12 stars"])
  terminal.add("\x11".bytes)
  finish(child, terminal, 0)
}
