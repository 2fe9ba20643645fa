// Types into the built program, PROGRAM, on a terminal of its own, and checks what it draws.
// It follows the hints from the first level to past the hardest.
import exec
import net
import settings
import tasks
import extra/tui

// Plays the program's output on `screen`, which is a terminal emulator, until that shows one of
// the texts.
fn wait_for(terminal: net.Conn, edit screen: tui.Pane, texts: [Str]) {
  while not texts.any(text => screen.frame(0).text().contains(text)) {
    output = tasks.limit_waits(10s, () => terminal.next()) catch _ { none }
    _ = screen.push(output else panic("it didn't show {texts}, but {screen.frame(0).text()}"))
  }
}

fn win_by_hints(terminal: net.Conn, edit screen: tui.Pane) {
  won = "Every ant is fed!"

  // No ring has room for more than ten words.
  for _ in 0..10 {
    // The z shows when the keys before it have been handled.
    wait_for(terminal, edit screen, ["> _"])
    terminal.add("??\rz".bytes)
    wait_for(terminal, edit screen, ["> Z_", won])
    if screen.frame(0).text().contains(won) { return }
    terminal.add("\x7f".bytes)
  }

  panic("the hints didn't win {screen.frame(0).text()}")
}

fn main() {
  program = settings.program("PROGRAM") else panic("PROGRAM isn't set")
  options = exec.Start {
    input: :terminal,
    output: :terminal,
    rows: 24,
    columns: 80,
    settings: [exec.EnvVar { name: "HOME", value: "." }],  // so that no real journey is touched
    input_permit: exec.any_input(),
  }

  :started(child) = exec.start(program, options) else panic("it didn't start")
  terminal = Exec.stream(child, :input) else panic("it has no terminal")
  var screen = tui.Pane.new(80, 24, 0)
  for level in 1..=12 {
    wait_for(terminal, edit screen, ["Level {level}"])
    win_by_hints(terminal, edit screen)
    terminal.add("\r".bytes)
  }

  terminal.add("\x11".bytes)

  // Read to the end, since it can't end while the terminal's buffer is full.
  while tasks.limit_waits(10s, () => terminal.next()) is not none {}
  if not exec.wait_for_end(child) is :exited(0) { panic("it didn't end cleanly") }
}
