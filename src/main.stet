// ants
//
// Ants Around the Syrup, a word puzzle on a shrinking ring of letters.
import cli
import io
import screen_io { ScreenIo }
import terminal
import extra/term_ui as ui
import ./app { App }
import ./view
import ./words

// Rings get no harder after this.
type StartingLevel = Int where 1 <= it <= 9

// A word puzzle on a shrinking ring of letters.
data Options {
  level: StartingLevel = 1,  // start at this level
  seed: Int?,                // deal the same rings as any other game with this seed
}

Options is cli.Cli

// How long the program has to finish after a signal such as SIGTERM.
const time_to_stop = 5s

// Takes over the terminal, runs the view until it ends, and then puts the terminal back.
fn run_on_screen(edit stage: view.Stage) -> ui.Ending {
  (ending, received) = terminal.full_screen(time_to_stop, screen => with ScreenIo = screen.io() {
    // No command uses Alt, so Esc with a key close behind it is read as two keys.
    options = ui.Options { uses_mouse: false, uses_alt: false }
    ui.run(edit stage, options, (edit draft, edit provider) => with ui.View = edit provider {
      view.show(edit draft)
    })
  })

  // If a signal stopped the program, it exits by that signal once main has returned.
  if received is some(signal) { Signals.exit_with_signal(signal) }
  ending
}

fn main() -> u8 {
  options = cli.read<Options>("ants") catch e { return cli.report(e) }
  lexicon = Frozen.of(words.built_in())
  seed = options.seed else Random.below(Int.max_value())
  var stage = view.Stage { app: App.new(lexicon, options.level, seed) }
  ending = run_on_screen(edit stage) catch e {
    return io.report(1, "ants: can't use the terminal: {e}")
  }

  match ending {
    :quit => 0
    :interrupted => 130  // as a shell reports Ctrl-C
  }
}
