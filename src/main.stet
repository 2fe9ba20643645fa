// ants
//
// Ants Around the Syrup, a word puzzle on a shrinking ring of letters.
import cli
import io
import screen_io { ScreenIo }
import settings
import terminal
import extra/term_ui as ui
import ./app { App }
import ./autosave { Autosave }
import ./journey { Journey }
import ./levels
import ./save_file
import ./view
import ./words { Lexicon }

// Rings get no harder after this.
type StartingLevel = Int where 1 <= it <= 9

type Letters = Text
  where it.bytes.all(byte => byte.is_letter()), "takes only the letters A to Z",
    words.shortest <= it.size <= levels.most_ants, "needs 3 to 30 letters"

// A word puzzle on a shrinking ring of letters. It goes on with your journey, unless you practice.
data Options {
  level: StartingLevel?,  // practice from this level, and save nothing
  seed: Int?,  // practice on the same rings as any other game with this seed, and save nothing
  ring: Letters?,  // practice on these 3 to 30 letters, clockwise from the top, and save nothing
  save: cli.File?,  // keep the journey in this file, and not in ~/.ants-journey
}
  where save is none or (level is none and seed is none), "--save can't go with --level or --seed",
    save is none or ring is none, "--save can't go with --ring"

Options is cli.Cli { ring as "--ring LETTERS" }

// How long the program has to finish after a signal such as SIGTERM.
const time_to_stop = 5s

// Takes over the terminal, runs the view until it ends, and then puts the terminal back.
fn run_on_screen(edit stage: view.Stage, save: concurrent fn(Journey) -> Bool) -> ui.Ending {
  (ending, received) = terminal.full_screen(time_to_stop, screen => with ScreenIo = screen.io() {
    // No command uses Alt, so Esc with a key close behind it is read as two keys.
    options = ui.Options { uses_mouse: false, uses_alt: false }
    ui.run(edit stage, options, (edit draft, edit provider) => with ui.View = edit provider {
      view.show(edit draft, save)
    })
  })

  // If a signal stopped the program, it exits by that signal once main has returned.
  if received is some(signal) { Signals.exit_with_signal(signal) }
  ending
}

// Returns the exit code.
fn play(take stage: view.Stage, save: concurrent fn(Journey) -> Bool) -> u8 {
  ending = run_on_screen(edit stage, save) catch e {
    return io.report(1, "ants: can't use the terminal: {e}")
  }

  match ending {
    :quit => 0
    :interrupted => 130  // as a shell reports Ctrl-C
  }
}

fn random_seed() -> Int { Random.below(Int.max_value()) }

fn practice(lexicon: Frozen<Lexicon>, options: Options) -> u8 {
  (level, seed) = (options.level else 1, options.seed else random_seed())
  app = match options.ring {
    none => App.new(lexicon, level, seed)
    some(given) => App.on_ring_if_solvable(lexicon, given, level, seed)
      else return io.report(2, "ants: that ring can't be emptied with the words that the ants know")
  }

  play(view.Stage { app }, autosave.skip_saving)
}

fn play_journey(lexicon: Frozen<Lexicon>, path: Path) -> u8 {
  // A file that's in use, can't be read or is damaged is never written.
  claim before save_file.write(_, _) { save_file.lock returned _ and save_file.read returned _ }
  claim never uses files except [files.read, io.lock, save_file.write]

  save_file.with_journey(
    path,
    new_journey: () => App.new(lexicon, 1, random_seed()).journey(),
    play: (saved, save) => {
      play(view.Stage { app: App.resume(lexicon, saved), autosave: Autosave.new(saved) }, save)
    },
  )
}

pub fn main() -> u8 {
  claim never uses files except [play_journey]

  // So practice, on the player's own ring or any other, touches no file.
  claim before play_journey(_, _) {
    any cli.read<Options>(_, _, _, _, _) returned asked {
      asked.ring is none and asked.level is none and asked.seed is none
    }
  }

  // The ring that's played has exactly the letters that were given, in their order.
  claim before play(stage, _) {
    any cli.read<Options>(_, _, _, _, _) returned asked {
      if asked.ring is some(given) { stage.app.game.letters() == given.bytes.lower_ascii() }
    }
  }

  options = cli.read<Options>("ants") catch e { return cli.report(e) }
  lexicon = Frozen.of(words.built_in())
  if options.level is not none or options.seed is not none or options.ring is not none {
    return practice(lexicon, options)
  }

  path = options.save?.path()
    else settings.path("HOME/.ants-journey")
    else return io.report(1, "ants: can't find ~/.ants-journey, since HOME isn't set")
  play_journey(lexicon, path) catch e {
    match e {
      save_file.Refusal(refusal) => io.report(1, "ants: {path.display()}: {refusal.reason}")
      io.Error(error) => io.report(1, "ants: {io.error(path, error.reason)}")
    }
  }
}
