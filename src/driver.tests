// The one way that tests play the view, with no terminal, clock or disk.
import extra/term_ui as ui
import extra/tui { Frame }
import ./animation { walk_time }
import ./app { App }
import ./autosave { Autosave }
import ./fixtures { lexicon }
import ./journey { Journey }
import ./view { Stage }
import ./words

// A game whose saves are kept in a list, and fail while the disk is full.
pub data Driver {
  stage: Stage,
  session: ui.Session,
  saves: List<Journey> = [],
  is_disk_full: Bool = false,
}

pub fn Driver.new(take app: App, size: (Int, Int) = (80, 24)) -> Driver {
  stage = Stage { autosave: Autosave.new(app.journey()), app }
  Driver { stage, session: ui.Session.new(size) }
}

// Starts on these letters, with the few words of `fixtures.lexicon`.
pub fn Driver.on_ring(letters: Str, size: (Int, Int) = (80, 24)) -> Driver {
  Driver.new(App.on_solvable_ring(lexicon(), letters), size)
}

// Types the keys, and returns the very next frame, before any ant has moved.
pub fn Driver.next_frame(edit self, keys: Str = "") -> Frame {
  @session.send_keys(keys)
  @session.render((edit provider) => with ui.View = edit provider {
    view.show(edit @stage, latest => {
      if not @is_disk_full { @saves.push(latest) }
      not @is_disk_full
    })
  })
}

// Lets the time pass, and returns the screen.
pub fn Driver.wait(edit self, time: Duration) -> Text {
  @session.advance(time)
  @next_frame().text()
}

// Types the keys, and returns the screen once the ants have stopped walking.
pub fn Driver.press(edit self, keys: Str) -> Text {
  _ = @next_frame(keys)
  @wait(walk_time)
}

pub fn screen_after(letters: Str, keys: Str, size: (Int, Int) = (80, 24)) -> Text {
  Driver.on_ring(letters, size).press(keys)
}

// The same, with the words that the real game knows.
pub fn built_in_screen_after(letters: Str, keys: Str) -> Text {
  Driver.new(App.on_solvable_ring(Frozen.of(words.built_in()), letters)).press(keys)
}
