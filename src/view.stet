// For each event, passes the key on, has any change saved and draws the screen that's open.
import extra/term_ui as ui
import extra/tui { Frame, Style }
import ./animation { Animation, frame_time }
import ./app { App }
import ./autosave { Autosave }
import ./controls
import ./journey { Journey }
import ./layout { golden, margin, min_columns, min_rows, plain, title_row, warning, warning_row }
import ./levels { Level }
import ./list_screen
import ./ring_screen

pub data Stage {
  app: App,
  cursor: Level? = none,  // while the list is open, the level that Enter would play
  animation: Animation = Animation {},
  autosave: Autosave = Autosave.new(),
}

// `save` is given each change to the journey before that's drawn, and returns false if it failed.
pub fn show(edit stage: Stage, save: fn(Journey) -> Bool) {
  ui.on_event(event => {
    before = stage.app.game
    is_handled = controls.handle(edit stage.app, edit stage.cursor, event)
    stage.animation.follow(before, stage.app.game, ui.elapsed())
    is_handled
  })

  stage.autosave.save_if_changed(stage.app.journey(), save)

  // The timer's only job is to make the view run again while something moves.
  now = ui.elapsed()
  if stage.animation.is_moving(stage.app.game, now) { _ = ui.every("frame", frame_time) }
  ui.canvas((edit frame) => draw(edit frame, stage, now))
}

fn draw(edit frame: Frame, stage: Stage, now: Duration) {
  if frame.columns < min_columns or frame.rows < min_rows {
    frame.put(0, 0, "The ants need {min_columns} by {min_rows}.", plain)
    frame.put(0, 1, "Please enlarge the window.", plain)
    draw_save_warning(edit frame, 0, min(warning_row, frame.rows - 1), stage)
    return
  }

  // In a tall window, the game keeps together in the middle.
  top = (frame.rows - min_rows) / 2
  match stage.cursor {
    some(cursor) => list_screen.draw(edit frame, top, stage.app.progress, cursor)
    none => ring_screen.draw(edit frame, top, stage.app, stage.animation, now)
  }

  frame.put(margin(frame), top + title_row, "Ants Around the Syrup", golden)
  draw_save_warning(edit frame, margin(frame), top + warning_row, stage)
}

fn draw_save_warning(edit frame: Frame, column: Int, row: Int, stage: Stage) {
  if not stage.autosave.is_saved {
    frame.put(column, row, "Not saved", Style { ..warning, bold: true })
  }
}
