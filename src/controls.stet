// What each key does. Letters are all taken for spelling, so the commands are on other keys. Some
// terminals send Enter as Ctrl-J, or Backspace as Ctrl-H.
import extra/term_ui as ui
import extra/tui { Event }
import ./app { App }
import ./levels { Level }

// `cursor` is none unless the list of levels is open. Returns false for a key that does nothing.
pub fn handle(edit app: App, edit cursor: Level?, event: Event) -> Bool {
  match (event, cursor) {
    (:key(:char('q'), :ctrl), _) => ui.quit()
    (_, some(level)) => return handle_in_list(edit app, edit cursor, level, event)
    (:key(:char('p'), :ctrl), none) => cursor = app.level
    else => return handle_on_ring(edit app, event)
  }

  true
}

// The cursor is on `level`.
fn handle_in_list(edit app: App, edit cursor: Level?, level: Level, event: Event) -> Bool {
  match event {
    :key(:up | :left, :plain) => if level > 1 { cursor = level - 1 }
    :key(:down | :right, :plain) => if level < app.progress.highest_open() { cursor = level + 1 }
    :key(:enter, :plain) | :key(:char('j'), :ctrl) => {
      app.choose_level(level)
      cursor = none
    }
    :key(:escape, _) => cursor = none
    else => return false
  }

  true
}

fn handle_on_ring(edit app: App, event: Event) -> Bool {
  match event {
    :key(:char(letter), :plain) if letter is 'a'..='z' | 'A'..='Z' => {
      app.type_letter(u8(Int(letter)).lower_ascii())
    }
    :key(:enter | :char(' '), :plain) | :key(:char('j'), :ctrl) => {
      if app.game.is_won() { app.deal() } else { app.submit() }
    }
    :key(:backspace, _) | :key(:char('h'), :ctrl) => app.erase_letter()
    :key(:escape, _) => app.clear_word()
    :key(:tab | :right | :down, :plain) => app.select_next(is_clockwise: true)
    :key(:tab, :shift) | :key(:left | :up, :plain) => app.select_next(is_clockwise: false)
    :key(:char('?'), :plain) => app.ask_for_hint()
    :key(:char('u'), :ctrl) => app.undo()
    :key(:char('r'), :ctrl) => app.restart()
    :key(:char('n'), :ctrl) => app.deal()
    else => return false
  }

  true
}
