// What the screen shows, and what each key does.
import extra/term_ui as ui

pub fn show() {
  ui.label("Ants Around the Syrup")
  if ui.is_pressed(:char('q'), mods: :ctrl, help: "quit") { ui.quit() }
  ui.key_help()
}
