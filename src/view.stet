// What the screen shows, and what each key does.
import extra/term_ui as ui
import ./app { App }
import ./detail_view
import ./list_view

// This runs again after every key, so change the state only inside a handler.
pub fn show(edit app: App) {
  if edit app.opened is some(detail) {
    detail_view.show(edit detail)
    if ui.is_pressed(:escape, help: "back") { app.opened = none }
  } else {
    list_view.show(edit app)
  }

  if ui.is_pressed(:char('q'), mods: :ctrl, help: "quit") { ui.quit() }
  ui.key_help()
}
