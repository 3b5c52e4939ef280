// What the screen shows, and what each key does.
import extra/term_ui as ui
import ./app { App }
import ./detail_view
import ./limits_view
import ./list_view

// This runs again after every key, so change the state only inside a handler.
pub fn show(edit app: App) {
  if edit app.opened is some(detail) {
    detail_view.show(edit detail)
    if ui.is_pressed(:escape, help: "back") { app.opened = none }
  } else {
    list_view.show(edit app)
  }

  if ui.is_pressed(:char('t'), mods: :ctrl, help: "limits") { app.shows_limits = true }
  foot()

  // The screen is still drawn under a dialog, so it keeps its focus, cursor and scrolling.
  if app.shows_limits {
    ui.dialog("limits", "Limits", width: :fill, height: :fill, () => {
      limits_view.show(app.survey.flight.limits, app.opened)
      ui.spacer()
      if ui.is_pressed(:escape, help: "back") or ui.is_pressed(:char('t'), mods: :ctrl) {
        app.shows_limits = false
      }

      foot()
    })
  }
}

fn foot() {
  if ui.is_pressed(:char('q'), mods: :ctrl, help: "quit") { ui.quit() }
  ui.key_help()
}
