// What the screen shows, and what each key does.
import extra/term_ui as ui
import ./app { App }

const columns = [
  ui.TableColumn { title: "Name", width: :fill },
  ui.TableColumn { title: "Kind", width: :fixed(12) },
  ui.TableColumn { title: "Mag", width: :fixed(6), align: :right },
]

// This runs again after every key, so change the state only inside a handler.
pub fn show(edit app: App) {
  targets = app.targets.value
  selected = ui.table_list("targets", columns, targets.size, app.selected, (row, column) => {
    target = targets[row]
    match column {
      0 => ui.label(target.name)
      1 => ui.label(target.kind)
      else => ui.label(target.magnitude.map(value => value.to_fixed(2)) else "–", align: :right)
    }
  })

  app.selected = selected

  if ui.is_pressed(:char('q'), mods: :ctrl, help: "quit") { ui.quit() }
  ui.key_help()
}
