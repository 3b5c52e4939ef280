// What the screen shows, and what each key does.
import extra/term_ui as ui
import extra/tui { Style }
import ./app { App }
import ./flight { Flight }
import ./survey { Entry }
import ./words

const columns = [
  ui.TableColumn { title: "Name", width: :fill },
  ui.TableColumn { title: "Kind", width: :fixed(12) },
  ui.TableColumn { title: "Mag", width: :fixed(6), align: :right },
  ui.TableColumn { title: "Unbroken", width: :fixed(10), align: :right },
  ui.TableColumn { title: "From (UTC)", width: :fixed(13), align: :right },
]

// This runs again after every key, so change the state only inside a handler.
pub fn show(edit app: App) {
  entries = app.survey.entries
  selected = ui.table_list("targets", columns, entries.size, app.selected, (row, column) => {
    entry = entries[row]
    ui.label(
      cell_text(entry, app.survey.flight, column),
      style: Style { dim: entry.longest.length() == 0 },
      align: columns[column].align,
    )
  })

  app.selected = selected

  if ui.is_pressed(:char('q'), mods: :ctrl, help: "quit") { ui.quit() }
  ui.key_help()
}

fn cell_text(entry: Entry, flight: Flight, column: Size) -> Text {
  is_ever_visible = entry.longest.length() > 0
  match column {
    0 => entry.target.name
    1 => entry.target.kind
    2 => words.magnitude(entry.target.magnitude)
    3 => if is_ever_visible { words.duration(entry.longest.length()) } else { "never" }
    else => if is_ever_visible {
      words.day_and_time(flight.time_at(entry.longest.start))
    } else {
      ""
    }
  }
}
