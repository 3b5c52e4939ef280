// The first screen: the filters, and the targets that pass them.
import extra/term_ui as ui
import extra/tui { Style }
import ./app { App }
import ./flight { Flight }
import ./form { Form }
import ./search
import ./track { Hole }
import ./words

const muted = Style { dim: true }

table Column | title: Str   | width: ui.Length | align: ui.Align {
  name       | "Name"       | :fill            | :left
  kind       | "Kind"       | :fixed(17)       | :left
  magnitude  | "Mag"        | :fixed(6)        | :right
  unbroken   | "Unbroken"   | :fixed(10)       | :right
  from       | "From (UTC)" | :fixed(13)       | :right
}

const table_columns = Column.all.map(column => ui.TableColumn {
  title: column.title,
  width: column.width,
  align: column.align,
})

// The filters, in Tab's order. Each one's widget goes by the name of its case.
table Field    | title: Str      | row: Int | width: ui.Length {
  name         | "Name"          | 0        | :fill
  kind         | "Kind"          | 0        | :fixed(22)
  faintest     | "Faintest mag"  | 0        | :fixed(18)
  unbroken     | "Unbroken time" | 0        | :fixed(19)
  period_start | "Period start"  | 1        | :fill
  period_end   | "Period end"    | 1        | :fill
}

pub fn show(edit app: App) {
  // The widgets forget the focus while a target's screen is drawn in their place.
  if app.opened_from is some(filter) { ui.autofocus(filter) }

  heading(app.survey.flight)
  hole_warning(app.survey.flight.holes)
  is_submitted = filters(edit app)
  if app.listing is :searching(_) and ui.every("search", 1ms) { app.continue_search() }

  if app.listing.listed().is_empty() { nothing_listed(app) } else { targets(edit app) }
  if app.listing is not :searching(_) { ui.label(tally(app), style: muted) }

  ui.label(
    "Type to narrow the list. Tab goes to the next filter, and Enter opens a target.",
    style: muted,
  )
  if ui.is_pressed(:enter) or is_submitted {
    app.opened_from = Field.all.first_where(field => ui.has_focus(field.name))?.name
    app.open_selected()
  }

  if ui.is_pressed(:escape, help: "clear") { app.set_form(Form {}) }
  if ui.is_pressed(:char('o'), mods: :ctrl, help: "order") { app.next_order() }
}

fn heading(flight: Flight) {
  ui.row(gap: 2, () => {
    ui.label("Targets from the balloon", style: Style { bold: true })
    ui.spacer()
    from = words.day_and_time(flight.start)
    to = words.day_and_time(flight.time_at(flight.minutes.size))
    ui.label("{from} to {to} UTC", style: muted)
  })
}

fn hole_warning(holes: [Hole]) {
  longest = holes.max_by(hole => hole.to - hole.from) else return
  (from, to) = (words.day_and_time(longest.from), words.day_and_time(longest.to))
  others = if holes.size > 1 { " (and {(holes.size - 1).with_commas()} more)" } else { "" }
  ui.text("The track has no rows from {from} to {to}{others}", style: Style { color: :yellow })
}

// Returns true when Enter is pressed in a text field.
fn filters(edit app: App) -> Bool {
  var form = app.form, is_submitted = false
  for fields in Field.all.chunks_by(field => field.row) {
    ui.row(() => {
      for field in fields {
        ui.panel(field.title, width: field.width, () => {
          if input(field, edit form, app) { is_submitted = true }
        })
      }
    })
  }

  app.set_form(form)
  is_submitted
}

// Returns true when Enter is pressed in it, if it's a text field.
fn input(field: Field, edit form: Form, app: App) -> Bool {
  flight = app.survey.flight
  match field {
    :name => ui.text_input(field.name, edit form.name, "any")
    :kind => {
      kind_chooser(field.name, edit form, app.kinds.value)
      false
    }
    :faintest => ui.text_input(field.name, edit form.faintest, "any")
    :unbroken => ui.text_input(field.name, edit form.unbroken, "any, or e.g. 2h30")
    :period_start => {
      start = words.day_and_time(flight.start)
      ui.text_input(field.name, edit form.period_start, "the flight's start, {start}")
    }
    :period_end => {
      end = words.day_and_time(flight.time_at(flight.minutes.size))
      ui.text_input(field.name, edit form.period_end, "the flight's end, {end}")
    }
  }
}

fn kind_chooser(name: Str, edit form: Form, kinds: [Text]) {
  ui.control(name, children: has_focus => {
    if ui.is_pressed(:left) { form.step_kind(kinds, -1) }
    if ui.is_pressed(:right, help: "next kind") or ui.is_pressed(:char(' ')) {
      form.step_kind(kinds, 1)
    }

    ui.label("‹ {form.kind else "any"} ›", style: Style {
      dim: form.kind is none and not has_focus,
    })
  })
}

fn targets(edit app: App) {
  listed = app.listing.listed()
  selected = ui.table_list(
    "targets",
    table_columns,
    listed.size,
    app.selected,
    takes_focus: false,
    (row, place) => {
      (at, column) = (listed[row], Column.all[place])
      ui.label(
        cell_text(app, at, column),
        style: Style { dim: app.period_search.longest[at].length() == 0 },
        align: column.align,
      )
    },
  )
  app.selected = selected
}

// `at` is a position in the survey.
fn cell_text(app: App, at: Size, column: Column) -> Text {
  (target, window) = (app.survey.entries[at].target, app.period_search.longest[at])
  is_visible = window.length() > 0
  match column {
    :name => target.name
    :kind => target.kind
    :magnitude => words.magnitude(target.magnitude)
    :unbroken if is_visible => words.duration(window.length())
    :unbroken => if app.form.has_period() { "not then" } else { "never" }
    :from if is_visible => words.day_and_time(app.survey.flight.time_at(window.start))
    :from => ""
  }
}

fn nothing_listed(app: App) {
  ui.column(height: :fill, padding: (1, 1), () => {
    if app.listing.mistake() is some(mistake) {
      ui.text(mistake.message(app.survey.flight), style: ui.theme().error)
    }

    match app.listing {
      :searching(_) => ui.text("Searching the period...")
      :found(found) if found.short_of_time > 0 => ui.text(
        "No match is visible for long enough. To list them and see why, set Unbroken time to 0."
      )
      :found(_) => ui.text("No target matches.")
      :mistaken(_) => {}
    }
  })
}

fn tally(app: App) -> Text {
  total = app.survey.entries.size.with_noun("target", "targets")
  counted = "{app.listing.listed().size.with_commas()} of {total}, {order_text(app.order)}"
  if app.listing.short_of_time() == 0 { return counted }
  unseen = if app.form.has_period() { "not visible then" } else { "never visible" }
  reason = if app.form.unbroken.is_blank() { unseen } else { "without that much time" }
  "{counted} · {app.listing.short_of_time().with_commas()} more {reason}"
}

table order_text(order: search.Order) -> Str {
  :longest   => "longest first"
  :brightest => "brightest first"
  :name      => "by name"
}
