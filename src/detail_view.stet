// The second screen: one target's windows and gaps.
import extra/term_ui as ui
import extra/tui { Style }
import ./detail { Detail }
import ./flight { Flight }
import ./legend
import ./survey { Survey }
import ./windows { Stretch }
import ./words

pub fn show(edit detail: Detail, survey: Survey) {
  heading(detail)
  timeline(edit detail, survey.flight)
}

fn heading(detail: Detail) {
  target = detail.entry.target
  ui.row(gap: 2, () => {
    ui.label(target.name, style: Style { bold: true }, width: :fill)
    place = "RA {target.right_ascension.to_fixed(2)}°  Dec {target.declination.to_fixed(2)}°"
    ui.label("{target.kind}  mag {words.magnitude(target.magnitude)}  {place}")
  })

  ui.label(summary(detail))
}

fn summary(detail: Detail) -> Text {
  count = detail.stretches.value.count(stretch => stretch.is_window())
  if count == 0 { return "Never visible on this flight." }
  longest = words.duration(detail.entry.longest.length())
  if count == 1 {
    "One window, of {longest}."
  } else {
    "{count} windows. The longest is {longest}."
  }
}

fn timeline(edit detail: Detail, flight: Flight) {
  ui.panel("Windows and gaps (UTC)", () => {
    stretches = detail.stretches.value
    selected = ui.list("timeline", stretches.size, detail.selected, row => {
      stretch_row(stretches[row], flight)
    })

    detail.select(selected)
  })
}

fn stretch_row(stretch: Stretch, flight: Flight) {
  start = words.day_and_time(flight.time_at(stretch.span.start))
  length = words.duration(stretch.span.length()).pad_start(8)
  ui.label("{start} {length} {legend.label(stretch.causes)}", style: legend.style(stretch.causes))
}
