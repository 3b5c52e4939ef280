// The second screen: one target's height, its windows and gaps, and the calibration stars for a
// window.
import unicode
import extra/term_ui as ui
import extra/tui { Style }
import ./calibration { Calibrator }
import ./catalog { Target }
import ./chart
import ./detail { Detail }
import ./flight { Flight }
import ./legend
import ./windows { Span, Stretch }
import ./words

// This fits "behind balloon + near Sun" on one line, if the gap is under 1,000 hours.
const timeline_width = 50

const bold = Style { bold: true }

pub fn show(edit detail: Detail) {
  heading(detail, under_it: () => height_chart(detail))
  chart_key(detail)
  ui.row(height: :weighted(3), () => {
    timeline(edit detail)
    calibrators(detail)
  })

  if ui.is_pressed(:char('z'), help: if detail.is_zoomed { "whole flight" } else { "zoom" }) {
    detail.is_zoomed = not detail.is_zoomed
  }

  if ui.is_pressed(:char('+'), help: "farther") or ui.is_pressed(:char('=')) {
    detail.step_radius(1)
  }

  if ui.is_pressed(:char('-'), help: "nearer") { detail.step_radius(-1) }
}

// A kind that the first line has no room for gets a line of its own. That's taken from what's
// `under_it`, and not from the panels, where it could hide a cause or a star's time.
fn heading(detail: Detail, under_it: fn()) {
  target = detail.entry().target
  facts = facts_of(target)
  var fits_one_line = true
  ui.with_size(height: :auto, (columns, _) => {
    fits_one_line = tui.display_width("{target.name}  {target.kind}  {facts}") <= columns
    if fits_one_line {
      ui.row(gap: 2, () => {
        ui.label(target.name, style: bold, width: :fill)
        ui.label("{target.kind}  {facts}")
      })

      ui.label(summary(detail))
    } else {
      ui.text(target.name, style: bold)
      ui.row(gap: 2, () => {
        ui.label(summary(detail), width: :fill)
        ui.label(facts)
      })
    }
  })

  // A `column` would claim a line for the kind, even on a screen that has none to spare.
  ui.with_size(height: :weighted(4), (_, _) => {
    if not fits_one_line { ui.label(target.kind) }
    under_it()
  })
}

fn facts_of(target: Target) -> Text {
  place = "RA {target.right_ascension.to_fixed(2)}°  Dec {target.declination.to_fixed(2)}°"
  "mag {words.magnitude(target.magnitude)}  {place}"
}

fn summary(detail: Detail) -> Text {
  count = detail.stretches.value.count(stretch => stretch.is_window())
  if count == 0 { return "Never visible on this flight." }
  longest = words.duration(detail.entry().longest.length())
  if count == 1 {
    "One window, of {longest}."
  } else {
    "{count} windows. The longest is {longest}."
  }
}

fn height_chart(detail: Detail) {
  (entry, selected) = (detail.entry(), detail.selected_stretch().span)
  ui.canvas((edit frame) => {
    chart.draw(edit frame, detail.survey.flight, entry.direction, detail.charted(), selected)
  })
}

fn chart_key(detail: Detail) {
  ui.with_size(height: :auto, (columns, _) => {
    for line in legend.key(detail.survey.flight.limits, columns) {
      ui.styled_text(line, wraps: false, align: :center)
    }
  })
}

fn timeline(edit detail: Detail) {
  ui.panel("Windows and gaps (UTC)", width: :fixed(timeline_width), () => {
    stretches = detail.stretches.value
    selected = ui.list("timeline", stretches.size, detail.selected, row => {
      stretch_row(stretches[row], detail.survey.flight)
    })

    detail.select(selected)
  })
}

fn stretch_row(stretch: Stretch, flight: Flight) {
  start = words.day_and_time(flight.time_at(stretch.span.start))
  length = words.duration(stretch.span.length()).pad_start(8)
  style = legend.style(stretch.causes)
  ui.row(() => {
    ui.label("{start} {length} ", style: style)
    ui.with_size(height: :auto, (columns, _) => {
      for line in legend.label_lines(stretch.causes, columns) { ui.styled_text(line) }
    })
  })
}

fn calibrators(detail: Detail) {
  is_cut = detail.is_cut_by_period()

  // At 80 columns, the title has no room for both "within" and "in period".
  reach = if is_cut { "{detail.radius}° in period" } else { "within {detail.radius}°" }
  ui.panel("Calibrators {reach}", width: :fill, height: :fill, () => {
    stars = detail.calibrators.value
    if not detail.selected_stretch().is_window() {
      ui.text("Select a window to see its calibration stars.", style: ui.theme().muted)
    } else if stars.is_empty() {
      time = if is_cut { "this part of the window" } else { "this window" }
      ui.text("None is visible in {time}. Press + to look farther.", style: ui.theme().muted)
    } else {
      // Each window's list has its own name, so that it starts at its top.
      ui.scroll_list(
        "calibrators {detail.selected}",
        stars.size,
        row => calibrator_rows(stars[row], detail),
      )
    }
  })
}

fn calibrator_rows(star: Calibrator, detail: Detail) {
  target = detail.survey.entries[star.at].target
  facts = "{star.degrees_away.to_fixed(1)}° mag {words.magnitude(target.magnitude)}"

  // Names such as Gaia's differ only near their ends, so a long one gets lines of its own.
  // Every other width comes from `tui`, which counts what's drawn. This one differs only in leaving
  // out tabs and control characters, so a name that has them may be cut. NOTES.md asks about that.
  ui.with_size(height: :auto, (columns, _) => {
    if unicode.display_width("{target.name} {facts}") <= columns {
      ui.row(gap: 1, () => {
        ui.label(target.name, style: bold, width: :fill)
        ui.label(facts)
      })
    } else {
      ui.text(target.name, style: bold)
      ui.label(facts, align: :right)
    }
  })

  (text, style) = shared_time(star.shared, detail.selected_stretch().span, detail.survey.flight)
  ui.label(text, style: style)
}

fn shared_time(shared: Span, window: Span, flight: Flight) -> (Text, Style) {
  // A star that rises late or sets early is never said to last for the whole window.
  claim (result.0 == " the whole window")
    == (shared.start == window.start and shared.end == window.end)

  if shared == window { return (" the whole window", Style { color: :green }) }
  start = words.day_and_time(flight.time_at(shared.start))
  (" {start} for {words.duration(shared.length())}", Style {})
}
