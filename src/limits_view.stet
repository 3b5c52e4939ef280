// What Ctrl-T shows: the limits, and what each of them costs the target that's open.
import extra/term_ui as ui
import extra/tui { Style }
import ./causes { Cause }
import ./detail { Detail }
import ./legend
import ./limits { Limits }
import ./words

const cause_width = 14
const total_width = 13

const bold = Style { bold: true }

pub fn show(limits: Limits, opened: Detail?) {
  if opened is some(detail) { heading(detail) }

  ui.row(gap: 2, style: bold, () => {
    ui.label("Cause", width: :fixed(cause_width))
    ui.label("Limit", width: :fill)
    if opened is not none { total_cells("Total blocked", "Total alone") }
  })

  for cause in Cause.all {
    ui.row(gap: 2, style: Style { dim: not limits.is_set(cause) }, () => {
      ui.label(cause.label, style: legend.style_of(cause), width: :fixed(cause_width))
      ui.text(value_of(cause, limits) else "not set", width: :fill)
      if opened is some(detail) and limits.is_set(cause) {
        blocked = detail.totals.blocked_by(cause)
        total_cells(words.duration(blocked.in_all), words.duration(blocked.alone))
      }
    })
  }

  if opened is not none {
    ui.column(padding: (0, 1), style: ui.theme().muted, () => {
      ui.text("These are totals for the whole flight, and not unbroken time.")
      ui.text("A limit blocks a minute alone if every other limit is met in it.")
    })
  }
}

fn heading(detail: Detail) {
  ui.text(detail.entry().target.name, style: bold)
  ui.label("Total usable time: {words.duration(detail.totals.usable)}")
  ui.label("")
}

fn total_cells(in_all: Str, alone: Str) {
  for text in [in_all, alone] { ui.label(text, align: :right, width: :fixed(total_width)) }
}

// The numbers aren't rounded, so that they can be compared with the file.
fn value_of(cause: Cause, limits: Limits) -> Text? {
  match cause {
    :too_low => "min elevation {limits.min_elevation_deg}°"
    :behind_balloon => "max elevation {limits.max_elevation_deg}°"
    :near_sun => "min Sun angle {limits.min_sun_angle_deg}°"
    :daylight => "max Sun elevation {try limits.max_sun_elevation_deg}°"
    :below_float => "min altitude {try limits.min_altitude_m} m"
    :unshaded =>
      "Sun azimuth {try limits.min_sun_azimuth_deg}° to {try limits.max_sun_azimuth_deg}°"
    :near_moon => "min Moon angle {try limits.min_moon_angle_deg}°"
  }
}
