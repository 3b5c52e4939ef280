// What Ctrl-T shows: the limits.
import extra/term_ui as ui
import extra/tui { Style }
import ./flight { Causes }
import ./legend
import ./limits { Cause, Limits }

const cause_width = 14

const bold = Style { bold: true }

pub fn show(limits: Limits) {
  ui.row(gap: 2, style: bold, () => {
    ui.label("Cause", width: :fixed(cause_width))
    ui.label("Limit", width: :fill)
  })

  for cause in Cause.all {
    ui.row(gap: 2, style: Style { dim: not limits.is_set(cause) }, () => {
      causes = Causes.only(cause)
      ui.label(legend.label(causes), style: legend.style(causes), width: :fixed(cause_width))
      ui.text(value_of(cause, limits) else "not set", width: :fill)
    })
  }
}

// The numbers aren't rounded, so that they can be compared with the file.
fn value_of(cause: Cause, limits: Limits) -> Text? {
  match cause {
    :too_low => "min elevation {limits.min_elevation_deg}°"
    :behind_balloon => "max elevation {limits.max_elevation_deg}°"
    :near_sun => "min Sun angle {limits.min_sun_angle_deg}°"
    :daylight => "max Sun elevation {try limits.max_sun_elevation_deg}°"
    :below_float => "min altitude {try limits.min_altitude_m} m"
    :unshaded =>
      "Sun azimuth {try limits.min_sun_azimuth_deg}° to {try limits.max_sun_azimuth_deg}°"
    :near_moon => "min Moon angle {try limits.min_moon_angle_deg}°"
  }
}
