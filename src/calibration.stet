// Finds the calibration stars for one window of a target.
import ./sphere { angle_between }
import ./survey { Survey }
import ./windows { Span }

// How far from its target a calibration star may be, in degrees.
pub type Radius = Int where 0 < it <= 180

pub data Calibrator {
  // Its position in the survey.
  at: Size,
  degrees_away: F64,
  // The longest part of the window in which it can be seen without a break.
  shared: Span,
}

// `target` and `other` are positions in the survey.
spec fn is_nearby_calibrator(survey: Survey, target: Int, other: Int, radius: Radius) -> Bool {
  0 <= target < survey.entries.size
    and 0 <= other < survey.entries.size
    and other != target
    and survey.entries[other].target.is_calibrator
    and angle_between(survey.entries[target].direction, survey.entries[other].direction)
      <= F64(radius)
}

// Those that last for the whole window come first, and then the nearest.
pub fn for_window(survey: Survey, target: Size, window: Span, radius: Radius) -> List<Calibrator> {
  require target < survey.entries.size, window.end <= survey.flight.minutes.size

  // Each is a nearby calibration star, and can be seen throughout the time that's given for it,
  // which is inside the window.
  claim every star in result {
    is_nearby_calibrator(survey, target, star.at, radius)
      and window.start <= star.shared.start < star.shared.end <= window.end
      and windows.is_unbroken(
        survey.flight.minutes,
        survey.entries[star.at].direction,
        star.shared.start,
        star.shared.end,
      )
  }

  // One is left out only if it can't be seen for even a minute of the window.
  claim every at, entry in survey.entries {
    if is_nearby_calibrator(survey, target, at, radius) {
      result.any(star => star.at == at)
        or windows.has_no_longer_window(
          survey.flight.minutes,
          entry.direction,
          window.start,
          window.end,
          0,
        )
    }
  }

  var found = List<Calibrator>()
  for at, entry in survey.entries {
    if at == target or not entry.target.is_calibrator { continue }
    degrees_away = angle_between(survey.entries[target].direction, entry.direction)
    if degrees_away <= F64(radius) {
      shared = windows.longest(survey.flight.minutes, entry.direction, window)
      if shared.length() > 0 { found.push(Calibrator { at, degrees_away, shared }) }
    }
  }

  found.sort_by(star => (star.shared != window, star.degrees_away))
  found
}
