// Finds the calibration stars for one window of a target.
import ./sphere { angle_between }
import ./survey { Survey }
import ./windows { Span }

// How far from its target a calibration star may be, in degrees.
pub type Radius = Int where 0 < it <= 180

pub data Calibrator {
  // Its position in the survey.
  at: Size,
  degrees_away: F64,
  // The longest part of the window in which it can be seen without a break.
  shared: Span,
}

// `target` and `other` are positions in the survey.
spec fn is_nearby_calibrator(survey: Survey, target: Int, other: Int, radius: Radius) -> Bool {
  0 <= target < survey.entries.size
    and 0 <= other < survey.entries.size
    and other != target
    and survey.entries[other].target.is_calibrator
    and angle_between(survey.entries[target].direction, survey.entries[other].direction)
      <= F64(radius)
}

// It's a nearby calibration star, and the distance that's given is its own. The time that's given
// is inside the window, it can be seen throughout that time, and it has no longer spell there.
pub spec fn is_rightly_offered(
  survey: Survey,
  target: Int,
  window: Span,
  radius: Radius,
  star: Calibrator,
) -> Bool {
  if not is_nearby_calibrator(survey, target, star.at, radius) { return false }
  (minutes, direction) = (survey.flight.minutes, survey.entries[star.at].direction)
  star.degrees_away == angle_between(survey.entries[target].direction, direction)
    and window.start <= star.shared.start < star.shared.end <= window.end
    and windows.is_unbroken(minutes, direction, star.shared.start, star.shared.end)
    and windows.has_no_longer_window(
      minutes,
      direction,
      window.start,
      window.end,
      star.shared.length(),
    )
}

// It isn't a nearby calibration star, or it can't be seen for even a minute of the window.
pub spec fn is_rightly_left_out(
  survey: Survey,
  target: Int,
  window: Span,
  radius: Radius,
  other: Int,
) -> Bool {
  if is_nearby_calibrator(survey, target, other, radius) {
    windows.has_no_longer_window(
      survey.flight.minutes,
      survey.entries[other].direction,
      window.start,
      window.end,
      0,
    )
  }
}

// Those that last for the whole window come first, and then the nearest.
pub fn for_window(survey: Survey, target: Size, window: Span, radius: Radius) -> List<Calibrator> {
  require target < survey.entries.size, window.end <= survey.flight.minutes.size

  claim every star in result { is_rightly_offered(survey, target, window, radius, star) }
  claim every other in 0..survey.entries.size {
    result.any(star => star.at == other)
      or is_rightly_left_out(survey, target, window, radius, other)
  }

  // No star is offered twice.
  claim result.all_distinct(star => star.at)

  var found = List<Calibrator>()
  for at, entry in survey.entries {
    invariant found.all_distinct(star => star.at) and every star in found { star.at < at }
    invariant every star in found { is_rightly_offered(survey, target, window, radius, star) }
    invariant every other in 0..at {
      found.any(star => star.at == other)
        or is_rightly_left_out(survey, target, window, radius, other)
    }

    if at == target or not entry.target.is_calibrator { continue }
    degrees_away = angle_between(survey.entries[target].direction, entry.direction)
    if degrees_away <= F64(radius) {
      shared = windows.longest(survey.flight.minutes, entry.direction, window)
      if shared.length() > 0 { found.push(Calibrator { at, degrees_away, shared }) }
    }
  }

  found.sort_by(star => (star.shared != window, star.degrees_away))
  found
}
