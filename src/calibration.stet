// Finds a target's calibration stars for a span of minutes, which is all or part of a window.
import ./sphere { angle_between }
import ./survey { Entry, Survey, search_key }
import ./windows { Span }

// How far from its target a calibration star may be, in degrees.
pub type Radius = Int where 0 < it <= 180

// A row with the target's name is the target itself if it's within 0.1°. The last digit is for
// rounding, which can put rows that were written just 0.1° apart a little beyond that.
const same_star_degrees = 0.100_000_001

pub data Calibrator {
  // Its position in the survey.
  at: Size,
  degrees_away: F64,
  // The longest part of the span in which it can be seen without a break.
  shared: Span,
}

// Two rows are one star if a search can't tell their names apart, and they're within 0.1°. The
// limit is written out again, so that a slip in `same_star_degrees` can't change the claims too.
spec fn are_one_star(a: Entry, b: Entry) -> Bool {
  opaque
  search_key(a.target.name) == search_key(b.target.name)
    and angle_between(a.direction, b.direction) <= 0.100_000_001
}

// `target` and `other` are positions in the survey.
spec fn is_nearby_calibrator(survey: Survey, target: Int, other: Int, radius: Radius) -> Bool {
  0 <= target < survey.entries.size
    and 0 <= other < survey.entries.size
    and other != target
    and not are_one_star(survey.entries[target], survey.entries[other])
    and survey.entries[other].target.is_calibrator
    and angle_between(survey.entries[target].direction, survey.entries[other].direction)
      <= F64(radius)
}

// It's a nearby calibration star, and the distance that's given is its own. The time that's given
// is inside the span, it can be seen throughout that time, and it has no longer spell there.
pub spec fn is_rightly_offered(
  survey: Survey,
  target: Int,
  span: Span,
  radius: Radius,
  star: Calibrator,
) -> Bool {
  if not is_nearby_calibrator(survey, target, star.at, radius) { return false }
  (minutes, direction) = (survey.flight.minutes, survey.entries[star.at].direction)
  star.degrees_away == angle_between(survey.entries[target].direction, direction)
    and span.start <= star.shared.start < star.shared.end <= span.end
    and windows.is_unbroken(minutes, direction, star.shared.start, star.shared.end)
    and windows.has_no_longer_window(minutes, direction, span.start, span.end, star.shared.length())
}

// It isn't a nearby calibration star, or it can't be seen for even a minute of the span.
pub spec fn is_rightly_left_out(
  survey: Survey,
  target: Int,
  span: Span,
  radius: Radius,
  other: Int,
) -> Bool {
  if is_nearby_calibrator(survey, target, other, radius) {
    windows.has_no_longer_window(
      survey.flight.minutes,
      survey.entries[other].direction,
      span.start,
      span.end,
      0,
    )
  }
}

// These are the stars to offer: each is rightly offered, once, and no other should be.
pub spec fn are_right(
  survey: Survey,
  target: Int,
  span: Span,
  radius: Radius,
  stars: [Calibrator],
) -> Bool {
  (every star in stars { is_rightly_offered(survey, target, span, radius, star) })
    and stars.all_distinct(star => star.at)
    and every other in 0..survey.entries.size {
      stars.any(star => star.at == other)
        or is_rightly_left_out(survey, target, span, radius, other)
    }
}

// The stars that an earlier search of the same span found within `radius`.
pub data Known { radius: Radius, stars: [Calibrator] }

// Those that last for all of the span come first, and then the nearest. To judge a star takes as
// many steps as the span has minutes, so those that are `known` aren't judged again.
pub fn for_span(
  survey: Survey,
  target: Size,
  span: Span,
  radius: Radius,
  known: Known? = none,
) -> List<Calibrator> {
  require target < survey.entries.size, span.end <= survey.flight.minutes.size
  proved require if known is some(earlier) {
    are_right(survey, target, span, earlier.radius, earlier.stars)
  }

  claim are_right(survey, target, span, radius, result)

  var found = in_ring(survey, target, span, known?.radius, radius)
  if known is some(earlier) {
    kept = earlier.stars.filter(star => star.degrees_away <= F64(radius))

    // They're still right at this radius, and none of them is in the ring.
    prove every star in kept { is_rightly_offered(survey, target, span, radius, star) }
    prove every star in kept { is_inside(survey, target, star.at, earlier.radius) }
    prove kept.all_distinct(star => star.at)
    found += kept
  }

  prove found.all_distinct(star => star.at)
  prove are_right(survey, target, span, radius, found)

  found.sort_by(star => (star.shared != span, star.degrees_away))
  found
}

// Returns the stars that are within `outer`, but not within `inner`.
fn in_ring(
  survey: Survey,
  target: Size,
  span: Span,
  inner: Radius?,
  outer: Radius,
) -> List<Calibrator> {
  require target < survey.entries.size, span.end <= survey.flight.minutes.size

  claim result.all_distinct(star => star.at)
  claim every star in result {
    is_rightly_offered(survey, target, span, outer, star)
      and not is_inside(survey, target, star.at, inner)
  }

  claim every other in 0..survey.entries.size {
    result.any(star => star.at == other)
      or is_rightly_left_out(survey, target, span, outer, other)
      or is_inside(survey, target, other, inner)
  }

  var found = List<Calibrator>()
  for at, entry in survey.entries {
    invariant found.all_distinct(star => star.at) and every star in found { star.at < at }

    if at == target or not entry.target.is_calibrator { continue }
    degrees_away = angle_between(survey.entries[target].direction, entry.direction)
    is_namesake = entry.search_key == survey.entries[target].search_key
    if is_namesake and degrees_away <= same_star_degrees { continue }
    if inner is some(searched) and degrees_away <= F64(searched) { continue }
    if degrees_away <= F64(outer) {
      shared = entry.longest_in(survey.flight.minutes, span)
      if shared.length() > 0 { found.push(Calibrator { at, degrees_away, shared }) }
    }
  }

  found
}

spec fn is_inside(survey: Survey, target: Int, other: Int, inner: Radius?) -> Bool {
  inner is some(radius) and is_nearby_calibrator(survey, target, other, radius)
}
