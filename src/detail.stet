// The target that the user has opened.
import ./calibration { Calibrator, Known, Radius }
import ./survey { Entry, Survey }
import ./totals { Totals }
import ./windows { Span, Stretch }

const first_radius = 15
const radius_step = 5

pub type Detail {
  pub readonly survey: Frozen<Survey>,
  // A position in the survey.
  pub readonly target: Size,
  // The list's period. Only the calibration stars depend on it.
  pub readonly period: Span,
  pub readonly stretches: Frozen<List<Stretch>>,
  pub readonly totals: Frozen<Totals>,
  // A position in `stretches`.
  pub readonly selected: Size,
  pub readonly radius: Radius,
  // These are for the selected window, or for its part in the period if the period cuts it. A gap
  // has none.
  pub readonly calibrators: Frozen<List<Calibrator>>,
  pub is_zoomed: Bool = false,
}
  claim @target < @survey.entries.size and @selected < @stretches.value.size

  // The timeline is this target's.
  claim @stretches.value
    == windows.timeline(@survey.flight.minutes, @survey.entries[@target].direction)

  // So are the totals, which are for the whole flight.
  claim @totals.value == Totals(@survey.flight.minutes, @survey.entries[@target].direction)

  // The stars are right for the row that's selected now, the period, and the radius that's set now.
  claim are_right_for(
    @survey.value,
    @target,
    @stretches.value[@selected],
    @period,
    @radius,
    @calibrators.value,
  )

// It opens at the row in which `listed` starts. That's all or part of a window, or else it's empty.
pub fn Detail.new(take survey: Frozen<Survey>, target: Size, period: Span, listed: Span) -> Detail {
  proved require target < survey.entries.size
  proved require windows.is_unbroken(
    survey.flight.minutes,
    survey.entries[target].direction,
    listed.start,
    listed.end,
  )

  claim identical(result.survey, survey) and result.target == target and result.period == period
  claim result.is_at(listed)
  claim if listed.length() > 0 and listed == survey.entries[target].longest {
    result.selected_stretch().span == listed
  }

  claim if period.start <= listed.start < period.end {
    every star in result.calibrators.value {
      period.start <= star.shared.start and star.shared.end <= period.end
    }
  }

  entry = survey.entries[target]
  stretches = windows.timeline(survey.flight.minutes, entry.direction)
  selected = stretches.find_where(stretch => stretch.span.start <= listed.start < stretch.span.end)
    else panic("every minute of the flight is in a stretch")
  proof windows.window_is_in_one_stretch(
    survey.flight.minutes, entry.direction, stretches, selected, listed,
  )
  calibrators = calibrators_for(survey.value, target, stretches[selected], period, first_radius)
  totals = Totals(survey.flight.minutes, entry.direction)
  Detail {
    survey,
    target,
    period,
    stretches: Frozen.of(stretches),
    totals: Frozen.of(totals),
    selected,
    radius: first_radius,
    calibrators: Frozen.of(calibrators),
  }
}

pub fn Detail.entry(self) -> read Entry { @survey.entries[@target] }

pub fn Detail.selected_stretch(self) -> Stretch { @stretches.value[@selected] }

// Returns whether the selected row is a window whose stars are for only its part in the period.
pub fn Detail.is_cut_by_period(self) -> Bool {
  row = @selected_stretch()
  span_to_calibrate(row, @period) is some(span) and span != row.span
}

// The selected row is the one in which `listed` starts. Unless that's empty, the row is a window
// that holds all of it.
pub spec fn Detail.is_at(self, listed: Span) -> Bool {
  row = @selected_stretch()
  row.span.start <= listed.start < row.span.end
    and if listed.length() > 0 { row.is_window() and listed.end <= row.span.end }
}

// Returns the minutes that the chart shows. A zoom keeps some on each side of the selected stretch.
pub fn Detail.charted(self) -> Span {
  end = @survey.flight.minutes.size
  if not @is_zoomed { return Span { start: 0, end } }
  span = @selected_stretch().span
  context = max(span.length() / 2, 60)
  Span { start: max(span.start - context, 0), end: min(span.end + context, end) }
}

pub fn Detail.select(edit self, row: Size) {
  require row < @stretches.value.size

  claim @selected == row and @target == old @target and @radius == old @radius
  claim @period == old @period

  if row == @selected { return }
  @selected = row
  @calibrators = Frozen.of(
    calibrators_for(@survey.value, @target, @stretches.value[@selected], @period, @radius)
  )
}

// It stays as it is at either end of its range.
pub fn Detail.step_radius(edit self, steps: Int) {
  claim @period == old @period

  radius = Radius.of(@radius + steps * radius_step) else return
  known = Known { radius: @radius, stars: @calibrators.value }
  @calibrators =
    Frozen.of(calibrators_for(@survey.value, @target, @selected_stretch(), @period, radius, known))
  @radius = radius
}

// Returns the minutes that a row's calibration stars are for. A gap has none.
fn span_to_calibrate(stretch: Stretch, period: Span) -> Span? {
  if not stretch.is_window() { return none }
  (start, end) = (max(stretch.span.start, period.start), min(stretch.span.end, period.end))
  if start < end { Span { start, end } } else { stretch.span }
}

// `known` has the same row's stars at another radius.
fn calibrators_for(
  survey: Survey,
  target: Size,
  stretch: Stretch,
  period: Span,
  radius: Radius,
  known: Known? = none,
) -> List<Calibrator> {
  proved require if known is some(earlier) {
    are_right_for(survey, target, stretch, period, earlier.radius, earlier.stars)
  }

  claim are_right_for(survey, target, stretch, period, radius, result)

  span = span_to_calibrate(stretch, period) else return []
  calibration.for_span(survey, target, span, radius, known)
}

// A window that meets the period has the stars of the minutes that are in both. Any other window
// has those of all its minutes. That's worked out again here, so that a slip in `span_to_calibrate`
// can't change the claims too.
spec fn are_right_for(
  survey: Survey,
  target: Size,
  stretch: Stretch,
  period: Span,
  radius: Radius,
  stars: [Calibrator],
) -> Bool {
  if not stretch.is_window() { return stars.is_empty() }
  (start, end) = (max(stretch.span.start, period.start), min(stretch.span.end, period.end))
  if start < end {
    calibration.are_right(survey, target, Span { start, end }, radius, stars)
  } else {
    calibration.are_right(survey, target, stretch.span, radius, stars)
  }
}
