// The target that the user has opened.
import ./calibration { Calibrator, Radius }
import ./survey { Entry, Survey }
import ./windows { Span, Stretch }

const radius_step = 5

pub type Detail {
  pub readonly survey: Frozen<Survey>,
  // A position in the survey.
  target: Size,
  pub readonly stretches: Frozen<List<Stretch>>,
  // A position in `stretches`.
  pub readonly selected: Size,
  pub readonly radius: Radius = 15,
  // These are for the selected stretch, so there are none while it's a gap.
  pub readonly calibrators: Frozen<List<Calibrator>> = Frozen.of([]),
  pub is_zoomed: Bool = false,
}

// It opens at the longest window, or at the first gap if there's no window.
pub fn Detail.new(take survey: Frozen<Survey>, target: Size) -> Detail {
  entry = survey.entries[target]
  stretches = windows.timeline(survey.flight.minutes, entry.direction)
  selected = stretches.find_where(stretch => stretch.span.start == entry.longest.start)
    else panic("a flight has minutes, and a window starts a stretch")
  var detail = Detail { survey, target, stretches: Frozen.of(stretches), selected }
  detail.find_calibrators()
  detail
}

pub fn Detail.entry(self) -> read Entry { @survey.entries[@target] }

pub fn Detail.selected_stretch(self) -> Stretch { @stretches.value[@selected] }

// Returns the minutes that the chart shows. A zoom keeps some on each side of the selected stretch.
pub fn Detail.charted(self) -> Span {
  end = @survey.flight.minutes.size
  if not @is_zoomed { return Span { start: 0, end } }
  span = @selected_stretch().span
  context = max(span.length() / 2, 60)
  Span { start: max(span.start - context, 0), end: min(span.end + context, end) }
}

pub fn Detail.select(edit self, row: Size) {
  require row < @stretches.value.size

  if row == @selected { return }
  @selected = row
  @find_calibrators()
}

// It stays as it is at either end of its range.
pub fn Detail.step_radius(edit self, steps: Int) {
  @radius = Radius.of(@radius + steps * radius_step) else return
  @find_calibrators()
}

fn Detail.find_calibrators(edit self) {
  stretch = @selected_stretch()
  @calibrators = Frozen.of(
    if stretch.is_window() {
      calibration.for_window(@survey.value, @target, stretch.span, @radius)
    } else {
      []
    }
  )
}
