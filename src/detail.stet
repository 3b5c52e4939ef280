// The target that the user has opened.
import ./flight { Flight }
import ./survey { Entry }
import ./windows { Stretch }

pub type Detail {
  pub readonly entry: Entry,
  pub readonly stretches: Frozen<List<Stretch>>,
  // A position in `stretches`.
  pub readonly selected: Size,
}

// It opens at the longest window, or at the first gap if there's no window.
pub fn Detail.new(take entry: Entry, flight: Flight) -> Detail {
  stretches = windows.timeline(flight.minutes, entry.direction)
  selected = stretches.find_where(stretch => stretch.span.start == entry.longest.start)
    else panic("a flight has minutes, and a window starts a stretch")
  Detail { entry, stretches: Frozen.of(stretches), selected }
}

pub fn Detail.selected_stretch(self) -> Stretch { @stretches.value[@selected] }

pub fn Detail.select(edit self, row: Size) {
  require row < @stretches.value.size

  @selected = row
}
