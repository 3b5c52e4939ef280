// Every target of the catalog, with its longest window in the flight.
import parallel
import unicode
import ./catalog { Target }
import ./flight { Flight }
import ./minute { Minute }
import ./sphere { Direction }
import ./windows { Span }

pub data Entry { target: Target, direction: Direction, longest: Span, search_key: Text }

pub type Survey { pub readonly flight: Flight, pub readonly entries: List<Entry> }
  // The window that's kept for a target is a real one, and the flight has none longer.
  claim every entry in @entries { has_its_longest(entry, @flight.minutes) }

  // Each target is judged at its own place in the sky, and found by its own name.
  claim every entry in @entries { is_from_its_target(entry) }

spec fn is_from_its_target(entry: Entry) -> Bool {
  target = entry.target
  identical(entry.direction, sphere.direction(target.right_ascension, target.declination))
    and entry.search_key == search_key(target.name)
}

pub spec fn has_its_longest(entry: Entry, minutes: [Minute]) -> Bool {
  windows.is_unbroken(minutes, entry.direction, entry.longest.start, entry.longest.end)
    and windows.has_no_longer_window(
      minutes,
      entry.direction,
      0,
      minutes.size,
      entry.longest.length(),
    )
}

// This judges every target in every minute, so it's done once, on all cores.
pub fn Survey.new(targets: [Target], take flight: Flight) -> Survey {
  claim identical(result.flight, flight) and result.entries.size == targets.size
  claim every i, target in targets { identical(result.entries[i].target, target) }

  entries = parallel.map(targets, target => entry_for(target, flight.minutes))
  Survey { flight, entries }
}

fn entry_for(target: Target, minutes: [Minute]) -> Entry {
  claim identical(result.target, target) and has_its_longest(result, minutes)
  claim is_from_its_target(result)

  direction = sphere.direction(target.right_ascension, target.declination)
  longest = windows.longest(minutes, direction, Span { start: 0, end: minutes.size })
  Entry { target, direction, longest, search_key: search_key(target.name) }
}

pub fn Entry.longest_in(self, minutes: [Minute], within: Span) -> Span {
  require within.end <= minutes.size
  proved require has_its_longest(self, minutes)

  claim windows.is_longest_in(minutes, @direction, within, result)

  @known_longest_in(within) else windows.longest(minutes, @direction, within)
}

// Returns how many minutes `longest_in` has to judge.
pub fn Entry.work_for(self, within: Span) -> Size {
  if @known_longest_in(within) is none { within.length() } else { 0 }
}

// The target's longest window in the whole flight often settles this, with no minute judged.
fn Entry.known_longest_in(self, within: Span) -> Span? {
  best = @longest
  if best.length() == 0 { return Span { start: within.start, end: within.start } }
  if within.start <= best.start and best.end <= within.end { return best }
  if best.start <= within.start and within.end <= best.end { return within }
  none
}

// Case and spaces don't count in a search, so ngc253 finds NGC 253.
pub fn search_key(name: Str) -> Text { unicode.words(unicode.name_key(name)).join("") }
