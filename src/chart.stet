// Draws a target's height over time. From the top, there's the curve between the two elevation
// limits, a strip that says what each column's minutes are, a mark under the selected ones, and the
// times.
import extra/tui { Frame, Style }
import ./causes { Causes }
import ./flight { Flight }
import ./legend
import ./minute { Minute }
import ./sphere { Direction }
import ./windows { Span }
import ./words

// Room for a label such as -90°, and a space.
const margin = 5
const rows_below_curve = 3
const muted = Style { dim: true }

// A Braille character is 2 dots wide and 4 tall. These are its bits, by column and row.
const dot_bits: [[u8; 4]; 2] = [[0x01, 0x02, 0x04, 0x40], [0x08, 0x10, 0x20, 0x80]]

// `causes` has those of every minute that's drawn in the cell.
type Cell { dots: u8 = 0, causes: Causes = Causes {} }

// The area of the curve, in cells, and the elevations at its edges.
type Plot { columns: Size, rows: Size, bottom: F64, top: F64 }

// Draws the minutes in `shown`. A frame that's too small is left blank.
pub fn draw(edit frame: Frame, flight: Flight, target: Direction, shown: Span, selected: Span) {
  require shown.length() > 0

  if frame.columns <= margin or frame.rows <= rows_below_curve { return }
  minutes = flight.minutes[shown.start..shown.end]
  elevations = minutes.map(minute => minute.elevation(target))
  plot = Plot(frame.columns - margin, frame.rows - rows_below_curve, elevations, flight, minutes)

  draw_limits(edit frame, plot, flight, minutes)
  draw_curve(edit frame, plot, minutes, target, elevations)
  for column in 0..plot.columns {
    part = part_of(minutes.size, column, plot.columns)
    (mark, style) = strip_mark(minutes[part.start..part.end], target)
    frame.put(margin + column, plot.rows, mark, style)
    if shown.start + part.start < selected.end and selected.start < shown.start + part.end {
      frame.put(margin + column, plot.rows + 1, "▔", Style { bold: true })
    }
  }

  draw_times(edit frame, plot, flight, shown)
}

// The plot holds the whole curve and both limits, and ends at multiples of 10°.
fn Plot.new(
  columns: Size,
  rows: Size,
  elevations: [F64],
  flight: Flight,
  minutes: [Minute],
) -> Plot {
  var bottom = flight.limits.max_elevation_deg, top = flight.limits.max_elevation_deg
  for at, elevation in elevations {
    bottom = min(bottom, min(elevation, minutes[at].lowest_elevation()))
    top = max(top, elevation)
  }

  Plot { columns, rows, bottom: (bottom / 10.0).floor() * 10.0, top: (top / 10.0).ceil() * 10.0 }
}

// Counts from the top.
fn Plot.dot_row(self, elevation: F64) -> Int {
  last = 4 * @rows - 1
  ((@top - elevation) / (@top - @bottom) * F64(last)).round().to_int_clamped(0, last)
}

// Returns the minutes that one of `count` columns stands for. That's at least one, so if there are
// more columns than minutes, neighbors share a minute.
fn part_of(minutes: Size, column: Size, count: Size) -> Span {
  start = column * minutes / count
  Span { start, end: max((column + 1) * minutes / count, start + 1) }
}

fn braille(dots: u8) -> Text {
  "{Char.of(0x2800 + u32(dots)) else panic("all 256 are characters")}"
}

fn draw_limits(edit frame: Frame, plot: Plot, flight: Flight, minutes: [Minute]) {
  // The limits' labels come last, to cover any other that's in the same row.
  highest = flight.limits.max_elevation_deg
  for elevation in [plot.top, plot.bottom, minutes[0].lowest_elevation(), highest] {
    label = "{elevation.round().to_int_clamped()}°".pad_start(margin - 1)
    frame.put(0, plot.dot_row(elevation) / 4, label, muted)
  }

  for column in 0..plot.columns {
    lowest = minutes[part_of(minutes.size, column, plot.columns).start].lowest_elevation()
    for dot_row in [plot.dot_row(lowest), plot.dot_row(highest)] {
      frame.put(margin + column, dot_row / 4, braille(dot_bits[0][dot_row % 4]), muted)
    }
  }
}

fn draw_curve(
  edit frame: Frame,
  plot: Plot,
  minutes: [Minute],
  target: Direction,
  elevations: [F64],
) {
  var cells = List.filled(plot.columns * plot.rows, Cell {}), previous = plot.dot_row(elevations[0])
  for dot_column in 0..2 * plot.columns {
    part = part_of(minutes.size, dot_column, 2 * plot.columns)
    for at in part.start..part.end {
      current = plot.dot_row(elevations[at])
      for dot_row in min(previous, current)..=max(previous, current) {
        edit cell = cells[dot_row / 4 * plot.columns + dot_column / 2]
        cell.dots |= dot_bits[dot_column % 2][dot_row % 4]
        cell.causes = cell.causes.union(minutes[at].causes(target))
      }

      previous = current
    }
  }

  for at, cell in cells {
    if cell.dots == 0 { continue }
    frame.put(
      margin + at % plot.columns,
      at / plot.columns,
      braille(cell.dots),
      legend.style(cell.causes),
    )
  }
}

// A column is drawn as a window only if all of its minutes are usable, so that a short gap can't
// make two windows look like one.
fn strip_mark(minutes: [Minute], target: Direction) -> (Str, Style) {
  spec has_usable = minutes.any(minute => minute.is_usable(target))
  spec has_blocked = minutes.any(minute => not minute.is_usable(target))
  spec all = causes_in(minutes, target)
  claim (result.0 == "█") == not has_blocked
  claim (result.0 == "▒") == (has_usable and has_blocked)

  // With no usable minute, it's the first of these that blocks any.
  claim if has_blocked and not has_usable {
    result.0
      == if all.near_sun {
        "S"
      } else if all.daylight {
        "D"
      } else if all.below_float {
        "F"
      } else if all.unshaded {
        "U"
      } else if all.near_moon {
        "M"
      } else if all.behind_balloon {
        "B"
      } else {
        "L"
      }
  }

  // A column that's partly usable shows the Sun by its color.
  claim (result.1 == legend.style(Causes { near_sun: true })) == all.near_sun

  var causes = Causes {}
  for at, minute in minutes {
    invariant causes == causes_in(minutes[..at], target)

    causes = causes.union(minute.causes(target))
  }

  is_mixed = not causes.is_empty() and minutes.any(minute => minute.is_usable(target))
  (if is_mixed { legend.mixed_mark } else { legend.mark(causes) }, legend.style(causes))
}

// The limits that are broken in any of these minutes.
spec fn causes_in(minutes: [Minute], target: Direction) -> Causes {
  Causes {
    too_low: minutes.any(minute => minute.causes(target).too_low),
    behind_balloon: minutes.any(minute => minute.causes(target).behind_balloon),
    near_sun: minutes.any(minute => minute.causes(target).near_sun),
    daylight: minutes.any(minute => minute.causes(target).daylight),
    below_float: minutes.any(minute => minute.causes(target).below_float),
    unshaded: minutes.any(minute => minute.causes(target).unshaded),
    near_moon: minutes.any(minute => minute.causes(target).near_moon),
  }
}

fn draw_times(edit frame: Frame, plot: Plot, flight: Flight, shown: Span) {
  spacing = 17
  for column in 0..plot.columns - 12 by spacing {
    minute = shown.start + part_of(shown.length(), column, plot.columns).start
    label = "└{words.day_and_time(flight.time_at(minute))}"
    frame.put(margin + column, plot.rows + 2, label, muted)
  }
}
