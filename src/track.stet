// The predicted flight track, and where it puts the balloon in each minute.
import time
import ./rows { Invalid, Row }
import ./sphere { Direction, angle_between, direction, sin }

pub data Position { time: Moment, place: Direction, altitude_m: F64 }

// The times of two neighboring rows that are so far apart that some may be missing between them.
pub data Hole { from: Moment, to: Moment }

pub data Track {
  // Where the balloon is at the start of each UTC minute that lies wholly within the track.
  positions: List<Position>,
  // The earliest is first. Their minutes are filled in like any others.
  holes: List<Hole>,
}

const columns: [Str; 4] = ["time", "latitude", "longitude", "altitude_m"]

// A row that comes this long after the last has a mistyped year, and to fill in the minutes between
// them could take all of the computer's memory.
const mistyped_step = 24h * 365

// A longer step between two rows is a hole.
const longest_usual_step = 24h

pub fn parse(text: Str) -> Track {
  // The positions are a minute apart, which `Flight.time_at` relies on.
  claim if succeeds {
    result.positions.size > 0 and is_by_the_minute(result.positions, result.positions[0].time)
  }

  // They're made from all of the file's rows.
  claim if succeeds { identical(result.positions, each_minute(parse_fixes(text))) }

  fixes = parse_fixes(text)
  positions = each_minute(fixes)
  if positions.is_empty() { fail Invalid { message: "it doesn't cover a whole minute" } }
  Track { positions, holes: holes_between(fixes) }
}

fn holes_between(fixes: [Position]) -> List<Hole> {
  var holes = List<Hole>()
  for next in 1..fixes.size {
    (from, to) = (fixes[next - 1].time, fixes[next].time)
    if to - from > longest_usual_step { holes.push(Hole { from, to }) }
  }

  holes
}

spec fn is_by_the_minute(positions: [Position], start: Moment) -> Bool {
  every i, position in positions { position.time.micros() == start.micros() + 60_000_000 * i }
}

fn parse_fixes(text: Str) -> List<Position> {
  // No row is skipped or repeated.
  claim if succeeds { result.size == rows.row_count(text) }

  claim if succeeds {
    every i in 1..result.size { result[i - 1].time < result[i].time }
  }

  rows.parse_each<Position>(text, columns, (row, above) => {
    fix = parse_fix(row)
    if above.last() is some(previous) { check_step(previous, fix, row) }
    fix
  })
}

fn parse_fix(row: Row) -> Position {
  at = time.parse(row.cell("time"))
    else fail row.invalid("time", "a date and time such as 2027-12-20T03:00:00Z")
  latitude = number_within(row, "latitude", -90.0, 90.0)
  longitude = number_within(row, "longitude", -180.0, 360.0)
  altitude_m = number_within(row, "altitude_m", -500.0, 100_000.0)
  Position { time: at, place: direction(longitude, latitude), altitude_m }
}

fn number_within(row: Row, column: Str, low: F64, high: F64) -> F64 {
  if row.cell(column).to_float() is some(number) and low <= number <= high { return number }
  fail row.invalid(column, "a number from {low} to {high}")
}

fn check_step(previous: Position, fix: Position, row: Row) {
  if fix.time <= previous.time { fail row.invalid("time", "later than the row before") }
  if fix.time - previous.time >= mistyped_step {
    fail row.invalid("time", "less than a year after the row before")
  }

  // No one route is the shortest between opposite points.
  if angle_between(previous.place, fix.place) > 179.99 {
    fail row.invalid("longitude", "less than halfway round the Earth from the row before")
  }
}

spec fn is_on_track(position: Position, fixes: [Position]) -> Bool {
  any next in 1..fixes.size {
    fixes[next - 1].time <= position.time < fixes[next].time
      and identical(position, between(fixes[next - 1], fixes[next], position.time))
  }
}

fn each_minute(fixes: [Position]) -> List<Position> {
  // They start at the track's first whole minute, and end with its last.
  claim if fixes is [first, .., last] {
    first_minute = first.time.round_up(1m)
    is_by_the_minute(result, first_minute)
      and result.size == max((last.time.micros() - first_minute.micros()) / 60_000_000, 0)
  }

  // Each is placed between the two rows that come on either side of it.
  claim every position in result { is_on_track(position, fixes) }

  var positions = List<Position>()
  [first, .., last] = fixes else return positions
  var minute = first.time.round_up(1m)
  spec start = minute
  for next in 1..fixes.size {
    // The minutes before the previous row have all been placed.
    invariant minute >= fixes[next - 1].time or last.time - minute < 1m

    while minute < fixes[next].time and last.time - minute >= 1m {
      // Those so far run without a break up to `minute`, and are inside the track.
      invariant is_by_the_minute(positions, start)
      invariant minute.micros() == start.micros() + 60_000_000 * positions.size
      invariant positions.is_empty() or minute <= last.time
      invariant every position in positions { is_on_track(position, fixes) }

      positions.push(between(fixes[next - 1], fixes[next], minute))
      minute += 1m
    }
  }

  positions
}

// The balloon follows a great circle at a steady speed. Averaging the coordinates instead would
// send it the long way round at longitude 180, and in a loop near a pole.
fn between(from: Position, to: Position, at: Moment) -> Position {
  share = (at - from.time).float_seconds() / (to.time - from.time).float_seconds()
  arc = angle_between(from.place, to.place)
  place = if arc < 1e-9 {
    from.place
  } else {
    (from.place * sin((1.0 - share) * arc) + to.place * sin(share * arc)) / sin(arc)
  }

  Position {
    time: at,
    place,
    altitude_m: from.altitude_m + share * (to.altitude_m - from.altitude_m),
  }
}
