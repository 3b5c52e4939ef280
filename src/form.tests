import ./fixtures
import ./made_up
import ./limits

test parse_minutes {
  "0"       => 0
  "90"      => 90
  "45m"     => 45
  "2h30"    => 150
  "2H 30M"  => 150
  "1.5h"    => 90
  "3d"      => 4320
  "1d12h30" => 2190
  "61s"     => 2
  "-1"      => none
  "-1s"     => none
  "soon"    => none
  "2:30"    => none
}

// After 2h30, this looks like a day and a half. Read as minutes, it would list shorter windows.
test "1d12 isn't taken for a day and 12 minutes" {
  expect Form { unbroken: "1d12" }.filter() fails :unbroken
}

test "a last number may leave out its unit only if minutes come next" (first: u8, last: u8) {
  (unit, minutes, is_hours) = each(
    ("h", 60, true),
    ("H", 60, true),
    (" hours", 60, true),
    ("d", 1440, false),
    (" days", 1440, false),
    ("w", 10_080, false),
    ("y", 525_600, false),
  )
  typed = "{first}{unit}{each("", " ")}{last}"
  total = Int(first) * minutes + Int(last)
  expect parse_minutes("{typed}m") == total
  expect if is_hours { parse_minutes(typed) == total } else { parse_minutes(typed) is none }
}

test "a time can be typed as it's shown" (minutes: u16) {
  expect parse_minutes(words.duration(minutes)) == Int(minutes)
}

test "an empty form asks for any target that's ever visible" {
  expect Form { faintest: " " }.filter() == Filter { unbroken_minutes: 1 }
}

test "each field goes to its filter" {
  expect Form { name: "NGC 2", kind: "galaxy", faintest: " -1.5", unbroken: "2h " }.filter()
    == Filter { words: ["ngc", "2"], kind: "galaxy", faintest: -1.5, unbroken_minutes: 120 }
}

test "a field that can't be read isn't ignored" {
  expect Form { faintest: "dim" }.filter() fails :faintest
  expect Form { unbroken: "999999999999999999999" }.filter() fails :unbroken
}

test "whatever is typed is a filter or a mistake" (form: Form) {
  filter = form.filter() catch _ { return }
  expect filter.kind == form.kind
}

test "the kinds form a ring with any" {
  var form = Form {}, seen = List<Text?>()
  for step in [1, 1, 1, -1] {
    form.step_kind(["cloud", "star"], step)
    seen.push(form.kind)
  }

  expect seen == ["cloud", "star", none, "star"]
}

// Only its start and its length matter here.
fn flight_of(start: Str, length: Size) -> Flight {
  Flight {
    start: time.parse("{start}:00Z") else panic("it's a time"),
    limits: limits.parse(fixtures.limits_text) catch _ { panic("they're valid") },
    minutes: List.filled(length, made_up.minute_of(:clear)),
  }
}

// It ends at Jan 02 03:00.
fn new_year_flight() -> Flight { flight_of("2027-12-30T03:00", 3 * 1440) }

test "case, extra spaces and the day's leading zero don't count in a time" {
  typed = each("Jan 01 06:00", "jan 1 06:00", "  JAN   01  06 : 00 ", "Jan\u{a0}1\t06:00\u{2009}")
  expect parse_time(typed, new_year_flight()) == 2 * 1440 + 180
}

test "a time isn't read unless it's written as the screens write it" {
  typed = each(
    "tomorrow",
    "Dec 31",
    "06:00",
    "31 Dec 06:00",
    "December 31 06:00",
    "De 31 06:00",
    "Dec 32 00:00",
    "Jan 0 06:00",
    "Jan 001 06:00",
    "Jan +1 06:00",
    "Jan 11:00",
    "Dec 31 24:00",
    "Dec 31 06:60",
    "Dec 31 6:00",
    "Dec 31 06:0",
    "Dec 31 06:00:00",
    "Dec 31 06:00 pm",
    "Dec 31 2027 06:00",
  )
  expect parse_time(typed, new_year_flight()) is none
}

test "a time has to be in the flight, or at its end" {
  flight = new_year_flight()
  expect parse_time("Dec 30 03:00", flight) == 0 and parse_time("Jan 02 03:00", flight) == 4320
  expect parse_time(each("Dec 30 02:59", "Jan 02 03:01", "Jun 01 00:00"), flight) is none
}

test "in a flight of over a year, a time means the first such one" {
  flight = flight_of("2027-02-28T12:00", 400 * 1440)
  expect parse_time("Mar 01 12:00", flight) == 1440
  expect parse_time("Feb 28 11:59", flight) == 365 * 1440 - 1
  expect parse_time("Feb 29 12:00", flight) == 366 * 1440
}

test "any minute of a flight can be typed as it's shown" (day: u16, length: u8, offset: u16) {
  start = Moment.epoch() + 24h * Int(day) + 1m * Int(offset)
  flight = Flight { ..flight_of("2000-01-01T00:00", Int(length) * 20), start }
  for minute in [-1, 0, offset % (flight.minutes.size + 1), flight.minutes.size + each(0, 1)] {
    found = parse_time(words.day_and_time(flight.time_at(minute)), flight)
    expect if 0 <= minute <= flight.minutes.size { found == minute } else { found is none }
  }
}

test "an empty end of a period is the flight's own" {
  flight = new_year_flight()
  expect Form { period_start: " " }.period(flight) == Span { start: 0, end: 4320 }
  expect Form { period_start: "Dec 30 04:00" }.period(flight) == Span { start: 60, end: 4320 }
  expect Form { period_end: "Dec 30 04:00" }.period(flight) == Span { start: 0, end: 60 }
}

test "a period has to have a minute in it" {
  flight = new_year_flight()
  period_end = each("Dec 31 06:00", "Dec 31 05:59")
  expect Form { period_start: "Dec 31 06:00", period_end }.period(flight) fails :period_order
  expect Form { period_end: "Dec 30 03:00" }.period(flight) fails :period_order
  expect Form { period_start: "Jan 02 03:00" }.period(flight) fails :period_start
}

test "whatever is typed is a period of the flight or a mistake" (form: Form) {
  span = form.period(new_year_flight()) catch _ { return }
  expect span.start < span.end <= 4320
}

test "a mistake in a period gives the times that can be typed" {
  expect Mistake.period_start.message(new_year_flight())
    == "Type a Period start from Dec 30 03:00 to Jan 02 02:59, or leave that field empty."
  expect Mistake.period_end.message(new_year_flight())
    == "Type a Period end from Dec 30 03:01 to Jan 02 03:00, or leave that field empty."
}
