// The filters as the user has typed them.
import time
import unicode
import ./flight { Flight }
import ./search { Filter }
import ./windows { Span }
import ./words

pub data Form {
  name: Text = "",
  kind: Text? = none,
  faintest: Text = "",
  unbroken: Text = "",
  period_start: Text = "",
  period_end: Text = "",
}

pub type Mistake = faintest | unbroken | period_start | period_end | period_order

// Says what to type.
pub fn Mistake.message(self, flight: Flight) -> Text {
  advice = match self {
    :faintest => "a magnitude, such as 6.5"
    :unbroken => "a time, such as 90, 45m, 2h30 or 1d12h"
    :period_start => "a Period start {time_range(flight, 0, flight.minutes.size - 1)}"
    :period_end => "a Period end {time_range(flight, 1, flight.minutes.size)}"
    :period_order => "a Period end that's after the period's start"
  }

  "Type {advice}, or leave that field empty."
}

fn time_range(flight: Flight, first: Int, last: Int) -> Text {
  "from {words.day_and_time(flight.time_at(first))} to {words.day_and_time(flight.time_at(last))}"
}

pub fn Form.filter(self) -> Filter {
  // Each field goes to its own filter, and one that's filled in is never ignored.
  claim if succeeds {
    result.words == search.name_words(@name) and result.kind == @kind
  }

  claim if succeeds {
    identical(
      result.faintest,
      if @faintest.is_blank() { none } else { @faintest.trim().to_float() },
    ) and (@faintest.is_blank() or result.faintest is not none)
  }

  claim if succeeds {
    if @unbroken.is_blank() {
      result.unbroken_minutes == 1
    } else {
      parse_minutes(@unbroken.trim()) == result.unbroken_minutes
    }
  }

  // It's refused only for a field that can't be read.
  claim if fails :faintest {
    not @faintest.is_blank() and @faintest.trim().to_float() is none
  }

  claim if fails :unbroken {
    not @unbroken.is_blank() and parse_minutes(@unbroken.trim()) is none
  }

  var filter = Filter { words: search.name_words(@name), kind: @kind }
  if not @faintest.is_blank() {
    filter.faintest = @faintest.trim().to_float() else fail Mistake.faintest
  }

  if not @unbroken.is_blank() {
    filter.unbroken_minutes = parse_minutes(@unbroken.trim()) else fail Mistake.unbroken
  }

  filter
}

// A part of a minute is rounded up, so that nobody is shown less time than they asked for.
fn parse_minutes(text: Str) -> Size? {
  var typed = text.lower_ascii()

  // A last number with no unit is minutes if it's alone or follows hours. In 1d12, it's unclear.
  is_bare = (try typed.bytes.last()).is_digit()
  if is_bare and (typed.has('h') or not typed.bytes.any(byte => byte.is_letter())) {
    typed.push('m')
  }

  duration = try time.parse_duration(typed)
  if duration < 0s { return none }
  Size.of(duration.micros().ceil_div(60_000_000))
}

pub fn Form.has_period(self) -> Bool { not (@period_start.is_blank() and @period_end.is_blank()) }

// Returns the minutes of the flight that the list is to answer for.
pub fn Form.period(self, flight: Flight) -> Span {
  // An empty field is the flight's own start or end.
  spec from = if @period_start.is_blank() { 0 } else { parse_time(@period_start, flight) }
  spec to = if @period_end.is_blank() {
    flight.minutes.size
  } else {
    parse_time(@period_end, flight)
  }

  claim succeeds == (from is some(first) and to is some(last) and first < last)
  claim if succeeds { from == result.start and to == result.end }
  claim if succeeds { result.start < result.end <= flight.minutes.size }

  var start: Size = 0, end: Size = flight.minutes.size
  if not @period_start.is_blank() {
    start = parse_time(@period_start, flight) else fail Mistake.period_start
    if start == end { fail Mistake.period_start }
  }

  if not @period_end.is_blank() {
    end = parse_time(@period_end, flight) else fail Mistake.period_end
  }

  if end <= start { fail Mistake.period_order }
  Span { start, end }
}

// Reads a time such as Dec 25 06:00. Returns the first minute of the flight that starts then, or
// else the flight's length, if that's when it ends.
fn parse_time(text: Str, flight: Flight) -> Size? {
  claim if result is some(minute) { minute <= flight.minutes.size }

  (before, some(after)) = text.cut(':') else return none
  [month_name, day, hour] = unicode.words(before) else return none
  minute = unicode.trim(after)

  // A time that's half typed mustn't be read, since each new period may take a long search.
  if day.size > 2 or hour.size != 2 or minute.size != 2 { return none }
  clock = try time.TimeOfDay.of(try hour.parse_digits(10), try minute.parse_digits(10), 0)
  month = 1 + try time.month_names.find_where(name => month_name.equals_no_case_ascii(name[..3]))

  end = flight.time_at(flight.minutes.size)
  for year in time.date(flight.start).year..=time.date(end).year {
    date = time.Date.of(year, month, try day.parse_digits(10)) else continue
    at = (date.at(clock) - flight.start).micros().floor_div(60_000_000)
    if 0 <= at <= flight.minutes.size { return at }
  }

  none
}

// Moves through `kinds` and "any", in a ring.
pub fn Form.step_kind(edit self, kinds: [Text], step: Int) {
  current = kinds.find_where(kind => @kind == kind) else kinds.size
  @kind = kinds.get((current + step).floor_mod(kinds.size + 1))
}
