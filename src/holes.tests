// The list's warning that rows are missing from the track.
import time
import ./fixtures
import ./keys { escape, typing }
import ./samples
import ./screen { Screen, listed, shows, shows_every_filter }

// Shows the sample flight, with only some of its track's rows.
fn screen_with_rows(keeps: fn(Str) -> Bool) -> Screen {
  rows = samples.track_text.lines().filter(row => row.starts_with("time") or keeps(row))
  Screen(samples.survey_of(track_file: rows.join("\n")))
}

fn warnings(lines: [Text]) -> List<Text> { lines.filter(line => line.contains("The track")) }

test "four missing days are warned of, whatever is typed" {
  var screen = screen_with_rows(row => not ("2027-12-24" <= row < "2027-12-28"))
  warning = "The track has no rows from Dec 23 21:00 to Dec 28 03:00"
  lines = screen.press("")
  expect warnings(lines) == [warning]
  expect shows_every_filter(lines)
  expect listed(lines).count(row => row.contains("m Dec")) == 12

  named = screen.press("wezen")
  expect warnings(named) == [warning] and shows(named, "Wezen star 1.83 73h 24m")
  mistaken = screen.press(typing(faintest: "x"))
  expect warnings(mistaken) == [warning] and shows(mistaken, "Type a magnitude")
}

test "a track with a row for each day isn't warned of" {
  kept = each("", "T03:00")
  var screen = screen_with_rows(row => row.contains(kept))
  expect warnings(screen.press("")).is_empty()
}

test "of several holes, the earliest of the longest is given" {
  var screen =
    screen_with_rows(row => ["20", "22", "27", "01"].any(day => row.contains("{day}T03")))
  expect warnings(screen.press(""))
    == ["The track has no rows from Dec 22 03:00 to Dec 27 03:00 (and 2 more)"]
}

test "the night flight's track is warned of" {
  var screen = Screen(samples.night_survey())
  expect warnings(screen.press("")) == ["The track has no rows from Apr 16 03:00 to Apr 18 00:00"]
}

// The time from one row to the next. With so few, they often tie.
table Step         | seconds: Int {
  six_hours        | 21_600
  under_a_day      | 86_399
  a_day            | 86_400
  a_second_over    | 86_401
  two_seconds_over | 86_402
  thirty_hours     | 108_000
}

type Steps = List<Step> where 1 <= it.size <= 5
type Second = Int where 0 <= it < 60

// `seconds` is counted from the start of January 1.
fn written(seconds: Int) -> Text {
  (day, hour, minute) = (1 + seconds / 86_400, seconds / 3600 % 24, seconds / 60 % 60)
  "Jan {day.zero_pad(2)} {hour.zero_pad(2)}:{minute.zero_pad(2)}"
}

test "every step of over 24 hours is named or counted, and no other" (first: Second, steps: Steps) {
  times = List.filled_by(steps.size + 1, row => first + steps[..row].sum(step => step.seconds))
  new_year = time.parse("2028-01-01T00:00:00Z") else panic("it's a time")
  rows = times.map(seconds => "{time.format(new_year + 1s * seconds)},0,0,37000")
  track_file = "time,latitude,longitude,altitude_m\n" + rows.join("\n")

  var expected = List<Text>(), longest = 86_400
  others = steps.count(step => step.seconds > 86_400) - 1
  more = if others > 0 { " (and {others} more)" } else { "" }
  for at, step in steps {
    if step.seconds <= longest { continue }
    longest = step.seconds
    expected = ["The track has no rows from {written(times[at])} to {written(times[at + 1])}{more}"]
  }

  var screen = Screen(fixtures.survey_of(track_file: track_file))
  for keys in ["", "zz", typing(start: "Jan 1"), " 02:00", escape] {
    expect warnings(screen.press(keys)) == expected
  }
}
