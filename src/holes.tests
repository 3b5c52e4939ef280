// The list's warning that rows are missing from the track.
import ./samples
import ./screen { Screen, shows }

// Shows the sample flight, with only some of its track's rows.
fn screen_with_rows(keeps: fn(Str) -> Bool) -> Screen {
  rows = samples.track_text.lines().filter(row => row.starts_with("time") or keeps(row))
  Screen(samples.survey_of(track_file: rows.join("\n")))
}

fn warnings(lines: [Text]) -> List<Text> { lines.filter(line => line.contains("The track")) }

test "four missing days are warned of, whatever is typed" {
  var screen = screen_with_rows(row => not ("2027-12-24" <= row < "2027-12-28"))
  warning = "The track has no rows from Dec 23 21:00 to Dec 28 03:00"
  lines = screen.press("")
  expect warnings(lines) == [warning]
  for title in ["Name", "Kind", "Faintest mag", "Unbroken time", "Period start", "Period end"] {
    expect shows(lines, "╭ {title} ─")
  }

  expect lines.count(line => line.contains("m Dec") and line != warning) == 12

  named = screen.press("wezen")
  expect warnings(named) == [warning] and shows(named, "Wezen star 1.83 73h 24m")
  mistaken = screen.press("\t\tx")
  expect warnings(mistaken) == [warning] and shows(mistaken, "Type a magnitude")
}

test "a track with a row for each day isn't warned of" {
  kept = each("", "T03:00")
  var screen = screen_with_rows(row => row.contains(kept))
  expect warnings(screen.press("")).is_empty()
}

test "of several holes, the earliest of the longest is given" {
  var screen =
    screen_with_rows(row => ["20", "22", "27", "01"].any(day => row.contains("{day}T03")))
  expect warnings(screen.press(""))
    == ["The track has no rows from Dec 22 03:00 to Dec 27 03:00 (and 2 more)"]
}

test "the night flight's track is warned of" {
  var screen = Screen(samples.night_survey())
  expect warnings(screen.press("")) == ["The track has no rows from Apr 16 03:00 to Apr 18 00:00"]
}
