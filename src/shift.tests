// Planning one shift, as the team does it on the sample flights.
import ./keys { ctrl_t, down, escape, shift_tab_to, tab, tab_to, typing, up }
import ./model { World }
import ./samples
import ./screen { Screen, listed, panel, shows, shows_every_filter }

test "23 of the 50 targets with two unbroken hours have them in one shift" {
  var screen = Screen(samples.survey_of())
  expect shows(screen.press(typing(unbroken: "2h")), "50 of 70 targets")
  _ = screen.press(tab_to(:end, from: :unbroken) + "Dec 25 10:00")
  expect shows(screen.press(shift_tab_to(:start, from: :end) + "Dec 25 06:00"), "23 of 70 targets")
}

test "Sirius is listed and opened at its window in the period, and keeps its other windows" {
  var screen = Screen(samples.survey_of())
  lines = screen.press(typing("sirius", start: "Dec 21 10:00", end: "Dec 21 23:00"))
  expect listed(lines) == ["Sirius star -1.46 10h 44m Dec 21 11:25"]
  expect screen.press("\r")[1] == "11 windows. The longest is 10h 44m."
  expect screen.selected_row() == "Dec 21 11:25 10h 44m window"
  expect shows(screen.press(ctrl_t), "Total usable time: 114h 02m")
}

test "a target that isn't visible in the period opens where the period starts" {
  var screen = Screen(samples.survey_of())
  lines = screen.press(typing("sirius", start: "Dec 21 23:00", end: "Dec 22 12:00"))
  expect listed(lines).is_empty() and shows(lines, "· 1 more not visible then")
  expect listed(screen.press(shift_tab_to(:unbroken, from: :end) + "0"))
    == ["Sirius star -1.46 not then"]
  _ = screen.press("\r")
  expect screen.selected_row() == "Dec 21 22:09 15h 23m too low"
}

test "two nebulae have four hours in the night flight's first day" {
  var screen = Screen(samples.night_survey())
  lines = screen.press(typing("nebula", unbroken: "4h", end: "apr 17  00:00"))
  expect listed(lines) is [first, second]
    and first.starts_with("Tarantula Nebula")
    and first.ends_with(" 9h 15m Apr 16 07:49")
    and second.starts_with("Carina Nebula")
    and second.ends_with(" 4h 17m Apr 16 12:47")
  expect shows(lines, "· 3 more without that much time")
}

test "nothing is visible in a period of daylight" {
  var screen = Screen(samples.night_survey())
  lines = screen.press(typing(end: "Apr 16 06:00"))
  expect listed(lines).is_empty() and shows(lines, "· 70 more not visible then")
}

test "a period that's the whole flight, across the new year, lists what no period does" {
  var screen = Screen(samples.survey_of(), (80, 70))
  before = listed(screen.press(""))
  expect before.size == 50
  expect listed(screen.press(typing(start: "DEC 20 03:00", end: "Jan 1 03:00"))) == before
}

test "a period that's wrong lists nothing, and says what to type" {
  (start, end, advice) = each(
    ("tomorrow", "", "start from Dec 20 03:00 to Jan 01 02:59"),
    ("Dec 25", "", "start from Dec 20 03:00 to Jan 01 02:59"),
    ("Dec 32 00:00", "", "start from Dec 20 03:00 to Jan 01 02:59"),
    ("Dec 25 24:00", "", "start from Dec 20 03:00 to Jan 01 02:59"),
    ("Dec 20 02:59", "", "start from Dec 20 03:00 to Jan 01 02:59"),
    ("", "Jan 01 03:01", "end from Dec 20 03:01 to Jan 01 03:00"),
    ("Dec 25 06:00", "Dec 25 06:00", "end that's after the period's start"),
  )
  var screen = Screen(samples.survey_of())
  lines = screen.press(typing(start: start, end: end) + "\r")
  expect shows(lines, "Type a Period {advice}") and shows(lines, "0 of 70 targets")
  expect listed(lines).is_empty() and screen.app.opened is none
}

test "a period is kept across a look at a target and the limits, and then Esc clears it" {
  var screen = Screen(samples.survey_of())
  at_first = screen.press("")
  (name, moves) = each(("sirius", ""), ("", down.repeat(3)))
  before = screen.press(typing(name, start: "Dec 21 10:00", end: "Dec 21 23:00") + moves)
  row = screen.selected_row()
  for key in ["\r", ctrl_t, escape] { expect screen.press(key) != before }
  expect screen.press(escape) == before and screen.selected_row() == row
  expect screen.session.focused_name() == "period_end"
  expect screen.press(escape) == at_first and shows(at_first, "50 of 70 targets")
}

test "all six filters, both times and 13 targets fit in 80 by 24" {
  var screen = Screen(samples.survey_of(), (80, 24))
  lines = screen.press(typing(start: "Dec 25 06:00", end: "Dec 25 10:00"))
  expect shows_every_filter(lines)
  expect lines[5] == "│Dec 25 06:00 ││Dec 25 10:00 │" and listed(lines).size == 13
}

fn without_stars(lines: [Text]) -> List<Text> {
  lines.map(line => "{line.cut_text("╮╭").0.cut_text("││").0}")
}

test "a period never changes a target's own windows, gaps or totals" (
  world: World,
  target: model.BodyNumber,
  one: model.MinuteNumber,
  other: model.MinuteNumber,
) {
  period = model.spell_between(one, other)
  var in_period = Screen(world.survey(), (100, 90)), in_flight = Screen(world.survey(), (100, 90))
  _ = in_period.press(typing(unbroken: "0", start: period.time(), end: period.end_time()))
  _ = in_flight.press(typing(unbroken: "0"))
  _ = in_period.open(target)
  _ = in_flight.open(target)

  to_first_row = up.repeat(10)
  expect without_stars(in_period.press(to_first_row))
    == without_stars(in_flight.press(to_first_row))
  expect in_period.press(ctrl_t) == in_flight.press(ctrl_t)
}

// Opens Ankaa in this period, and looks for calibration stars within 30°.
fn ankaa_in(start: Str, end: Str) -> Screen {
  var screen = Screen(samples.survey_of())
  _ = screen.press(typing("ankaa", start: start, end: end) + "\r+++")
  screen
}

// Scrolls through the calibration stars, and returns each one's name and time.
fn offered(edit screen: Screen) -> List<Text> {
  var stars = List<Text>()
  for keys in [tab, down, down, down, down, tab] {
    lines = panel(screen.press(keys), 1)
    for at in 1..lines.size {
      above = lines[at - 1]
      if above.contains("° mag") { stars.push_unique("{above.cut(' ').0}: {lines[at]}") }
    }
  }

  stars
}

test "a window that's longer than the shift has the stars of the shift" {
  var screen = ankaa_in("Dec 25 06:00", "Dec 25 10:00")
  expect screen.selected_row() == "Dec 22 12:59 180h 36m window"
  expect offered(edit screen) == [
    "Achernar: Dec 25 06:00 for 4h 00m",
    "Fomalhaut: Dec 25 06:00 for 4h 00m",
    "Alnair: Dec 25 06:00 for 4h 00m",
    "Acamar: Dec 25 06:00 for 4h 00m",
  ]
  expect shows(screen.press(""), "╭ Calibrators 30° in period ")
  expect shows(screen.press("+".repeat(30)), "╭ Calibrators 180° in period ")
}

test "stars that last for the shift come first, and a window outside it has its own" {
  var screen = ankaa_in("Dec 25 06:00", "Dec 25 18:00")
  expect offered(edit screen) == [
    "Fomalhaut: Dec 25 06:00 for 12h 00m",
    "Acamar: Dec 25 06:00 for 12h 00m",
    "Achernar: Dec 25 06:00 for 6h 33m",
    "Diphda: Dec 25 13:16 for 4h 44m",
    "Alnair: Dec 25 06:00 for 8h 36m",
  ]

  expect not shows(screen.press(up + up), "in period")
  expect screen.selected_row() == "Dec 21 11:03 23h 57m window"
  expect offered(edit screen)[..2]
    == ["Acamar: the whole window", "Achernar: Dec 21 17:38 for 13h 14m"]
}

// Mirzam is offered for the rest of this window, but is too low by then.
test "a period of a window's last two minutes has only the stars that are still up" {
  var screen = Screen(samples.survey_of())
  lines = screen.press(typing("sirius", start: "Dec 21 22:07", end: "Dec 21 22:09") + "\r")
  expect screen.selected_row() == "Dec 21 11:25 10h 44m window"
  expect shows(lines, "╭ Calibrators 15° in period ")
  expect offered(edit screen) == ["Wezen: Dec 21 22:07 for 2m", "Adhara: Dec 21 22:07 for 2m"]
}

test "a window that's wholly inside the period has the stars that it has with no period" {
  (start, end) = each(("", ""), ("Dec 22 12:00", "Dec 30 03:00"))
  var screen = ankaa_in(start, end)
  expect not shows(screen.press(""), "in period")
  stars = offered(edit screen)
  expect stars.size == 5
  expect stars[..2] == ["Acamar: the whole window", "Achernar: Dec 29 08:26 for 13h 10m"]
}
