// The optional limits, as the team sees them on the sample flights.
import ./causes { Causes }
import ./keys { opening, typing, up }
import ./samples { night_track_with }
import ./screen { after, panel, rows_of, shows }

const dark = `"max_sun_elevation_deg": -12`

// This has room for all of a target's rows.
const tall = (80, 100)

test "daylight leaves 14 of the night flight's 30 targets with four unbroken hours" {
  lit = after(typing(unbroken: "4h"), night_track_with(""), (80, 50))
  unlit = after(typing(unbroken: "4h"), night_track_with(dark), (80, 50))
  expect shows(lit, "30 of 70 targets") and shows(lit, "Achernar star 0.46 5h 05m")
  expect shows(unlit, "14 of 70 targets") and not shows(unlit, "Achernar")
}

test "daylight is named in a target's gaps and in its key" {
  lines = after(opening("achernar"), night_track_with(dark), tall)
  expect lines[1] == "4 windows. The longest is 2h 41m."
  expect rows_of(lines).has("Apr 17 04:57 2h 41m window")
  expect rows_of(lines)[..3] == [
    "Apr 16 00:00 4h 09m behind balloon + daylight",
    "Apr 16 04:09 2h 38m daylight",
    "Apr 16 06:47 2h 20m window",
  ]
  expect lines.has("█ window L too low B behind balloon S near Sun D daylight ▒ partly usable")
}

test "the climb to float is a gap" {
  expect after(opening("canopus"), night_track_with(""), tall)[1].starts_with("5 windows.")

  lines = after(opening("canopus"), night_track_with(`"min_altitude_m": 30000`), tall)
  expect lines[1].starts_with("4 windows.")
  expect rows_of(lines)[..2]
    == ["Apr 16 00:00 1h 56m below float", "Apr 16 01:56 45m behind balloon + below float"]
  expect rows_of(lines)[2].starts_with("Apr 16 02:41")
    and rows_of(lines)[2].ends_with("m behind balloon")
}

test "a balloon that floats exactly at the limit meets it" {
  lines = after(opening("canopus"), night_track_with(`"min_altitude_m": 33500`), tall)
  expect lines[1].starts_with("4 windows.")
  expect rows_of(lines)[2].starts_with("Apr 16 03:00")
    and rows_of(lines)[2].ends_with("m behind balloon")
}

fn shield(from: Int, to: Int) -> Text {
  "\"min_sun_azimuth_deg\": {from}, \"max_sun_azimuth_deg\": {to}"
}

test "a shield's left and right differ" {
  (added, shaded, unshaded) =
    each((shield(180, 240), "naos", "ngc1365"), (shield(120, 180), "ngc1365", "naos"))
  survey = samples.survey_of(added: added)
  expect after(opening(shaded), survey, tall)[1] == "One window, of 288h 00m."
  lines = after(opening(unshaded), survey, tall)
  expect lines[1] == "Never visible on this flight."
  expect rows_of(lines) == ["Dec 20 03:00 288h 00m unshaded"]
}

test "a window starts as the Sun sinks behind the Earth's edge" {
  expect rows_of(after(opening("rigel"), night_track_with(shield(90, 270)), tall))[..2]
    == ["Apr 16 00:00 6h 15m unshaded", "Apr 16 06:15 2h 14m window"]
}

const away_from_moon = `"min_moon_angle_deg": 30`

test "the Moon blocks a target from when it rises" {
  lines = after(opening("alphard"), night_track_with(away_from_moon), tall)
  expect lines[1] == "Never visible on this flight."
  expect rows_of(lines)[..3] == [
    "Apr 16 00:00 3h 09m too low",
    "Apr 16 03:09 35m too low + near Moon",
    "Apr 16 03:44 8h 41m near Moon",
  ]
}

test "the Moon hides a star that it would miss from the Earth's center" {
  survey = night_track_with(
    `"min_moon_angle_deg": 0.3`,
    samples.catalog_text + "Hidden,star,148.93,12.64,6,",
  )
  (minutes, hidden) = (survey.flight.minutes, survey.entries[70].direction)
  expect minutes[8 * 60].causes(hidden) == Causes { near_moon: true }
  expect minutes[each(6, 9) * 60 + 30].is_usable(hidden)
}

test "a calibration star that's near the Moon isn't offered" {
  catalog = samples.catalog_of(["Far,galaxy,140,-18,9,", "Close,star,142,-9,3,yes"])
  usual = after(opening("far"), night_track_with("", catalog), tall)
  moonlit = after(opening("far"), night_track_with(away_from_moon, catalog), tall)
  expect usual[1] == "5 windows. The longest is 3h 32m." and moonlit[1] == usual[1]
  expect rows_of(usual).has("Apr 17 01:12 3h 32m window")
  expect rows_of(moonlit).filter(row => row.ends_with("window"))
    == rows_of(usual).filter(row => row.ends_with("window"))
  expect panel(usual, 1)[0] == "Close 9.2° mag 3.00" and panel(usual, 1)[1].ends_with("for 2h 48m")
  expect panel(moonlit, 1)[0].starts_with("None is visible")
}

test "five causes and the whole key can be read at 80 by 24" {
  all = [dark, `"min_altitude_m": 30000`, shield(90, 270), away_from_moon].join(", ")
  lines = after(opening("diphda") + up.repeat(30), night_track_with(all), (80, 24))
  expect rows_of(lines)[0]
    == "Apr 16 00:00 1h 37m behind balloon + near Sun + daylight + below float + unshaded"
  expect lines.any(line => line.starts_with("SS")) and not shows(lines, "…")
  expect lines.has("█ window L too low B behind balloon S near Sun D daylight F below float")
  expect lines.has("U unshaded M near Moon ▒ partly usable")
}

test "with no optional limit, Sirius has the windows that it always had" {
  lines = after(opening("sirius"), samples.survey_of(), tall)
  expect lines[1] == "11 windows. The longest is 10h 44m."
  expect rows_of(lines).has("Dec 21 11:25 10h 44m window")
}
