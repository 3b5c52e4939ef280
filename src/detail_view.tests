// Examples of a target's screen. detail_model.tests compares it with the plain model, and
// detail_layout.tests checks that all of it fits.
import ./keys { down, escape, opening, right, typing }
import ./samples
import ./screen { Screen, after, listed, panel, shows }

test "Enter opens the selected target, from any filter" {
  keys =
    each("twice", typing(kind: right), typing("twice", faintest: ""), typing("twice", unbroken: ""))
  lines = after(keys + "\r")
  expect lines[0] == "Twice galaxy mag 9.50 RA 270.00° Dec 0.00°"
  expect lines[1] == "2 windows. The longest is 2h 39m."
}

test "the arrows choose which target is opened" {
  expect after("tw{down}\r")[0].starts_with("Twin")
}

test "Enter does nothing while no target is listed" { expect after("zz\r") == after("zz") }

test "every window and gap is listed with its cause" {
  lines = after("twice\r")
  for row in [
    "Mar 20 00:00 1h 29m too low",
    "Mar 20 01:29 2h 39m window",
    "Mar 20 04:08 4h 00m behind balloon",
    "Mar 20 08:08 2h 39m window",
    "Mar 20 10:47 13h 13m too low",
  ] {
    expect shows(lines, row)
  }
}

test "a target that's never visible says why" {
  lines = after(opening("dazzled"))
  expect lines[1] == "Never visible on this flight."
  expect shows(lines, "too low + near Sun") and shows(lines, "behind balloon + near Sun")
  expect not shows(lines, "m window")
}

test "a catalog in decimal hours puts Antares by the Sun for the whole sample flight" {
  catalog = samples.catalog_of(
    ["Antares,star,16.49,-26.432,0.96,", "Sirius,star,6.7525,-16.7161,-1.46,yes"],
    ra: "ra_hours",
  )
  var screen = Screen(samples.survey_of(catalog), (80, 100))
  lines = screen.press("")
  expect listed(lines)[0] == "Sirius star -1.46 10h 44m Dec 21 11:25"
  expect lines.has("1 of 2 targets, longest first · 1 more never visible")

  opened = screen.press(opening("antares"))
  expect opened[0] == "Antares star mag 0.96 RA 247.35° Dec -26.43°"
  gaps = panel(opened, 0)
  expect gaps.size > 0 and gaps.all(gap => gap.ends_with("near Sun"))
}

test "a field near 0h loads under ra_deg" {
  catalog = samples.catalog_of(["NGC 253,galaxy,11.888,-25.288,7.1,"], ra: "ra_deg")
  var screen = Screen(samples.survey_of(catalog))
  expect listed(screen.press(""))[0] == "NGC 253 galaxy 7.10 18h 08m Dec 25 09:43"
  opened = screen.press("\r")
  expect opened[0] == "NGC 253 galaxy mag 7.10 RA 11.89° Dec -25.29°"
  expect opened[1] == "12 windows. The longest is 18h 08m."
}

test "it opens at the longest window" {
  var screen = Screen()
  expect screen.press("long\r")[1] == "One window, of 8h 26m."
  expect ui.highlighted_text(screen.render()).trim() == "Mar 20 01:55   8h 26m window"
}

test "Escape goes back to the list as it was" {
  expect after("tw{down}\r{escape}") == after("tw{down}")
  var screen = Screen()
  _ = screen.press("tw{down}\r{escape}")
  expect screen.press("\r")[0].starts_with("Twin")
}

test "the calibration stars are those of the selected window" {
  var screen = Screen()
  first = screen.press("twice\r")
  expect shows(first, "Twin 0.0° mag 3.00") and shows(first, "the whole window")
  expect shows(first, "Lagging 5.0° mag 1.00") and shows(first, "Mar 20 01:49 for 2h 19m")

  gap = screen.press(down)
  expect shows(gap, "Select a window") and not shows(gap, "Twin")
  expect shows(screen.press(down), "Mar 20 08:28 for 2h 19m")
}

const sirius_twice: [Str; 3] = [
  "Sirius,star,06:45:09,-16:42:58,-1.46,",
  "SIRIUS,star,101.29,-16.72,-1.46,yes",
  "Mirzam,star,06:22:42,-17:57:21,1.98,yes",
]

// Returns the name, distance and magnitude of each calibration star on the screen.
fn stars_on(lines: [Text]) -> List<Text> { panel(lines, 1).filter(line => line.contains("° mag")) }

test "a star that's in the catalog twice isn't offered as its own calibrator" {
  var screen = Screen(samples.survey_of(samples.catalog_of(sirius_twice)))
  _ = screen.open(0)
  for keys in ["", "+", "-", "-"] {
    expect stars_on(screen.press(keys)) == ["Mirzam 5.5° mag 1.98"]
  }

  expect screen.press(escape).has("3 of 3 targets, longest first")
}

test "its second row is still offered for other targets, and under another name" {
  catalog = samples.catalog_of(sirius_twice)
  var mirzam = Screen(samples.survey_of(catalog))
  var sirius = Screen(samples.survey_of(catalog.replace("SIRIUS", "HIP 32349")))
  expect stars_on(mirzam.open(2)) == ["SIRIUS 5.5° mag -1.46"]
  expect stars_on(sirius.open(0)).has("HIP 32349 0.0° mag -1.46")
}

test "a namesake that's a degree away is offered" {
  catalog = samples.catalog_of(["Field star,star,100,-40,4,yes", "Field star,star,100,-41,5,yes"])
  var screen = Screen(samples.survey_of(catalog))
  expect panel(screen.open(0), 1) == ["Field star 1.0° mag 5.00", "the whole window"]
}

test "+ and - change how far away a calibration star may be" {
  expect shows(after("long\r"), "None is visible")
  wider = after("long\r++++++")
  expect shows(wider, "Calibrators within 45°") and shows(wider, "Twin 40.0°")
  expect shows(after("long\r-----"), "Calibrators within 5°")
  expect shows(after("long\r" + "+".repeat(40)), "Calibrators within 180°")
}

test "= does as + does, and the radius starts again when a target is opened" {
  var screen = Screen(samples.survey_of())
  usual: List<Text> = ["Wezen 11.1° mag 1.83", "Adhara 12.6° mag 1.50", "Mirzam 5.5° mag 1.98"]
  wider = screen.press("sirius\r=")
  expect shows(wider, "Calibrators within 20°")
  expect stars_on(wider)[..3] == usual and stars_on(wider)[3].starts_with("Saiph 15.6°")

  _ = screen.press(escape)
  again = screen.press("\r")
  expect shows(again, "Calibrators within 15°") and stars_on(again) == usual
}

// Twin is already up when Long rises, and goes behind the balloon long before Long sets.
test "a star that's lost early isn't said to last for the whole window" {
  lines = after("long\r++++++")
  expect shows(lines, "Mar 20 01:55 for 2h 13m") and not shows(lines, "the whole window")
}

test "a star is dropped as soon as the radius no longer reaches it" {
  var screen = Screen()
  expect shows(screen.press("long\r++++++"), "Twin 40.0°")
  nearer = screen.press("--")
  expect shows(nearer, "Calibrators within 35°") and not shows(nearer, "Twin")
}

test "the chart shows the whole flight, until z zooms in on the selected window" {
  var screen = Screen()
  whole = screen.press("long\r")
  expect shows(whole, "█ window L too low B behind balloon S near Sun ▒ partly usable")
  expect shows(whole, "└Mar 20 00:00 └Mar 20 05:26 └Mar 20 10:52 └Mar 20 16:19")

  // The window is from 01:55 to 10:21, so this ends half its length later, at 14:34.
  expect shows(screen.press("z"), "└Mar 20 00:00 └Mar 20 03:18 └Mar 20 06:36 └Mar 20 09:54")
  expect screen.press("z") == whole
}

// The second window is from 08:08 to 10:47, and the chart adds 79 minutes on each side of it. That
// makes 317 minutes in 75 columns, so the window starts in the 19th and ends in the 57th.
test "a zoom late in the flight has the right times, marks and selection" {
  lines = after("twice\r{down}{down}z")
  expect lines.has("B".repeat(18) + "▒" + "█".repeat(37) + "▒" + "L".repeat(18))
  expect lines.has("▔".repeat(39))
  expect lines.has("└Mar 20 06:49 └Mar 20 08:00 └Mar 20 09:12 └Mar 20 10:24")
}

test "a row of the timeline is green only if it's a window" {
  var screen = Screen()
  _ = screen.press("twice\r")
  rows = screen.render().runs().flat_map(row => row).filter(run => run.text.starts_with("Mar 20"))
  expect rows.map(run => run.style.color == :green) == [false, true, false, true, false]
}
