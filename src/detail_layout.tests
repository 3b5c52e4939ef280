// Long names, kinds and gaps on a target's screen, at 80 by 24, the smallest size that's supported.
import ./catalog { Target }
import ./fixtures
import ./flight { Flight }
import ./keys { down, home, opening, up }
import ./limits
import ./made_up { Sky, minute_of }
import ./model
import ./samples
import ./screen { Screen, after, panel, rows_of, shows }
import ./survey { Survey }

// Over the South Pole in summer, this target is 62° up and within 45° of the Sun for 43 days.
test "a gap of over 1,000 hours names both of its causes" {
  stars = "name,kind,ra,dec,magnitude,calibrator\nHigh,star,270,-62,1,"
  track = "time,latitude,longitude,altitude_m\n"
    + "2027-12-01T00:00:00Z,-90,0,37000\n2028-01-13T00:00:00Z,-90,0,37000"
  var screen = Screen(fixtures.survey_of(stars, track))
  expect panel(screen.press(opening("")), 0).join(" ")
    == "Dec 01 00:00 1032h 00m behind balloon + near Sun"
}

test "two calibration stars with long names can be told apart" {
  renamed = fixtures.catalog_text
    .replace("Twin", "Gaia DR3 5853498713190525696")
    .replace("Lagging", "Gaia DR3 5853498713160606720")
  var screen = Screen(fixtures.survey_of(renamed))
  stars = panel(screen.press("twice\r"), 1).join("").replace(" ", "")
  expect stars.contains("GaiaDR35853498713190525696")
    and stars.contains("GaiaDR35853498713160606720")
}

// The target meets these minutes, and has a namesake 1° away to calibrate it.
fn survey_with_name(name: Str, minutes: [Sky]) -> Survey {
  star = Target {
    name,
    kind: "supernova remnant",
    right_ascension: 0.0,
    declination: 0.0,
    magnitude: 10.25,
    is_calibrator: true,
  }

  Survey([star, Target { ..star, declination: 1.0 }], Flight {
    ..fixtures.survey_of().flight,
    limits: limits.parse(samples.night_limits_text),
    minutes: minutes.map(minute_of),
  })
}

type WordSizes = List<WordSize> where 1 <= it.size <= 4
type WordSize = Int where 1 <= it <= 20

fn name_of(sizes: WordSizes) -> Text { sizes.map(size => "X".repeat(size)).join(" ") }

test "no name is cut short on a target's screen" (sizes: WordSizes) {
  lines = after(opening(""), survey_with_name(name_of(sizes), [:clear]))
  expect not shows(lines, "…")
  expect lines.sum(line => line.count("X")) == 2 * sizes.sum()
  expect shows(lines, "RA 0.00° Dec 0.00°") and shows(lines, "1.0° mag 10.25")
}

const worst_label = "behind balloon + near Sun + daylight + below float + unshaded + near Moon"

test "no row of the timeline is cut short, however long it lasts" {
  (sky, label) = each(
    (Sky.clear, "window"),
    (Sky.low_and_sunny, "too low + near Sun"),
    (Sky.high_and_sunny, "behind balloon + near Sun"),
    (Sky.worst, worst_label),
  )
  hours = each(1, 999, 1000)

  // With more rows after it, the list has a scroll bar.
  later = List.filled_by(each(0, 20), at => if at % 2 == 0 { Sky.low } else { Sky.high })
  lines = after(opening(""), survey_with_name("X", List.filled(60 * hours, sky) + later))
  expect not shows(lines, "…")
  expect panel(lines, 0).join(" ").starts_with("Mar 20 00:00 {hours}h 00m {label}")
}

test "the chosen gap shows all of its causes, wherever it is and however long the name" (
  sizes: WordSizes,
) {
  skies = List.filled_by(9, at => if at % 2 == 0 { Sky.worst } else { Sky.low })
  var screen = Screen(survey_with_name(name_of(sizes), skies))
  for (keys, row) in [
    (opening(""), 0),
    (down.repeat(4), 4),
    (down.repeat(4), 8),
    (up.repeat(2), 6),
  ] {
    lines = screen.press(keys)
    expect rows_of(lines).has("Mar 20 00:0{row} 1m {worst_label}")
    expect shows(lines, "M near Moon ▒ partly usable") and not shows(lines, "…")
  }
}

const full_key = model.Gondola { daylight: true, float: true, shield: true, moon: true }.key()

// Counts the lines that have some of the chart's curve or limits.
fn curve_height(lines: [Text]) -> Int {
  lines.count(line => line.chars.any(char => char is '⠁'..='⣿'))
}

test "a long kind leaves room for the name, the chart, a star's time and a gap's causes" {
  kind = each("q".repeat(300), "eclipsing binary of W UMa type (contact binary)")
  stars = samples.catalog_of(
    ["Gaia DR3 5290720695824013440,{kind},101.29,-16.72,9,", "Wezen,star,107.10,-26.39,1.83,yes"],
    ra: "ra_deg",
  )
  var screen = Screen(samples.night_survey(stars))
  lines = screen.press("gaia\r")
  expect shows(lines, "Gaia DR3 5290720695824013440")
    and shows(lines, kind.lower_ascii().first_bytes(79))
  expect shows(lines, "mag 9.00 RA 101.29° Dec -16.72°")
  expect curve_height(lines) >= 5 and lines.join(" ").contains(full_key)
  expect panel(lines, 1) == ["Wezen 11.1° mag 1.83", "Apr 17 06:16 for 2h 17m"]
  expect rows_of(screen.press(home))[0]
    == "Apr 16 00:00 15m too low + daylight + below float + unshaded"
}

// What a kind may be written in. None of these is drawn anywhere else on a target's screen.
table Letter | written: Str | drawn: Str | columns: Int {
  plain      | "j"          | "j"        | 1
  accented   | "e\u{301}"   | "é"        | 1
  wide       | "星"         | "星"       | 2
  control    | "\x01"       | "?"        | 1
}

type KindSize = Int where 1 <= it <= 100
type NameSize = Int where 1 <= it <= 200

// The target has a window, with enough stars to fill their panel, and then a gap of six causes.
fn survey_with_kind(name: Str, kind: Str, limits_text: Str) -> Survey {
  rows = "{name},{kind},0,0,-10.25,\nGaia DR3 5290720695824013440,star,0,1,1,yes"
    + "\nNear,star,0,2,1,yes".repeat(3)
  Survey(catalog.parse(samples.catalog_of([rows], ra: "ra_deg")), Flight {
    start: Moment.epoch(),
    limits: limits.parse(limits_text),
    minutes: [Sky.clear, :worst].map(minute_of),
  })
}

test "no kind costs the name, the facts, the chart or anything under it" (
  name_size: NameSize,
  letter: Letter,
  kind_size: KindSize,
) {
  (name, size) = ("X".repeat(name_size), each(kind_size, 80 / letter.columns))
  limits_text = each(fixtures.limits_text, samples.night_limits_text)
  var screen = Screen(survey_with_kind(name, letter.written.repeat(size), limits_text))
  var with_short_kind = Screen(survey_with_kind(name, "j", limits_text))
  for keys in ["X\r", down] {
    (lines, usual) = (screen.press(keys), with_short_kind.press(keys))
    expect lines.sum(line => line.count("X")) == name_size
    expect shows(lines, "mag -10.25 RA 0.00° Dec 0.00°") and shows(lines, "One window, of 1m.")
    expect curve_height(lines) >= 2

    // From the chart's strip down, nothing depends on the kind.
    strip = usual.find_where(line => line.starts_with("██")) else panic("there's a chart")
    expect lines[strip..] == usual[strip..]

    if size * letter.columns <= 80 {
      expect shows(lines, letter.drawn.repeat(size))
    } else {
      expect shows(lines, letter.drawn.repeat(79 / letter.columns) + "…")
    }
  }
}
