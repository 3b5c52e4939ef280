import ./catalog { Target }
import ./fixtures
import ./flight { Flight }
import ./keys { down, escape, home, opening, right, tab_to, typing, up }
import ./limits
import ./made_up { Sky, minute_of }
import ./model { Body, Spell, World }
import ./samples
import ./screen { Screen, after, listed, panel, rows_of, shows }
import ./survey { Survey }

test "Enter opens the selected target, from any filter" {
  keys =
    each("twice", typing(kind: right), typing("twice", faintest: ""), typing("twice", unbroken: ""))
  lines = after(keys + "\r")
  expect lines[0] == "Twice galaxy mag 9.50 RA 270.00° Dec 0.00°"
  expect lines[1] == "2 windows. The longest is 2h 39m."
}

test "the arrows choose which target is opened" {
  expect after("tw{down}\r")[0].starts_with("Twin")
}

test "Enter does nothing while no target is listed" { expect after("zz\r") == after("zz") }

test "every window and gap is listed with its cause" {
  lines = after("twice\r")
  for row in [
    "Mar 20 00:00 1h 29m too low",
    "Mar 20 01:29 2h 39m window",
    "Mar 20 04:08 4h 00m behind balloon",
    "Mar 20 08:08 2h 39m window",
    "Mar 20 10:47 13h 13m too low",
  ] {
    expect shows(lines, row)
  }
}

test "a target that's never visible says why" {
  lines = after(opening("dazzled"))
  expect lines[1] == "Never visible on this flight."
  expect shows(lines, "too low + near Sun") and shows(lines, "behind balloon + near Sun")
  expect not shows(lines, "m window")
}

test "a catalog in decimal hours puts Antares by the Sun for the whole sample flight" {
  catalog = samples.catalog_of(
    ["Antares,star,16.49,-26.432,0.96,", "Sirius,star,6.7525,-16.7161,-1.46,yes"],
    ra: "ra_hours",
  )
  var screen = Screen(samples.survey_of(catalog), (80, 100))
  lines = screen.press("")
  expect listed(lines)[0] == "Sirius star -1.46 10h 44m Dec 21 11:25"
  expect lines.has("1 of 2 targets, longest first · 1 more never visible")

  opened = screen.press(opening("antares"))
  expect opened[0] == "Antares star mag 0.96 RA 247.35° Dec -26.43°"
  gaps = panel(opened, 0)
  expect gaps.size > 0 and gaps.all(gap => gap.ends_with("near Sun"))
}

test "a field near 0h loads under ra_deg" {
  catalog = samples.catalog_of(["NGC 253,galaxy,11.888,-25.288,7.1,"], ra: "ra_deg")
  var screen = Screen(samples.survey_of(catalog))
  expect listed(screen.press(""))[0] == "NGC 253 galaxy 7.10 18h 08m Dec 25 09:43"
  opened = screen.press("\r")
  expect opened[0] == "NGC 253 galaxy mag 7.10 RA 11.89° Dec -25.29°"
  expect opened[1] == "12 windows. The longest is 18h 08m."
}

test "it opens at the longest window" {
  var screen = Screen()
  expect screen.press("long\r")[1] == "One window, of 8h 26m."
  expect ui.highlighted_text(screen.render()).trim() == "Mar 20 01:55   8h 26m window"
}

test "Escape goes back to the list as it was" {
  expect after("tw{down}\r{escape}") == after("tw{down}")
  var screen = Screen()
  _ = screen.press("tw{down}\r{escape}")
  expect screen.press("\r")[0].starts_with("Twin")
}

test "the calibration stars are those of the selected window" {
  var screen = Screen()
  first = screen.press("twice\r")
  expect shows(first, "Twin 0.0° mag 3.00") and shows(first, "the whole window")
  expect shows(first, "Lagging 5.0° mag 1.00") and shows(first, "Mar 20 01:49 for 2h 19m")

  gap = screen.press(down)
  expect shows(gap, "Select a window") and not shows(gap, "Twin")
  expect shows(screen.press(down), "Mar 20 08:28 for 2h 19m")
}

const sirius_twice: [Str; 3] = [
  "Sirius,star,06:45:09,-16:42:58,-1.46,",
  "SIRIUS,star,101.29,-16.72,-1.46,yes",
  "Mirzam,star,06:22:42,-17:57:21,1.98,yes",
]

// Returns the name, distance and magnitude of each calibration star on the screen.
fn stars_on(lines: [Text]) -> List<Text> { panel(lines, 1).filter(line => line.contains("° mag")) }

test "a star that's in the catalog twice isn't offered as its own calibrator" {
  var screen = Screen(samples.survey_of(samples.catalog_of(sirius_twice)))
  _ = screen.open(0)
  for keys in ["", "+", "-", "-"] {
    expect stars_on(screen.press(keys)) == ["Mirzam 5.5° mag 1.98"]
  }

  expect screen.press(escape).has("3 of 3 targets, longest first")
}

test "its second row is still offered for other targets, and under another name" {
  catalog = samples.catalog_of(sirius_twice)
  var mirzam = Screen(samples.survey_of(catalog))
  var sirius = Screen(samples.survey_of(catalog.replace("SIRIUS", "HIP 32349")))
  expect stars_on(mirzam.open(2)) == ["SIRIUS 5.5° mag -1.46"]
  expect stars_on(sirius.open(0)).has("HIP 32349 0.0° mag -1.46")
}

test "a namesake that's a degree away is offered" {
  catalog = samples.catalog_of(["Field star,star,100,-40,4,yes", "Field star,star,100,-41,5,yes"])
  var screen = Screen(samples.survey_of(catalog))
  expect panel(screen.open(0), 1) == ["Field star 1.0° mag 5.00", "the whole window"]
}

test "+ and - change how far away a calibration star may be" {
  expect shows(after("long\r"), "None is visible")
  wider = after("long\r++++++")
  expect shows(wider, "Calibrators within 45°") and shows(wider, "Twin 40.0°")
  expect shows(after("long\r-----"), "Calibrators within 5°")
  expect shows(after("long\r" + "+".repeat(40)), "Calibrators within 180°")
}

// Twin is already up when Long rises, and goes behind the balloon long before Long sets.
test "a star that's lost early isn't said to last for the whole window" {
  lines = after("long\r++++++")
  expect shows(lines, "Mar 20 01:55 for 2h 13m") and not shows(lines, "the whole window")
}

test "a star is dropped as soon as the radius no longer reaches it" {
  var screen = Screen()
  expect shows(screen.press("long\r++++++"), "Twin 40.0°")
  nearer = screen.press("--")
  expect shows(nearer, "Calibrators within 35°") and not shows(nearer, "Twin")
}

test "the chart shows the whole flight, until z zooms in on the selected window" {
  var screen = Screen()
  whole = screen.press("long\r")
  expect shows(whole, "█ window L too low B behind balloon S near Sun ▒ partly usable")
  expect shows(whole, "└Mar 20 00:00 └Mar 20 05:26 └Mar 20 10:52 └Mar 20 16:19")

  // The window is from 01:55 to 10:21, so this ends half its length later, at 14:34.
  expect shows(screen.press("z"), "└Mar 20 00:00 └Mar 20 03:18 └Mar 20 06:36 └Mar 20 09:54")
  expect screen.press("z") == whole
}

// The second window is from 08:08 to 10:47, and the chart adds 79 minutes on each side of it. That
// makes 317 minutes in 75 columns, so the window starts in the 19th and ends in the 57th.
test "a zoom late in the flight has the right times, marks and selection" {
  lines = after("twice\r{down}{down}z")
  expect lines.has("B".repeat(18) + "▒" + "█".repeat(37) + "▒" + "L".repeat(18))
  expect lines.has("▔".repeat(39))
  expect lines.has("└Mar 20 06:49 └Mar 20 08:00 └Mar 20 09:12 └Mar 20 10:24")
}

test "a row of the timeline is green only if it's a window" {
  var screen = Screen()
  _ = screen.press("twice\r")
  rows = screen.render().runs().flat_map(row => row).filter(run => run.text.starts_with("Mar 20"))
  expect rows.map(run => run.style.color == :green) == [false, true, false, true, false]
}

const marks: [(Str, Str); 7] = [
  ("near Sun", "S"),
  ("daylight", "D"),
  ("below float", "F"),
  ("unshaded", "U"),
  ("near Moon", "M"),
  ("behind balloon", "B"),
  ("too low", "L"),
]

// Returns the chart's strip at a width of 100, where each minute has 9 or 10 of the 95 columns.
fn strip_of(body: Body, world: World) -> Text {
  var strip = ""
  for column in 0..95 {
    label = world.label(body, column * 10 / 95)
    strip.add(marks.first_where(mark => label.contains(mark.0))?.1 else "█")
  }

  strip
}

fn key_of(gondola: model.Gondola) -> Text {
  var key = "█ window L too low B behind balloon S near Sun "
  if gondola.daylight { key.add("D daylight ") }
  if gondola.float { key.add("F below float ") }
  if gondola.shield { key.add("U unshaded ") }
  if gondola.moon { key.add("M near Moon ") }
  key + "▒ partly usable"
}

// Returns the rows of the timeline, each with its label.
fn timeline_of(body: Body, world: World) -> List<(Spell, Text)> {
  var rows = List<(Spell, Text)>(), start = 0
  for end in 1..=world.ticks.size {
    label = world.label(body, start)
    if end == world.ticks.size or world.label(body, end) != label {
      rows.push((Spell { start, length: end - start }, label))
      start = end
    }
  }

  rows
}

// Returns the part of the window that's inside the period, if it has minutes outside it too.
fn part_inside(window: Spell, period: Spell) -> Spell? {
  inside = List
    .filled_by(window.length, at => window.start + at)
    .filter(minute => period.start <= minute < period.start + period.length)
  if 0 < inside.size < window.length {
    Spell { start: inside[0], length: inside.size }
  } else {
    none
  }
}

// Returns the two lines for each star that should be offered for a window of the opened body.
fn star_lines(world: World, opened: Int, window: Spell, period: Spell, radius: Int) -> List<Text> {
  part = part_inside(window, period) else window
  var stars = List<(Body, Int, Spell)>()
  for star in world.bodies {
    tenths = (star.place.tenths - world.bodies[opened].place.tenths).abs()
    is_itself = star.name == world.bodies[opened].name and tenths <= 1
    shared = world.longest(star, part)
    if not is_itself and star.is_calibrator and tenths < 10 * radius and shared.length > 0 {
      stars.push((star, tenths, shared))
    }
  }

  stars.sort_by(((_, tenths, shared)) => (shared.length < part.length, tenths))
  var lines = List<Text>()
  for (star, tenths, shared) in stars {
    lines.push("{star.name.text} {tenths / 10}.{tenths % 10}° mag {star.magnitude_text()}")
    lines.push(
      if shared.length == window.length {
        "the whole window"
      } else {
        "{shared.time()} for {shared.length}m"
      }
    )
  }

  lines
}

type Step = earlier | later | farther | much_farther | nearer
type Steps = List<Step> where it.size <= 12

test "the timeline and the stars agree with a plain model after every key" (
  world: World,
  opened: model.BodyNumber,
  steps: Steps,
) {
  expect_as_modeled(world, opened, none, steps)
}

test "they agree with it in any period" (
  world: World,
  opened: model.BodyNumber,
  one: model.MinuteNumber,
  other: model.MinuteNumber,
  steps: Steps,
) {
  period = model.spell_between(one, other)

  // With no optional limit, more windows are long enough for a period to cut them.
  bare = model.Gondola { daylight: false, float: false, shield: false, moon: false }
  expect_as_modeled(World { ..world, gondola: each(world.gondola, bare) }, opened, period, steps)
}

fn expect_as_modeled(world: World, opened: model.BodyNumber, typed: Spell?, steps: Steps) {
  (body, period) = (world.bodies[opened], typed else Spell { start: 0, length: 10 })
  rows = timeline_of(body, world)
  longest = world.longest(body, period)
  var selected =
    rows.find_last_where(row => row.0.start <= longest.start) else panic("it's in a row")
  var radius = 15, screen = Screen(world.survey(), (100, 90))
  _ = screen.press(typing(unbroken: "0", start: typed?.time(), end: typed?.end_time()))
  _ = screen.open(opened)

  for step in [Step.farther, :nearer] + steps {
    (keys, row_step, radius_step) = match step {
      :earlier => (up, -1, 0)
      :later => (down, 1, 0)
      :farther => ("+", 0, 5)
      :much_farther => ("+++", 0, 15)
      :nearer => ("-", 0, -5)
    }

    selected = (selected + row_step).clamp(0, rows.size - 1)
    radius = (radius + radius_step).clamp(5, 180)
    lines = screen.press(keys)
    expect lines[0] == body.heading()
    expect lines.has(strip_of(body, world)) and lines.join(" ").contains(key_of(world.gondola))
    expect rows_of(lines) == rows.map(((spell, label)) => "{spell.time()} {spell.length}m {label}")

    (window, selected_label) = rows[selected]
    is_cut = selected_label == "window" and part_inside(window, period) is not none
    expect shows(lines, "Calibrators {radius}° in period") == is_cut
    expect shows(lines, "Calibrators within {radius}°") != is_cut

    stars = star_lines(world, opened, window, period, radius)
    if selected_label != "window" {
      expect panel(lines, 1) == ["Select a window to see its calibration stars."]
    } else if stars.is_empty() {
      time = if is_cut { "this part of the window" } else { "this window" }
      expect panel(lines, 1).join(" ") == "None is visible in {time}. Press + to look farther."
    } else {
      expect panel(lines, 1) == stars
    }
  }
}

// Over the South Pole in summer, this target is 62° up and within 45° of the Sun for 43 days.
test "a gap of over 1,000 hours names both of its causes" {
  stars = "name,kind,ra,dec,magnitude,calibrator\nHigh,star,270,-62,1,"
  track = "time,latitude,longitude,altitude_m\n"
    + "2027-12-01T00:00:00Z,-90,0,37000\n2028-01-13T00:00:00Z,-90,0,37000"
  var screen = Screen(fixtures.survey_of(stars, track))
  expect panel(screen.press(opening("")), 0).join(" ")
    == "Dec 01 00:00 1032h 00m behind balloon + near Sun"
}

test "two calibration stars with long names can be told apart" {
  renamed = fixtures.catalog_text
    .replace("Twin", "Gaia DR3 5853498713190525696")
    .replace("Lagging", "Gaia DR3 5853498713160606720")
  var screen = Screen(fixtures.survey_of(renamed))
  stars = panel(screen.press("twice\r"), 1).join("").replace(" ", "")
  expect stars.contains("GaiaDR35853498713190525696")
    and stars.contains("GaiaDR35853498713160606720")
}

// The target meets these minutes, and has a namesake 1° away to calibrate it.
fn survey_with_name(name: Str, minutes: [Sky]) -> Survey {
  star = Target {
    name,
    kind: "supernova remnant",
    right_ascension: 0.0,
    declination: 0.0,
    magnitude: 10.25,
    is_calibrator: true,
  }

  Survey([star, Target { ..star, declination: 1.0 }], Flight {
    ..fixtures.survey_of().flight,
    limits: limits.parse(samples.night_limits_text),
    minutes: minutes.map(minute_of),
  })
}

type WordSizes = List<WordSize> where 1 <= it.size <= 4
type WordSize = Int where 1 <= it <= 20

fn name_of(sizes: WordSizes) -> Text { sizes.map(size => "X".repeat(size)).join(" ") }

test "no name is cut short on a target's screen" (sizes: WordSizes) {
  lines = after(opening(""), survey_with_name(name_of(sizes), [:clear]))
  expect not shows(lines, "…")
  expect lines.sum(line => line.count("X")) == 2 * sizes.sum()
  expect shows(lines, "RA 0.00° Dec 0.00°") and shows(lines, "1.0° mag 10.25")
}

const worst_label = "behind balloon + near Sun + daylight + below float + unshaded + near Moon"

test "no row of the timeline is cut short, however long it lasts" {
  (sky, label) = each(
    (Sky.clear, "window"),
    (Sky.low_and_sunny, "too low + near Sun"),
    (Sky.high_and_sunny, "behind balloon + near Sun"),
    (Sky.worst, worst_label),
  )
  hours = each(1, 999, 1000)

  // With more rows after it, the list has a scroll bar.
  later = List.filled_by(each(0, 20), at => if at % 2 == 0 { Sky.low } else { Sky.high })
  lines = after(opening(""), survey_with_name("X", List.filled(60 * hours, sky) + later))
  expect not shows(lines, "…")
  expect panel(lines, 0).join(" ").starts_with("Mar 20 00:00 {hours}h 00m {label}")
}

test "the chosen gap shows all of its causes, wherever it is and however long the name" (
  sizes: WordSizes,
) {
  skies = List.filled_by(9, at => if at % 2 == 0 { Sky.worst } else { Sky.low })
  var screen = Screen(survey_with_name(name_of(sizes), skies))
  for (keys, row) in [
    (opening(""), 0),
    (down.repeat(4), 4),
    (down.repeat(4), 8),
    (up.repeat(2), 6),
  ] {
    lines = screen.press(keys)
    expect rows_of(lines).has("Mar 20 00:0{row} 1m {worst_label}")
    expect shows(lines, "M near Moon ▒ partly usable") and not shows(lines, "…")
  }
}

const full_key = key_of(model.Gondola { daylight: true, float: true, shield: true, moon: true })

// Counts the lines that have some of the chart's curve or limits.
fn curve_height(lines: [Text]) -> Int {
  lines.count(line => line.chars.any(char => char is '⠁'..='⣿'))
}

test "a long kind leaves room for the name, the chart, a star's time and a gap's causes" {
  kind = each("q".repeat(300), "eclipsing binary of W UMa type (contact binary)")
  stars = samples.catalog_of(
    ["Gaia DR3 5290720695824013440,{kind},101.29,-16.72,9,", "Wezen,star,107.10,-26.39,1.83,yes"],
    ra: "ra_deg",
  )
  var screen = Screen(samples.night_survey(stars))
  lines = screen.press("gaia\r")
  expect shows(lines, "Gaia DR3 5290720695824013440")
    and shows(lines, kind.lower_ascii().first_bytes(79))
  expect shows(lines, "mag 9.00 RA 101.29° Dec -16.72°")
  expect curve_height(lines) >= 5 and lines.join(" ").contains(full_key)
  expect panel(lines, 1) == ["Wezen 11.1° mag 1.83", "Apr 17 06:16 for 2h 17m"]
  expect rows_of(screen.press(home))[0]
    == "Apr 16 00:00 15m too low + daylight + below float + unshaded"
}

// What a kind may be written in. None of these is drawn anywhere else on a target's screen.
table Letter | written: Str | drawn: Str | columns: Int {
  plain      | "j"          | "j"        | 1
  accented   | "e\u{301}"   | "é"        | 1
  wide       | "星"         | "星"       | 2
  control    | "\x01"       | "?"        | 1
}

type KindSize = Int where 1 <= it <= 100
type NameSize = Int where 1 <= it <= 200

// The target has a window, with enough stars to fill their panel, and then a gap of six causes.
fn survey_with_kind(name: Str, kind: Str, limits_text: Str) -> Survey {
  rows = "{name},{kind},0,0,-10.25,\nGaia DR3 5290720695824013440,star,0,1,1,yes"
    + "\nNear,star,0,2,1,yes".repeat(3)
  Survey(catalog.parse(samples.catalog_of([rows], ra: "ra_deg")), Flight {
    start: Moment.epoch(),
    limits: limits.parse(limits_text),
    minutes: [Sky.clear, :worst].map(minute_of),
  })
}

test "no kind costs the name, the facts, the chart or anything under it" (
  name_size: NameSize,
  letter: Letter,
  kind_size: KindSize,
) {
  (name, size) = ("X".repeat(name_size), each(kind_size, 80 / letter.columns))
  limits_text = each(fixtures.limits_text, samples.night_limits_text)
  var screen = Screen(survey_with_kind(name, letter.written.repeat(size), limits_text))
  var with_short_kind = Screen(survey_with_kind(name, "j", limits_text))
  for keys in ["X\r", down] {
    (lines, usual) = (screen.press(keys), with_short_kind.press(keys))
    expect lines.sum(line => line.count("X")) == name_size
    expect shows(lines, "mag -10.25 RA 0.00° Dec 0.00°") and shows(lines, "One window, of 1m.")
    expect curve_height(lines) >= 2

    // From the chart's strip down, nothing depends on the kind.
    strip = usual.find_where(line => line.starts_with("██")) else panic("there's a chart")
    expect lines[strip..] == usual[strip..]

    if size * letter.columns <= 80 {
      expect shows(lines, letter.drawn.repeat(size))
    } else {
      expect shows(lines, letter.drawn.repeat(79 / letter.columns) + "…")
    }
  }
}
