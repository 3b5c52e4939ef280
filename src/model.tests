// A plain model of what a flight offers, for the screens to be compared with. Everything is on the
// equator, so it needs only whole numbers, and shares no code with the program.
import ./catalog { Target }
import ./flight { Flight }
import ./limits { Limits }
import ./minute { Minute, Moon, OptionalLimits, Shade }
import ./sphere { cos, direction, sin }
import ./survey { Survey }

// Longitudes are in tenths of a degree. No two pairs of places are equally far apart, and none is
// on the edge of a limit or a radius, so rounding decides nothing.
pub table Place | tenths: Int {
  first         | 0
  second        | 31
  third         | 124
  fourth        | 279
  fifth         | 341
}

pub table Zenith | tenths: Int {
  all_clear      | -355
  last_too_low   | -400
  most_too_low   | -680
  first_too_high | -330
  most_too_high  | -100
  from_the_east  | 695
}

pub table Sun  | tenths: Int {
  far          | 1800
  farther      | 1700
  by_the_first | -440
  by_the_last  | 700
}

// What the optional limits find in a minute. The shield shades the half of the sky that faces away
// from the Sun.
pub table Hazard | is_daylight: Bool | is_below_float: Bool | needs_shade: Bool
    | moon_tenths: Int? {
  nothing           | false | false | false | none
  far_moon          | false | false | false | 1500
  daylight          | true  | false | false | none
  below_float       | false | true  | false | none
  shield            | false | false | true  | none
  moon_by_the_first | false | false | false | -250
  climb_by_the_moon | false | true  | true  | 600
  everything        | true  | true  | true  | 150
}

// Which of the optional limits are set.
pub data Gondola { daylight: Bool, float: Bool, shield: Bool, moon: Bool }

pub table Name | text: Str {
  alpha        | "Alpha"
  alpha_two    | "alpha 2"
  beta         | "Beta 2"
}

pub type Kind = galaxy | star
pub type Magnitude = Int where -1 <= it <= 1
pub data Body { name: Name, kind: Kind, place: Place, magnitude: Magnitude?, is_calibrator: Bool }
pub data Tick { zenith: Zenith, sun: Sun, hazard: Hazard }

// There's a tick for each minute, from midnight on January 1.
pub data World { bodies: [Body; 6], ticks: [Tick; 10], gondola: Gondola }

pub type BodyNumber = Int where 0 <= it < 6
pub type MinuteNumber = Int where 0 <= it < 10
pub data Spell { start: Int, length: Int }

// It holds both of these minutes, whichever is first.
pub fn spell_between(one: MinuteNumber, other: MinuteNumber) -> Spell {
  Spell { start: min(one, other), length: (one - other).abs() + 1 }
}

// Returns what the program is given for this world.
pub fn World.survey(self) -> Survey {
  targets = @bodies.map(body => Target {
    name: body.name.text,
    kind: body.kind.name,
    right_ascension: F64(body.place.tenths) / 10.0,
    declination: 0.0,
    magnitude: body.magnitude.map(magnitude => F64(magnitude)),
    is_calibrator: body.is_calibrator,
  })

  minutes = @ticks.map(tick => Minute {
    zenith: direction(F64(tick.zenith.tenths) / 10.0, 0.0),
    sun: direction(F64(tick.sun.tenths) / 10.0, 0.0),
    lowest_sine: sin(20.0),
    highest_sine: sin(55.0),
    sun_cosine: cos(45.0),
    optional_limits: Frozen.of(OptionalLimits {
      is_daylight: @gondola.daylight and tick.hazard.is_daylight,
      is_below_float: @gondola.float and tick.hazard.is_below_float,
      shade: if @gondola.shield and tick.hazard.needs_shade {
        Shade { from: 90.0, to: 270.0 }
      } else {
        none
      },
      moon: if @gondola.moon and tick.hazard.moon_tenths is some(tenths) {
        Moon { center: direction(F64(tenths) / 10.0, 0.0), cosine: cos(30.0) }
      } else {
        none
      },
    }),
  })

  limits = Limits {
    min_elevation_deg: 20.0,
    max_elevation_deg: 55.0,
    min_sun_angle_deg: 45.0,
    max_sun_elevation_deg: if @gondola.daylight { -12.0 } else { none },
    min_altitude_m: if @gondola.float { 30_000.0 } else { none },
    min_sun_azimuth_deg: if @gondola.shield { 90.0 } else { none },
    max_sun_azimuth_deg: if @gondola.shield { 270.0 } else { none },
    min_moon_angle_deg: if @gondola.moon { 30.0 } else { none },
  }

  Survey(targets, Flight { start: Moment.epoch(), limits, minutes })
}

// Returns the causes that block the body in this minute, in the order that a gap names them.
pub fn World.causes(self, body: Body, minute: Int) -> List<Text> {
  (tick, place) = (@ticks[minute], body.place.tenths)
  elevation = 900 - (place - tick.zenith.tenths).abs()
  faces_sun = is_east_of(place, tick.zenith) == is_east_of(tick.sun.tenths, tick.zenith)
  has_no_azimuth = (tick.sun.tenths - tick.zenith.tenths) % 1800 == 0
  is_by_moon = tick.hazard.moon_tenths is some(moon) and (place - moon).abs() < 300
  [
    ("too low", elevation < 200),
    ("behind balloon", elevation > 550),
    ("near Sun", (place - tick.sun.tenths).abs() < 450),
    ("daylight", @gondola.daylight and tick.hazard.is_daylight),
    ("below float", @gondola.float and tick.hazard.is_below_float),
    ("unshaded", @gondola.shield and tick.hazard.needs_shade and (faces_sun or has_no_azimuth)),
    ("near Moon", @gondola.moon and is_by_moon),
  ]
    .filter(cause => cause.1)
    .map(cause => "{cause.0}")
}

fn is_east_of(tenths: Int, zenith: Zenith) -> Bool {
  (tenths - zenith.tenths).floor_mod(3600) < 1800
}

// Returns what the timeline should call this minute.
pub fn World.label(self, body: Body, minute: Int) -> Text {
  causes = @causes(body, minute)
  if causes.is_empty() { "window" } else { causes.join(" + ") }
}

// Tries every part of `within`, the longest first and then the earliest.
pub fn World.longest(self, body: Body, within: Spell = Spell { start: 0, length: 10 }) -> Spell {
  for length in reverse 1..within.length + 1 {
    for start in within.start..=within.start + within.length - length {
      var is_unbroken = true
      for minute in start..start + length {
        if @label(body, minute) != "window" { is_unbroken = false }
      }

      if is_unbroken { return Spell { start, length } }
    }
  }

  Spell { start: within.start, length: 0 }
}

pub fn Spell.time(self) -> Text { "Jan 01 00:0{@start}" }

pub fn Spell.end_time(self) -> Text { "Jan 01 00:{(@start + @length).zero_pad(2)}" }

pub fn Body.magnitude_text(self) -> Text {
  if @magnitude is some(magnitude) { "{magnitude}.00" } else { "–" }
}

// The first line of its own screen.
pub fn Body.heading(self) -> Text {
  ra = "{@place.tenths / 10}.{@place.tenths % 10}0"
  "{@name.text} {@kind.name} mag {@magnitude_text()} RA {ra}° Dec 0.00°"
}

const marks: [(Str, Str); 7] = [
  ("near Sun", "S"),
  ("daylight", "D"),
  ("below float", "F"),
  ("unshaded", "U"),
  ("near Moon", "M"),
  ("behind balloon", "B"),
  ("too low", "L"),
]

// Returns the chart's strip at a width of 100, where each minute has 9 or 10 of the 95 columns.
pub fn World.strip(self, body: Body) -> Text {
  var strip = ""
  for column in 0..95 {
    label = @label(body, column * 10 / 95)
    strip.add(marks.first_where(mark => label.contains(mark.0))?.1 else "█")
  }

  strip
}

pub fn Gondola.key(self) -> Text {
  var key = "█ window L too low B behind balloon S near Sun "
  if @daylight { key.add("D daylight ") }
  if @float { key.add("F below float ") }
  if @shield { key.add("U unshaded ") }
  if @moon { key.add("M near Moon ") }
  key + "▒ partly usable"
}

// Returns the rows of the timeline, each with its label.
pub fn World.timeline(self, body: Body) -> List<(Spell, Text)> {
  var rows = List<(Spell, Text)>(), start = 0
  for end in 1..=@ticks.size {
    label = @label(body, start)
    if end == @ticks.size or @label(body, end) != label {
      rows.push((Spell { start, length: end - start }, label))
      start = end
    }
  }

  rows
}

// Returns the part of the window that's inside the period, if it has minutes outside it too.
pub fn part_inside(window: Spell, period: Spell) -> Spell? {
  inside = List
    .filled_by(window.length, at => window.start + at)
    .filter(minute => period.start <= minute < period.start + period.length)
  if 0 < inside.size < window.length {
    Spell { start: inside[0], length: inside.size }
  } else {
    none
  }
}

// Returns the two lines for each star that should be offered for a window of the opened body.
pub fn World.star_lines(
  self,
  opened: Int,
  window: Spell,
  period: Spell,
  radius: Int,
) -> List<Text> {
  part = part_inside(window, period) else window
  var stars = List<(Body, Int, Spell)>()
  for star in @bodies {
    tenths = (star.place.tenths - @bodies[opened].place.tenths).abs()
    is_itself = star.name == @bodies[opened].name and tenths <= 1
    shared = @longest(star, part)
    if not is_itself and star.is_calibrator and tenths < 10 * radius and shared.length > 0 {
      stars.push((star, tenths, shared))
    }
  }

  stars.sort_by(((_, tenths, shared)) => (shared.length < part.length, tenths))
  var lines = List<Text>()
  for (star, tenths, shared) in stars {
    lines.push("{star.name.text} {tenths / 10}.{tenths % 10}° mag {star.magnitude_text()}")
    lines.push(
      if shared.length == window.length {
        "the whole window"
      } else {
        "{shared.time()} for {shared.length}m"
      }
    )
  }

  lines
}
