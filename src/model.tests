// A plain model of what a flight offers, for the screens to be compared with. Everything is on the
// equator, so it needs only whole numbers, and shares no code with the program.
import ./catalog { Target }
import ./flight { Flight, Minute }
import ./limits { Limits }
import ./sphere { cos, direction, sin }
import ./survey { Survey }

// Longitudes are in tenths of a degree. No two pairs of places are equally far apart, and none is
// on the edge of a limit or a radius, so rounding decides nothing.
pub table Place | tenths: Int {
  first         | 0
  second        | 31
  third         | 124
  fourth        | 279
  fifth         | 341
}

pub table Zenith | tenths: Int {
  all_clear      | -355
  last_too_low   | -400
  most_too_low   | -680
  first_too_high | -330
  most_too_high  | -100
  from_the_east  | 695
}

pub table Sun  | tenths: Int {
  far          | 1800
  farther      | 1700
  by_the_first | -440
  by_the_last  | 700
}

pub table Name | text: Str {
  alpha        | "Alpha"
  alpha_two    | "alpha 2"
  beta         | "Beta 2"
}

pub type Kind = galaxy | star
pub type Magnitude = Int where -1 <= it <= 1
pub data Body { name: Name, kind: Kind, place: Place, magnitude: Magnitude?, is_calibrator: Bool }
pub data Tick { zenith: Zenith, sun: Sun }

// There's a tick for each minute, from midnight on January 1.
pub data World { bodies: [Body; 6], ticks: [Tick; 10] }

pub type BodyNumber = Int where 0 <= it < 6
pub data Spell { start: Int, length: Int }

// Returns what the program is given for this world.
pub fn World.survey(self) -> Survey {
  targets = @bodies.map(body => Target {
    name: body.name.text,
    kind: body.kind.name,
    right_ascension: F64(body.place.tenths) / 10.0,
    declination: 0.0,
    magnitude: body.magnitude.map(magnitude => F64(magnitude)),
    is_calibrator: body.is_calibrator,
  })

  minutes = @ticks.map(tick => Minute {
    zenith: direction(F64(tick.zenith.tenths) / 10.0, 0.0),
    sun: direction(F64(tick.sun.tenths) / 10.0, 0.0),
    lowest_sine: sin(20.0),
    highest_sine: sin(55.0),
    sun_cosine: cos(45.0),
  })

  limits = Limits { min_elevation_deg: 20.0, max_elevation_deg: 55.0, min_sun_angle_deg: 45.0 }
  Survey(targets, Flight { start: Moment.epoch(), limits, minutes })
}

// Returns what the timeline should call this minute.
pub fn World.label(self, body: Body, minute: Int) -> Text {
  tick = @ticks[minute]
  elevation = 900 - (body.place.tenths - tick.zenith.tenths).abs()
  height = if elevation < 200 { "too low" } else if elevation > 550 { "behind balloon" } else { "" }
  if (body.place.tenths - tick.sun.tenths).abs() < 450 {
    if height == "" { "near Sun" } else { "{height} + near Sun" }
  } else {
    if height == "" { "window" } else { "{height}" }
  }
}

// Tries every part of `within`, the longest first and then the earliest.
pub fn World.longest(self, body: Body, within: Spell = Spell { start: 0, length: 10 }) -> Spell {
  for length in reverse 1..within.length + 1 {
    for start in within.start..=within.start + within.length - length {
      var is_unbroken = true
      for minute in start..start + length {
        if @label(body, minute) != "window" { is_unbroken = false }
      }

      if is_unbroken { return Spell { start, length } }
    }
  }

  Spell { start: within.start, length: 0 }
}

pub fn Spell.time(self) -> Text { "Jan 01 00:0{@start}" }

pub fn Body.magnitude_text(self) -> Text {
  if @magnitude is some(magnitude) { "{magnitude}.00" } else { "–" }
}

// The first line of its own screen.
pub fn Body.heading(self) -> Text {
  ra = "{@place.tenths / 10}.{@place.tenths % 10}0"
  "{@name.text} {@kind.name} mag {@magnitude_text()} RA {ra}° Dec 0.00°"
}
