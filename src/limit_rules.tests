// The same rules, from the text of a limits file. These also tighten the limits that are kept as
// sines and cosines, which the proofs can't compare.
import ./samples
import ./sphere { direction }

// How tight a limit is, from 0, where it's as loose as it can be, to 10.
type Tightness = Int where 0 <= it <= 10
type Longitude = Int where 0 <= it < 360
type Declination = Int where -90 <= it <= 30

data Setting {
  low: Tightness,
  high: Tightness,
  sun: Tightness,
  daylight: Tightness?,
  float: Tightness?,
  shield: (Tightness, Tightness)?,
  moon: Tightness?,
}

fn Setting.limits(self) -> Limits {
  var members: List<Text> = [
    "\"min_elevation_deg\": {12 * @low - 90}",
    "\"max_elevation_deg\": {89 - 4 * @high}",
    "\"min_sun_angle_deg\": {9 * @sun}",
  ]
  if @daylight is some(n) { members.push("\"max_sun_elevation_deg\": {90 - 18 * n}") }
  if @float is some(n) { members.push("\"min_altitude_m\": {3400 * n - 500}") }
  if @shield is some((from, to)) {
    members.push("\"min_sun_azimuth_deg\": {17 * from}, \"max_sun_azimuth_deg\": {360 - 17 * to}")
  }

  if @moon is some(n) { members.push("\"min_moon_angle_deg\": {18 * n}") }
  limits.parse("\{" + members.join(", ") + "}")
}

fn tighter(a: Tightness?, b: Tightness?) -> Tightness? {
  if a is some(one) and b is some(other) { max(one, other) } else { a else b }
}

fn Setting.tightened(self, other: Setting) -> Setting {
  Setting {
    low: max(@low, other.low),
    high: max(@high, other.high),
    sun: max(@sun, other.sun),
    daylight: tighter(@daylight, other.daylight),
    float: tighter(@float, other.float),
    shield: if @shield is some(one) and other.shield is some(two) {
      (max(one.0, two.0), max(one.1, two.1))
    } else {
      @shield else other.shield
    },
    moon: tighter(@moon, other.moon),
  }
}

// Every 20th minute of the night flight.
fn Setting.minutes(self) -> List<Minute> {
  night = track.parse(samples.night_track_text)
  positions = List.filled_by(night.positions.size / 20, at => night.positions[20 * at])
  Flight(Track { ..night, positions }, @limits()).minutes
}

test "setting or tightening limits never takes a cause from a minute" (
  loose: Setting,
  other: Setting,
  ra: Longitude,
  dec: Declination,
) {
  (target, strict) = (direction(F64(ra), F64(dec)), loose.tightened(other).minutes())
  for at, minute in loose.minutes() {
    expect Cause.all.all(
      cause => strict[at].causes(target).has(cause) or not minute.causes(target).has(cause)
    )
    expect minute.is_usable(target) or not strict[at].is_usable(target)
  }
}

test "leaving a limit out gains just the time that it alone blocks" (
  setting: Setting,
  ra: Longitude,
  dec: Declination,
) {
  target = direction(F64(ra), F64(dec))
  before = Totals(setting.minutes(), target)
  for (cause, fewer) in [
    (Cause.daylight, Setting { ..setting, daylight: none }),
    (Cause.below_float, Setting { ..setting, float: none }),
    (Cause.unshaded, Setting { ..setting, shield: none }),
    (Cause.near_moon, Setting { ..setting, moon: none }),
  ] {
    expect Totals(fewer.minutes(), target).usable - before.usable == before.blocked_by(cause).alone
  }
}
