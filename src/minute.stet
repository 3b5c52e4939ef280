// The sky from the balloon in one minute, and which limits a target breaks in it.
import ./astronomy
import ./causes { Causes }
import ./limits { Limits }
import ./sphere { Direction, angle_between, bearing, cos, sin }
import ./track { Position }

// An altitude between two rows of the track is rounded, which can put one that's exactly at the
// limit a little under it.
const rounding_m = 1e-9

// The azimuths from the Sun, in degrees, at which the Sun shield gives shade.
pub data Shade { from: F64, to: F64 }

// Where the Moon is seen, and the cosine of the least angle from it.
pub data Moon { center: Direction, cosine: F64 }

// The limits on daylight, float, the Sun shield and the Moon, as they stand in one minute.
pub data OptionalLimits {
  is_daylight: Bool = false,
  is_below_float: Bool = false,
  // Each of these is none while its limit doesn't apply.
  shade: Shade? = none,
  moon: Moon? = none,
}

// The three required limits are kept as sines and a cosine, so that two dot products can judge a
// target. Loading reads every minute for every target, and its time grows with this record's size,
// so the optional ones are behind a pointer.
pub data Minute {
  zenith: Direction,
  sun: Direction,
  lowest_sine: F64,
  highest_sine: F64,
  sun_cosine: F64,
  optional_limits: Frozen<OptionalLimits>? = none,
}

pub fn Minute.new(position: Position, limits: Limits) -> Minute {
  horizon = astronomy.horizon_elevation(position.altitude_m)
  (zenith, sun) = (astronomy.zenith(position.place, position.time), astronomy.sun(position.time))
  sun_elevation = elevation_of(sun, zenith)
  optional_limits = OptionalLimits {
    is_daylight: limits.max_sun_elevation_deg is some(highest) and not (sun_elevation <= highest),
    is_below_float: limits.min_altitude_m is some(lowest)
      and not (position.altitude_m + rounding_m >= lowest),
    shade: if sun_elevation > horizon { shade_of(limits) } else { none },
    moon: moon_above(horizon, zenith, position, limits),
  }

  Minute {
    zenith,
    sun,
    lowest_sine: sin(max(limits.min_elevation_deg, horizon)),
    highest_sine: sin(limits.max_elevation_deg),
    sun_cosine: cos(limits.min_sun_angle_deg),
    optional_limits: if optional_limits == OptionalLimits {} {
      none
    } else {
      Frozen.of(optional_limits)
    },
  }
}

fn shade_of(limits: Limits) -> Shade? {
  Shade { from: try limits.min_sun_azimuth_deg, to: try limits.max_sun_azimuth_deg }
}

fn moon_above(horizon: F64, zenith: Direction, position: Position, limits: Limits) -> Moon? {
  cosine = cos(try limits.min_moon_angle_deg)
  center = astronomy.moon_from(position.place, position.altitude_m, position.time)
  if elevation_of(center, zenith) > horizon { Moon { center, cosine } } else { none }
}

fn Minute.is_daylight(self) -> Bool { @optional_limits is some(limits) and limits.is_daylight }

fn Minute.is_below_float(self) -> Bool {
  @optional_limits is some(limits) and limits.is_below_float
}

fn Minute.is_near_moon(self, target: Direction) -> Bool {
  @optional_limits?.moon is some(moon) and not (target.dot(moon.center) <= moon.cosine)
}

fn Minute.is_unshaded(self, target: Direction) -> Bool {
  shade = @optional_limits?.shade else return false
  azimuth = bearing(target, @sun, @zenith) else return true

  // A bearing to the left is negative, and straight toward the Sun is both 0° and 360°.
  not (shade.from <= azimuth <= shade.to or shade.from <= azimuth + 360.0 <= shade.to)
}

pub fn Minute.causes(self, target: Direction) -> Causes {
  // Each limit that isn't met is named, and no other.
  claim result.too_low != (target.dot(@zenith) >= @lowest_sine)
  claim result.behind_balloon != (target.dot(@zenith) <= @highest_sine)
  claim result.near_sun != (target.dot(@sun) <= @sun_cosine)
  claim result.daylight == @is_daylight()
  claim result.below_float == @is_below_float()
  claim result.unshaded == @is_unshaded(target)
  claim result.near_moon == @is_near_moon(target)

  height = target.dot(@zenith)
  Causes {
    too_low: not (height >= @lowest_sine),
    behind_balloon: not (height <= @highest_sine),
    near_sun: not (target.dot(@sun) <= @sun_cosine),
    daylight: @is_daylight(),
    below_float: @is_below_float(),
    unshaded: @is_unshaded(target),
    near_moon: @is_near_moon(target),
  }
}

pub fn Minute.is_usable(self, target: Direction) -> Bool {
  // A minute is usable if every limit is met, and only then.
  claim result == @causes(target).is_empty()

  // Loading spends its time here, so this stops at the first limit that's broken.
  @lowest_sine <= target.dot(@zenith) <= @highest_sine
    and target.dot(@sun) <= @sun_cosine
    and not @is_daylight()
    and not @is_below_float()
    and not @is_near_moon(target)
    and not @is_unshaded(target)
}

// In degrees above the horizontal.
fn elevation_of(body: Direction, zenith: Direction) -> F64 { 90.0 - angle_between(body, zenith) }

pub fn Minute.elevation(self, target: Direction) -> F64 { elevation_of(target, @zenith) }

// The telescope's lowest limit or the Earth's edge, whichever is higher.
pub fn Minute.lowest_elevation(self) -> F64 { @lowest_sine.asin().to_degrees() }
