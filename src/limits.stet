// The telescope's pointing limits, and how they're read from a file.
import json { Json }
import ./causes { Cause }
import ./rows { Invalid }

// The lowest elevation may be negative, since a balloon can see below the horizontal.
pub type LowestElevation = F64 where -90.0 <= it < 90.0, "must be from -90 to under 90"
pub type HighestElevation = F64 where 0.0 < it < 90.0, "must be above 0 and under 90"
pub type Separation = F64 where 0.0 <= it <= 180.0, "must be from 0 to 180"
pub type SunElevation = F64 where -90.0 <= it <= 90.0, "must be from -90 to 90"
pub type Altitude = F64 where -500.0 <= it <= 100_000.0, "must be from -500 to 100,000"
pub type Azimuth = F64 where 0.0 <= it <= 360.0, "must be from 0 to 360"

pub data Limits {
  // These three have no default, since a forgotten one could damage the telescope.
  min_elevation_deg: LowestElevation,
  max_elevation_deg: HighestElevation,
  min_sun_angle_deg: Separation,
  // One of these that's left out isn't applied.
  max_sun_elevation_deg: SunElevation? = none,
  min_altitude_m: Altitude? = none,
  min_sun_azimuth_deg: Azimuth? = none,
  max_sun_azimuth_deg: Azimuth? = none,
  min_moon_angle_deg: Separation? = none,
}
  where min_elevation_deg < max_elevation_deg, "min_elevation_deg must be under max_elevation_deg",
    min_sun_azimuth_deg is none or max_sun_azimuth_deg is not none,
    "min_sun_azimuth_deg needs max_sun_azimuth_deg too",
    max_sun_azimuth_deg is none or min_sun_azimuth_deg is not none,
    "max_sun_azimuth_deg needs min_sun_azimuth_deg too",
    not (min_sun_azimuth_deg is some(from) and max_sun_azimuth_deg is some(to) and from >= to),
    "min_sun_azimuth_deg must be under max_sun_azimuth_deg"

Limits is Json { null_is_none = false }

pub fn Limits.is_set(self, cause: Cause) -> Bool {
  match cause {
    :too_low | :behind_balloon | :near_sun => true
    :daylight => @max_sun_elevation_deg is not none
    :below_float => @min_altitude_m is not none
    :unshaded => @min_sun_azimuth_deg is not none
    :near_moon => @min_moon_angle_deg is not none
  }
}

pub fn parse(text: Str) -> Limits {
  json.decode_strict<Limits>(text) catch e {
    name = name_at_fault(text, e) else fail Invalid { message: "{e}" }
    fail Invalid { message: "\"{name}\": {e.reason}" }
  }
}

fn name_at_fault(text: Str, problem: json.Error) -> Text? {
  if not problem.path.is_empty() { return problem.path }

  // A value such as NaN or 45° isn't JSON at all, so the library gives only its place.
  if problem.cause is not :not_json { return none }
  [.., name, value] = text.first_bytes(try problem.offset).split('"').list() else return none
  if not value.trim_start().starts_with(":") or value.has(',') or value.has('}') { return none }
  "{name}"
}
