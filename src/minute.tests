import time
import vectors { vec3 }
import ./limits { Azimuth }
import ./sphere { direction }

const usual = Limits { min_elevation_deg: 20.0, max_elevation_deg: 55.0, min_sun_angle_deg: 45.0 }

// Over the South Pole a star's elevation is minus its declination. At this solstice, the Sun is at
// right ascension 270 and declination -23.4.
fn over_the_pole(altitude_m: F64, limits: Limits) -> Minute {
  at = time.parse("2000-12-21T13:37:00Z") else panic("that's a time")
  Minute(Position { time: at, place: direction(0.0, -90.0), altitude_m }, limits)
}

test "each limit blocks a target just beyond it, and not one just within it" {
  minute = over_the_pole(37_000.0, usual)
  expect minute.is_usable(direction(90.0, each(-20.1, -54.9)))
  expect minute.causes(direction(90.0, -19.9)) == Causes { too_low: true }
  expect minute.causes(direction(90.0, each(-55.1, -90.0))) == Causes { behind_balloon: true }

  narrow = over_the_pole(37_000.0, Limits { ..usual, min_sun_angle_deg: 20.0 })
  expect narrow.causes(direction(270.0, -43.3)) == Causes { near_sun: true }
  expect narrow.is_usable(direction(270.0, -43.6))
}

test "two limits can be broken at once" {
  minute = over_the_pole(37_000.0, usual)
  expect minute.causes(direction(270.0, 0.0)) == Causes { too_low: true, near_sun: true }
  expect minute.causes(direction(270.0, -60.0)) == Causes { behind_balloon: true, near_sun: true }
}

// At the North Pole, a star's elevation is its declination, and the Sun is 23.4° below the horizon.
test "the Sun limit still applies when the Sun has set" {
  at = time.parse("2000-12-21T13:37:00Z") else panic("that's a time")
  night = Minute(Position { time: at, place: direction(0.0, 90.0), altitude_m: 37_000.0 }, usual)
  expect night.causes(direction(270.0, 21.0)) == Causes { near_sun: true }
  expect night.is_usable(direction(270.0, 22.0))
}

test "it's daylight only if the Sun is higher than the limit" {
  summer = over_the_pole(37_000.0, usual)
  height = summer.elevation(summer.sun)
  expect height.is_near(23.44, 0.01)

  (limit, daylight) = each((-90.0, true), (height - 0.001, true), (height, false), (90.0, false))
  minute = over_the_pole(37_000.0, Limits { ..usual, max_sun_elevation_deg: limit })
  expect minute.causes(direction(90.0, -40.0)) == Causes { daylight }
}

fn shielded(from: Azimuth, to: Azimuth) -> Limits {
  Limits { ..usual, min_sun_azimuth_deg: from, max_sun_azimuth_deg: to }
}

// Over the South Pole, right ascension grows to the right.
test "a lopsided shield shades only its own side" {
  minute = over_the_pole(37_000.0, shielded(60.0, 200.0))
  expect minute.is_usable(direction(270.0 + each(60.2, 90.0, 199.8), -40.0))
  expect minute.causes(direction(270.0 + each(59.8, 200.2, 270.0), -40.0))
    == Causes { unshaded: true }
}

// The Sun is due north on the horizontal, so these azimuths have no rounding.
fn facing_north(from: F64, to: F64) -> Minute {
  Minute {
    ..over_the_pole(0.0, usual),
    zenith: vec3(0.0, 0.0, 1.0),
    sun: vec3(0.0, 1.0, 0.0),
    optional_limits: Frozen.of(OptionalLimits { shade: Shade { from, to } }),
  }
}

test "an azimuth that's exactly at an end of the range is shaded" {
  (north, east, south, west) =
    (vec3(0.0, 1.0, 0.0), vec3(1.0, 0.0, 0.0), vec3(0.0, -1.0, 0.0), vec3(-1.0, 0.0, 0.0))
  for at, (start, end) in [(north, east), (east, south), (south, west), (west, north)] {
    minute = facing_north(90.0 * F64(at), 90.0 * F64(at + 1))
    expect not minute.causes(start).unshaded and not minute.causes(end).unshaded
    expect minute.causes(-start).unshaded and minute.causes(-end).unshaded
  }
}

test "with the Sun or the target straight overhead, even the widest shield gives no shade" {
  minute = over_the_pole(37_000.0, shielded(0.0, 360.0))
  star = direction(90.0, -40.0)
  expect minute.is_usable(star) and minute.causes(minute.zenith).unshaded
  expect Minute { ..minute, sun: minute.zenith }.causes(star).unshaded
}

// At this latitude, the Sun is 3° below the horizontal at midnight.
test "the shield matters while the Sun is above the Earth's edge, and only then" {
  at = time.parse("2000-12-21T00:00:00Z") else panic("that's a time")
  (altitude_m, is_sun_up) = each((37_000.0, true), (1000.0, false))
  minute =
    Minute(Position { time: at, place: direction(0.0, -63.56), altitude_m }, shielded(90.0, 270.0))
  expect minute.causes(minute.sun).unshaded == is_sun_up and minute.causes(minute.sun).near_sun
}

// On this day the Moon is about 3° north of the equator, so from the South Pole it's under the
// horizontal.
test "the Moon matters while it's above the Earth's edge, and only then" {
  (at, place) =
    (time.parse("2027-04-18T00:00:00Z") else panic("that's a time"), direction(0.0, -90.0))
  (altitude_m, is_moon_up) = each((37_000.0, true), (1000.0, false))
  minute =
    Minute(Position { time: at, place, altitude_m }, Limits { ..usual, min_moon_angle_deg: 30.0 })
  center = astronomy.moon_from(place, altitude_m, at)
  expect minute.causes(center).near_moon == is_moon_up
}

test "a target that's exactly as far from the Moon as the limit meets it" {
  minute = Minute {
    ..over_the_pole(0.0, usual),
    optional_limits: Frozen.of(OptionalLimits {
      moon: Moon { center: direction(0.0, 0.0), cosine: cos(30.0) },
    }),
  }

  expect not minute.causes(direction(each(-30.0, 30.0), 0.0)).near_moon
  expect minute.causes(direction(each(-29.99, 29.99), 0.0)).near_moon
}

test "the Earth is in the way, however low the telescope can point" {
  low = Limits { ..usual, min_elevation_deg: -30.0 }
  expect over_the_pole(37_000.0, low).is_usable(direction(90.0, 6.0))
  expect over_the_pole(37_000.0, low).causes(direction(90.0, 6.3)) == Causes { too_low: true }
  expect over_the_pole(0.0, low).causes(direction(90.0, 0.1)) == Causes { too_low: true }
}

type Latitude = Int where -90 <= it <= 90
type Longitude = Int where 0 <= it < 360
type HourSince2000 = Int where 0 <= it <= 50 * 8766

// Returns a star's elevation and its angle from the Sun. This shares no code or method with the
// program: it moves the star to the date by the yearly rates of precession, and then uses the
// Astronomical Almanac's short formulas and spherical trigonometry.
fn by_the_almanac(
  latitude: F64,
  longitude: F64,
  days: F64,
  ra_2000: F64,
  dec_2000: F64,
) -> (F64, F64) {
  var ra = ra_2000.to_radians(), dec = dec_2000.to_radians()
  for _ in 0..50 {
    arcsecond_years = (days / 365.25 / 50.0 / 3600.0).to_radians()
    ra += (46.124 + 20.043 * ra.sin() * dec.tan()) * arcsecond_years
    dec += 20.043 * ra.cos() * arcsecond_years
  }

  hour_angle = (15.0 * (18.697374558 + 24.06570982441908 * days) + longitude).to_radians() - ra
  anomaly = (357.528 + 0.9856003 * days).to_radians()
  ecliptic = (
    280.460 + 0.9856474 * days + 1.915 * anomaly.sin() + 0.020 * (2.0 * anomaly).sin()
  ).to_radians()
  tilt = (23.439 - 0.0000004 * days).to_radians()
  sun_ra = (tilt.cos() * ecliptic.sin()).atan2(ecliptic.cos())
  sun_dec = (tilt.sin() * ecliptic.sin()).asin()
  (90.0 - haversine(latitude.to_radians(), dec, hour_angle), haversine(sun_dec, dec, ra - sun_ra))
}

fn haversine(latitude: F64, other_latitude: F64, longitudes_apart: F64) -> F64 {
  square = ((latitude - other_latitude) / 2.0).sin().powi(2)
    + latitude.cos() * other_latitude.cos() * (longitudes_apart / 2.0).sin().powi(2)
  2.0 * min(square.abs().sqrt(), 1.0).asin().to_degrees()
}

test "the causes agree with the almanac, to 0.02°" (
  latitude: Latitude,
  longitude: Longitude,
  hour: HourSince2000,
) {
  at = Moment.from_seconds(946_728_000) + 1h * hour
  place = direction(F64(longitude), F64(latitude))
  minute = Minute(Position { time: at, place, altitude_m: 37_000.0 }, usual)
  for ra in 0..360 by 40 {
    for dec in -88..=88 by 16 {
      star = direction(F64(ra), F64(dec))
      (elevation, sun_angle) =
        by_the_almanac(F64(latitude), F64(longitude), F64(hour) / 24.0, F64(ra), F64(dec))
      causes = minute.causes(star)
      expect minute.elevation(star).is_near(elevation, 0.02)
      expect angle_between(star, minute.sun).is_near(sun_angle, 0.02)
      expect causes.too_low == (elevation < 20.0) or elevation.is_near(20.0, 0.02)
      expect causes.behind_balloon == (elevation > 55.0) or elevation.is_near(55.0, 0.02)
      expect causes.near_sun == (sun_angle < 45.0) or sun_angle.is_near(45.0, 0.02)
    }
  }
}
