// Where the Sun, the Moon and the zenith are among the stars, and how far the horizon dips.
//
// The formulas are from Meeus, Astronomical Algorithms, chapters 12, 21, 25 and 47. Directions are
// for the equinox J2000, so that a catalog's can be compared with them as they are.
import vectors { vec3 }
import ./moon
import ./sphere { Direction, cos, direction, sin, turned_about_y, turned_about_z }

const j2000 = Moment.from_seconds(946_728_000)
const days_per_century = 36_525.0
const earth_radius_m = 6_371_000.0

// The formulas' clock is about this far ahead of UTC. Only the Moon moves fast enough to show it.
const dynamical_time_lead = 69s

// `place` is a longitude and a latitude on the Earth.
pub fn zenith(place: Direction, time: Moment) -> Direction {
  to_j2000(turned_about_z(place, sidereal_degrees(time)), time)
}

pub fn sun(time: Moment) -> Direction { to_j2000(sun_of_date(time), time) }

// Returns where the Moon is seen from above this place, which can be a degree from where it's seen
// from the Earth's center.
pub fn moon_from(place: Direction, altitude_m: F64, time: Moment) -> Direction {
  (of_date, distance_m) = moon_of_date(time)
  offset =
    to_j2000(of_date, time) * distance_m - zenith(place, time) * (earth_radius_m + altitude_m)
  offset / offset.length()
}

// Returns the elevation of the Earth's edge in degrees, which is negative from above sea level.
pub fn horizon_elevation(altitude_m: F64) -> F64 {
  if altitude_m <= 0.0 { return 0.0 }
  -(earth_radius_m / (earth_radius_m + altitude_m)).acos().to_degrees()
}

fn days_since_j2000(time: Moment) -> F64 { (time - j2000).float_seconds() / 86_400.0 }

// Returns the mean sidereal time at Greenwich.
fn sidereal_degrees(time: Moment) -> F64 {
  days = days_since_j2000(time)
  centuries = days / days_per_century
  (280.46061837 + 360.98564736629 * days + 0.000387933 * centuries * centuries).floor_mod(360.0)
}

fn sun_of_date(time: Moment) -> Direction {
  centuries = days_since_j2000(time) / days_per_century
  mean_longitude = 280.46646 + 36_000.76983 * centuries
  anomaly = 357.52911 + 35_999.05029 * centuries
  center = (1.914602 - 0.004817 * centuries) * sin(anomaly)
    + 0.019993 * sin(2.0 * anomaly)
    + 0.000289 * sin(3.0 * anomaly)
  from_ecliptic(mean_longitude + center, 0.0, centuries)
}

// Returns its direction and its distance in meters, from the Earth's center.
fn moon_of_date(time: Moment) -> (Direction, F64) {
  centuries = days_since_j2000(time + dynamical_time_lead) / days_per_century
  place = moon.on_ecliptic(centuries)
  (from_ecliptic(place.longitude, place.latitude, centuries), 1000.0 * place.distance_km)
}

fn from_ecliptic(longitude: F64, latitude: F64, centuries: F64) -> Direction {
  obliquity = 23.4392911 - 0.0130042 * centuries
  (v, sine, cosine) = (direction(longitude, latitude), sin(obliquity), cos(obliquity))
  vec3(v.x, v.y * cosine - v.z * sine, v.y * sine + v.z * cosine)
}

// Undoes the precession since 2000, which moves a star by up to a degree in 72 years.
fn to_j2000(of_date: Direction, time: Moment) -> Direction {
  centuries = days_since_j2000(time) / days_per_century
  zeta = (2306.2181 + 0.30188 * centuries) * centuries / 3600.0
  z = (2306.2181 + 1.09468 * centuries) * centuries / 3600.0
  theta = (2004.3109 - 0.42665 * centuries) * centuries / 3600.0
  turned_about_z(turned_about_y(turned_about_z(of_date, -z), theta), -zeta)
}
