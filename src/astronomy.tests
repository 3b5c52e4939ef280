// The numbered examples are worked in Meeus, Astronomical Algorithms.
import time
import ./sphere { angle_between }

fn moment(text: Str) -> Moment { time.parse(text) else panic("that's a time") }

test "sidereal time matches example 12.b" {
  expect sidereal_degrees(moment("1987-04-10T19:21:00Z")).is_near(128.7378734, 1e-5)
}

test "the elevation of Venus from Washington matches example 13.b" {
  at = moment("1987-04-10T19:21:00Z")
  venus = to_j2000(direction(347.3193375, -6.719892), at)
  overhead = zenith(direction(-77.065556, 38.921389), at)
  expect (90.0 - angle_between(venus, overhead)).is_near(15.1249, 0.002)
}

test "the precession of Theta Persei matches example 21.b" {
  star = to_j2000(direction(41.547214, 49.348483), moment("2028-11-13T04:33:36Z"))
  expect angle_between(star, direction(41.054063, 49.227750)) < 1e-5
}

test "the Sun matches example 25.a" {
  at = moment("1992-10-13T00:00:00Z")
  expect angle_between(sun(at), to_j2000(direction(198.38083, -7.78507), at)) < 0.005
}

test "the Sun is where the almanac has it at an equinox and a solstice" {
  expect angle_between(sun_of_date(moment("2024-03-20T03:06:00Z")), direction(0.0, 0.0)) < 0.02
  expect angle_between(sun_of_date(moment("2024-12-21T09:20:00Z")), direction(270.0, -23.44)) < 0.02
}

// These are the times and places of greatest eclipse. From the Earth's center, the two are up to a
// degree apart. The Moon's terms that are left out allow 0.03°, and the Sun's place 0.02°.
test "the Moon covers the Sun in total eclipses" {
  (when, longitude, latitude) = each(
    ("2003-11-23T22:49:17Z", 88.4, -72.7),
    ("2009-07-22T02:35:19Z", 144.1, 24.2),
    ("2012-11-13T22:11:48Z", -161.3, -40.0),
    ("2015-03-20T09:45:39Z", -6.6, 64.4),
    ("2017-08-21T18:25:32Z", -87.7, 37.0),
    ("2019-07-02T19:22:58Z", -109.0, -17.4),
    ("2021-12-04T07:33:28Z", -46.2, -76.8),
    ("2024-04-08T18:17:16Z", -104.1, 25.3),
    ("2027-08-02T10:06:38Z", 33.2, 25.5),
  )
  at = moment(when)
  expect angle_between(moon_from(direction(longitude, latitude), 0.0, at), sun(at)) < 0.05
}

type HourSince2000 = Int where 0 <= it <= 50 * 8766

// This shares no code or method with the program. It solves Kepler's equation for the orbit in
// Schlyter's "How to compute planetary positions", and adds his corrections.
fn moon_by_kepler(hour: HourSince2000) -> Direction {
  days = F64(hour) / 24.0 + 1.5
  (node, perigee) = (125.1228 - 0.0529538083 * days, 318.0634 + 0.1643573223 * days)
  (anomaly, sun_anomaly) = (115.3654 + 13.0649929509 * days, 356.0470 + 0.9856002585 * days)
  var eccentric = anomaly
  for _ in 0..8 { eccentric = anomaly + (0.0549 * sin(eccentric)).to_degrees() }
  along = perigee + (0.998492 * sin(eccentric)).atan2(cos(eccentric) - 0.0549).to_degrees()

  from_node = anomaly + perigee
  from_sun = from_node + node - sun_anomaly - 282.9404 - 4.70935e-5 * days
  longitude = node
    + (sin(along) * cos(5.1454)).atan2(cos(along)).to_degrees()
    - 1.274 * sin(anomaly - 2.0 * from_sun)
    + 0.658 * sin(2.0 * from_sun)
    - 0.186 * sin(sun_anomaly)
    - 0.059 * sin(2.0 * anomaly - 2.0 * from_sun)
    - 0.057 * sin(anomaly - 2.0 * from_sun + sun_anomaly)
    + 0.053 * sin(anomaly + 2.0 * from_sun)
    + 0.046 * sin(2.0 * from_sun - sun_anomaly)
    + 0.041 * sin(anomaly - sun_anomaly)
    - 0.035 * sin(from_sun)
    - 0.031 * sin(anomaly + sun_anomaly)
    - 0.015 * sin(2.0 * from_node - 2.0 * from_sun)
    + 0.011 * sin(anomaly - 4.0 * from_sun)
  latitude = (sin(along) * sin(5.1454)).asin().to_degrees()
    - 0.173 * sin(from_node - 2.0 * from_sun)
    - 0.055 * sin(anomaly - from_node - 2.0 * from_sun)
    - 0.046 * sin(anomaly + from_node - 2.0 * from_sun)
    + 0.033 * sin(from_node + 2.0 * from_sun)
    + 0.017 * sin(2.0 * anomaly + from_node)

  tilt = 23.4393 - 3.563e-7 * days
  ra = (sin(longitude) * cos(tilt) - sin(latitude) / cos(latitude) * sin(tilt)).atan2(
    cos(longitude)
  )
  dec = (sin(latitude) * cos(tilt) + cos(latitude) * sin(tilt) * sin(longitude)).asin()
  direction(ra.to_degrees(), dec.to_degrees())
}

test "the Moon agrees with a separate calculation, to 0.1°" (hour: HourSince2000) {
  expect angle_between(moon_of_date(j2000 + 1h * hour).0, moon_by_kepler(hour)) < 0.1
}

// On the horizontal, the Moon is lowered by the angle that the balloon's height makes from there.
test "the balloon's altitude moves the Moon too" {
  (at, pole) = (moment("2027-04-18T12:00:00Z"), direction(0.0, 90.0))
  (low, high) = (moon_from(pole, 0.0, at), moon_from(pole, 100_000.0, at))
  expect high.z < low.z and angle_between(low, high).is_near(0.015, 0.001)
}

test "the horizon dips as the balloon climbs" {
  expect horizon_elevation(each(-50.0, 0.0)) == 0.0
  expect horizon_elevation(37_000.0).is_near(-6.16, 0.01)
}
