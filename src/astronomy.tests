// The numbered examples are worked in Meeus, Astronomical Algorithms.
import time
import ./sphere { angle_between, direction }

fn moment(text: Str) -> Moment { time.parse(text) else panic("that's a time") }

test "sidereal time matches example 12.b" {
  expect sidereal_degrees(moment("1987-04-10T19:21:00Z")).is_near(128.7378734, 1e-5)
}

test "the elevation of Venus from Washington matches example 13.b" {
  at = moment("1987-04-10T19:21:00Z")
  venus = to_j2000(direction(347.3193375, -6.719892), at)
  overhead = zenith(direction(-77.065556, 38.921389), at)
  expect (90.0 - angle_between(venus, overhead)).is_near(15.1249, 0.002)
}

test "the precession of Theta Persei matches example 21.b" {
  star = to_j2000(direction(41.547214, 49.348483), moment("2028-11-13T04:33:36Z"))
  expect angle_between(star, direction(41.054063, 49.227750)) < 1e-5
}

test "the Sun matches example 25.a" {
  at = moment("1992-10-13T00:00:00Z")
  expect angle_between(sun(at), to_j2000(direction(198.38083, -7.78507), at)) < 0.005
}

test "the Sun is where the almanac has it at an equinox and a solstice" {
  expect angle_between(sun_of_date(moment("2024-03-20T03:06:00Z")), direction(0.0, 0.0)) < 0.02
  expect angle_between(sun_of_date(moment("2024-12-21T09:20:00Z")), direction(270.0, -23.44)) < 0.02
}

test "the horizon dips as the balloon climbs" {
  expect horizon_elevation(each(-50.0, 0.0)) == 0.0
  expect horizon_elevation(37_000.0).is_near(-6.16, 0.01)
}
