// The Moon's orbit, from the larger terms of Meeus, Astronomical Algorithms, chapter 47. Those that
// are left out come to about 0.03° at most.
import ./sphere { cos, sin }

// From the Earth's center, in degrees, for the equinox of the date.
pub data Place { longitude: F64, latitude: F64, distance_km: F64 }

// Each row has the multiples of D, M, M' and F that make its angle, and then its size in millionths
// of a degree of longitude and in meters of distance. This is table 47.A.
const longitude_terms: List<([Int; 4], Int, Int)> = [
  ([0, 0, 1, 0], 6_288_774, -20_905_355),
  ([2, 0, -1, 0], 1_274_027, -3_699_111),
  ([2, 0, 0, 0], 658_314, -2_955_968),
  ([0, 0, 2, 0], 213_618, -569_925),
  ([0, 1, 0, 0], -185_116, 48_888),
  ([0, 0, 0, 2], -114_332, -3149),
  ([2, 0, -2, 0], 58_793, 246_158),
  ([2, -1, -1, 0], 57_066, -152_138),
  ([2, 0, 1, 0], 53_322, -170_733),
  ([2, -1, 0, 0], 45_758, -204_586),
  ([0, 1, -1, 0], -40_923, -129_620),
  ([1, 0, 0, 0], -34_720, 108_743),
  ([0, 1, 1, 0], -30_383, 104_755),
  ([2, 0, 0, -2], 15_327, 10_321),
  ([0, 0, 1, 2], -12_528, 0),
  ([0, 0, 1, -2], 10_980, 79_661),
  ([4, 0, -1, 0], 10_675, -34_782),
  ([0, 0, 3, 0], 10_034, -23_210),
  ([4, 0, -2, 0], 8548, -21_636),
  ([2, 1, -1, 0], -7888, 24_208),
  ([2, 1, 0, 0], -6766, 30_824),
  ([1, 0, -1, 0], -5163, -8379),
  ([1, 1, 0, 0], 4987, -16_675),
  ([2, -1, 1, 0], 4036, -12_831),
]

// The same for the latitude, from table 47.B.
const latitude_terms: List<([Int; 4], Int)> = [
  ([0, 0, 0, 1], 5_128_122),
  ([0, 0, 1, 1], 280_602),
  ([0, 0, 1, -1], 277_693),
  ([2, 0, 0, -1], 173_237),
  ([2, 0, -1, 1], 55_413),
  ([2, 0, -1, -1], 46_271),
  ([2, 0, 0, 1], 32_573),
  ([0, 0, 2, 1], 17_198),
  ([2, 0, 1, -1], 9266),
  ([0, 0, 2, -1], 8822),
  ([2, -1, 0, -1], 8216),
  ([2, 0, -2, -1], 4324),
  ([2, 0, 1, 1], 4200),
]

// `centuries` are counted from J2000.
pub fn on_ecliptic(centuries: F64) -> Place {
  // D is the Moon's angle from the Sun, M and M' are the Sun's and the Moon's anomalies, and F is
  // the Moon's angle from its node.
  arguments = [
    297.8501921 + 445_267.1114034 * centuries,
    357.5291092 + 35_999.0502909 * centuries,
    134.9633964 + 477_198.8675055 * centuries,
    93.2720950 + 483_202.0175233 * centuries,
  ]

  var longitude = 218.3164477 + 481_267.88123421 * centuries
  var latitude = 0.0
  var distance_km = 385_000.56
  for (multiples, microdegrees, meters) in longitude_terms {
    angle = angle_of(multiples, arguments)
    longitude += F64(microdegrees) / 1e6 * sin(angle)
    distance_km += F64(meters) / 1e3 * cos(angle)
  }

  for (multiples, microdegrees) in latitude_terms {
    latitude += F64(microdegrees) / 1e6 * sin(angle_of(multiples, arguments))
  }

  Place { longitude: longitude.floor_mod(360.0), latitude, distance_km }
}

fn angle_of(multiples: [Int; 4], arguments: [F64; 4]) -> F64 {
  var angle = 0.0
  for at, multiple in multiples { angle += F64(multiple) * arguments[at] }
  angle
}

test "it matches example 47.a" {
  place = on_ecliptic(-0.077221081451)
  expect place.longitude.is_near(133.162655, 0.02) and place.latitude.is_near(-3.229126, 0.02)
  expect place.distance_km.is_near(368_409.7, 100.0)
}
