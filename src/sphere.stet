// Directions on a sphere, which may be the sky or the Earth. All angles are in degrees.
import vectors { Vec3, vec3 }

// A vector of length 1.
pub type Direction = Vec3<F64>

// On the sky, pass a right ascension and a declination.
pub fn direction(longitude: F64, latitude: F64) -> Direction {
  radius = cos(latitude)
  vec3(radius * cos(longitude), radius * sin(longitude), sin(latitude))
}

pub fn sin(degrees: F64) -> F64 { degrees.to_radians().sin() }

pub fn cos(degrees: F64) -> F64 { degrees.to_radians().cos() }

// Unlike the arccosine of a dot product, this stays accurate near 0° and 180°.
pub fn angle_between(a: Direction, b: Direction) -> F64 {
  a.cross(b).length().atan2(a.dot(b)).to_degrees()
}

// A positive turn adds to the longitude.
pub fn turned_about_z(v: Direction, degrees: F64) -> Direction {
  (sine, cosine) = (sin(degrees), cos(degrees))
  vec3(v.x * cosine - v.y * sine, v.x * sine + v.y * cosine, v.z)
}

// A positive turn takes the north pole toward longitude 0.
pub fn turned_about_y(v: Direction, degrees: F64) -> Direction {
  (sine, cosine) = (sin(degrees), cos(degrees))
  vec3(v.x * cosine + v.z * sine, v.y, v.z * cosine - v.x * sine)
}

test "angles are measured the short way round" {
  expect angle_between(direction(359.0, 0.0), direction(1.0, 0.0)).is_near(2.0, 1e-9)
  expect angle_between(direction(0.0, 89.0), direction(180.0, 89.0)).is_near(2.0, 1e-9)
  expect angle_between(direction(10.0, 20.0), direction(190.0, -20.0)).is_near(180.0, 1e-9)
  expect angle_between(direction(10.0, 20.0), direction(10.0, 20.0)) == 0.0
}
