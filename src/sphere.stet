// Directions on a sphere, which may be the sky or the Earth. All angles are in degrees.
import vectors { Vec3, vec3 }

// A vector of length 1.
pub type Direction = Vec3<F64>

// On the sky, pass a right ascension and a declination.
pub fn direction(longitude: F64, latitude: F64) -> Direction {
  radius = cos(latitude)
  vec3(radius * cos(longitude), radius * sin(longitude), sin(latitude))
}

pub fn sin(degrees: F64) -> F64 { degrees.to_radians().sin() }

pub fn cos(degrees: F64) -> F64 { degrees.to_radians().cos() }

// Unlike the arccosine of a dot product, this stays accurate near 0° and 180°.
pub fn angle_between(a: Direction, b: Direction) -> F64 {
  a.cross(b).length().atan2(a.dot(b)).to_degrees()
}

// Returns how far `target` is to the right of `ahead`, from -180° to 180°, for someone whose head
// points to `up`. There's no such angle if either is straight up or down, to within rounding.
pub fn bearing(target: Direction, ahead: Direction, up: Direction) -> F64? {
  right = ahead.cross(up)
  (across, along) = (target.dot(right), target.dot(up.cross(right)))
  if across.abs() + along.abs() < 1e-12 { return none }
  across.atan2(along).to_degrees()
}

// A positive turn adds to the longitude.
pub fn turned_about_z(v: Direction, degrees: F64) -> Direction {
  (sine, cosine) = (sin(degrees), cos(degrees))
  vec3(v.x * cosine - v.y * sine, v.x * sine + v.y * cosine, v.z)
}

// A positive turn takes the north pole toward longitude 0.
pub fn turned_about_y(v: Direction, degrees: F64) -> Direction {
  (sine, cosine) = (sin(degrees), cos(degrees))
  vec3(v.x * cosine + v.z * sine, v.y, v.z * cosine - v.x * sine)
}

test "angles are measured the short way round" {
  expect angle_between(direction(359.0, 0.0), direction(1.0, 0.0)).is_near(2.0, 1e-9)
  expect angle_between(direction(0.0, 89.0), direction(180.0, 89.0)).is_near(2.0, 1e-9)
  expect angle_between(direction(10.0, 20.0), direction(190.0, -20.0)).is_near(180.0, 1e-9)
  expect angle_between(direction(10.0, 20.0), direction(10.0, 20.0)) == 0.0
}

// From latitude 0 and longitude 0, the north pole is due north, and longitude 90 is due east.
test "a bearing is clockwise from above, whatever the heights" {
  (up, north) = (direction(0.0, 0.0), direction(each(0.0, 180.0), each(10.0, 89.0)))
  expect bearing(direction(each(5.0, 170.0), 0.0), north, up) is some(east)
    and east.is_near(90.0, 1e-9)
  expect bearing(direction(-90.0, 30.0), north, up) is some(west) and west.is_near(-60.0, 1e-9)
}

test "there's no bearing to or from what's straight up or down" {
  (up, aside) = (direction(37.0, -51.0), direction(10.0, 20.0))
  vertical = each(up, direction(217.0, 51.0))
  expect bearing(vertical, aside, up) is none and bearing(aside, vertical, up) is none
}
