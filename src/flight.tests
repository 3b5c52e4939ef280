import time
import ./causes { Causes }
import ./sphere { direction }

const usual = Limits { min_elevation_deg: 20.0, max_elevation_deg: 55.0, min_sun_angle_deg: 45.0 }

test "each minute is judged from where the balloon is then" {
  text = "time,latitude,longitude,altitude_m\n"
    + "2027-06-20T00:00:00Z,-90,0,37000\n2027-06-20T00:02:00Z,80,0,37000"
  flight = Flight(track.parse(text), usual)
  expect flight.minutes.map(minute => minute.elevation(direction(0.0, -90.0)).round())
    == [90.0, 5.0]
  expect time.format(flight.time_at(2)) == "2027-06-20T00:02:00.000Z"
  expect time.format(flight.time_at(100 * 1440 + 1)) == "2027-09-28T00:01:00.000Z"
}

// It climbs 300 m a minute.
test "the balloon is at float from the very minute that it reaches the limit" {
  climb = track.parse(
    "time,latitude,longitude,altitude_m\n"
      + "2027-06-20T00:00:00Z,-90,0,0\n2027-06-20T01:40:00Z,-90,0,30000"
  )
  reached = each(0..100)
  flight = Flight(climb, Limits { ..usual, min_altitude_m: 300.0 * F64(reached) })
  for at, minute in flight.minutes {
    expect minute.causes(direction(270.0, -40.0)) == Causes { below_float: at < reached }
  }
}
