fn file(lines: [Str]) -> Text { "time,latitude,longitude,altitude_m\n" + lines.join("\n") }

fn refusal(lines: [Str]) -> Text {
  _ = parse(file(lines)) catch e { return e.message }
  "accepted"
}

fn is_at(position: Position, latitude: F64, longitude: F64) -> Bool {
  angle_between(position.place, direction(longitude, latitude)) < 1e-6
}

test "the balloon moves and climbs steadily between rows" {
  positions = parse(file([
    "2027-12-20T00:00:00Z,0,0,0",
    "2027-12-20T00:04:00Z,0,80,1000",
    "2027-12-20T00:06:00Z,10,80,1000",
  ]))
  expect positions.map(position => position.altitude_m) == [0.0, 250.0, 500.0, 750.0, 1e3, 1e3]
  expect is_at(positions[1], 0.0, 20.0) and is_at(positions[4], 0.0, 80.0)
  expect is_at(positions[5], 5.0, 80.0)
}

test "it takes the short way across longitude 180, and over a pole" {
  across = parse(file(["2027-12-20T00:00:00Z,0,179,0", "2027-12-20T00:02:00Z,0,-179,0"]))
  expect is_at(across[1], 0.0, 180.0)
  over = parse(file(["2027-12-20T00:00:00Z,-89,0,0", "2027-12-20T00:02:00Z,-89,180,0"]))
  expect is_at(over[1], -90.0, 0.0)
}

test "only whole minutes count, and an offset from UTC is applied" {
  positions = parse(file(["2027-12-20T13:00:30+13:00,5,5,0", "2027-12-20T00:03:59Z,5,5,0"]))
  expect positions.map(position => time.format(position.time))
    == ["2027-12-20T00:01:00.000Z", "2027-12-20T00:02:00.000Z"]
  expect positions.all(position => is_at(position, 5.0, 5.0))
}

test "no minute is left out or repeated, however the rows are spaced" (steps: List<u8>) {
  var fixes = List<Position>(), seconds = 0
  for step in steps {
    seconds += Int(step) + 1
    fixes.push(Position {
      time: Moment.from_seconds(seconds),
      place: direction(F64(step), -78.0),
      altitude_m: 0.0,
    })
  }

  first = fixes.first() else return
  var expected = List<Int>()
  for minute in first.time.seconds().ceil_div(60)..seconds / 60 { expected.push(minute * 60) }
  positions = each_minute(fixes)
  expect positions.map(position => position.time.seconds()) == expected
  expect positions.all(position => position.place.length().is_near(1.0, 1e-9))
}

test "a wrong track is refused, with the place and the reason" {
  start = "2027-12-20T00:00:00Z,0,0,0"
  expect refusal([]) == "it doesn't cover a whole minute"
  expect refusal([start]) == "it doesn't cover a whole minute"
  expect refusal([start, "2027-12-20T00:00:59Z,0,0,0"]) == "it doesn't cover a whole minute"
  expect refusal([start, start]).starts_with("line 3: time must be later than the row before")
  expect refusal([start, "2207-12-20T01:00:00Z,0,0,0"]).starts_with("line 3: time must be less")
  expect refusal([start, "2027-12-21T00:00:00Z,0,180,0"]).contains("less than halfway round")
  expect refusal(["2027-12-20 00:00,0,0,0"]).starts_with("line 2: time must be a date and time")
  expect refusal(["2027-12-20T00:00:00Z,91,0,0"])
    == `line 2: latitude must be a number from -90 to 90, not "91"`
  expect refusal(["2027-12-20T00:00:00Z,0,-181,0"]).starts_with("line 2: longitude must be")
  expect refusal(["2027-12-20T00:00:00Z,0,0,120000"]).starts_with("line 2: altitude_m must be")
}
