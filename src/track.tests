import ./sheet { Layout }

fn file(lines: [Str]) -> Text { "time,latitude,longitude,altitude_m\n" + lines.join("\n") }

fn refusal(lines: [Str]) -> Text {
  _ = parse(file(lines)) catch e { return e.message }
  "accepted"
}

fn is_at(position: Position, latitude: F64, longitude: F64) -> Bool {
  angle_between(position.place, direction(longitude, latitude)) < 1e-6
}

test "the balloon moves and climbs steadily between rows" {
  positions = parse(file([
    "2027-12-20T00:00:00Z,0,0,0",
    "2027-12-20T00:04:00Z,0,80,1000",
    "2027-12-20T00:06:00Z,10,80,1000",
  ])).positions
  expect positions.map(position => position.altitude_m) == [0.0, 250.0, 500.0, 750.0, 1e3, 1e3]
  expect is_at(positions[1], 0.0, 20.0) and is_at(positions[4], 0.0, 80.0)
  expect is_at(positions[5], 5.0, 80.0)
}

test "it takes the short way across longitude 180, and over a pole" {
  across = parse(file(["2027-12-20T00:00:00Z,0,179,0", "2027-12-20T00:02:00Z,0,-179,0"]))
  expect is_at(across.positions[1], 0.0, 180.0)
  over = parse(file(["2027-12-20T00:00:00Z,-89,0,0", "2027-12-20T00:02:00Z,-89,180,0"]))
  expect is_at(over.positions[1], -90.0, 0.0)
}

test "only whole minutes count, and an offset from UTC is applied" {
  positions =
    parse(file(["2027-12-20T13:00:30+13:00,5,5,0", "2027-12-20T00:03:59Z,5,5,0"])).positions
  expect positions.map(position => time.format(position.time))
    == ["2027-12-20T00:01:00.000Z", "2027-12-20T00:02:00.000Z"]
  expect positions.all(position => is_at(position, 5.0, 5.0))
}

test "no minute is left out or repeated, however the rows are spaced" (steps: List<u8>) {
  var fixes = List<Position>(), seconds = 0
  for step in steps {
    seconds += Int(step) + 1
    fixes.push(Position {
      time: Moment.from_seconds(seconds),
      place: direction(F64(step), -78.0),
      altitude_m: 0.0,
    })
  }

  first = fixes.first() else return
  var expected = List<Int>()
  for minute in first.time.seconds().ceil_div(60)..seconds / 60 { expected.push(minute * 60) }
  positions = each_minute(fixes)
  expect positions.map(position => position.time.seconds()) == expected
  expect positions.all(position => position.place.length().is_near(1.0, 1e-9))
}

test "a wrong track is refused, with the place and the reason" {
  start = "2027-12-20T00:00:00Z,0,0,0"
  expect refusal([]) == "it doesn't cover a whole minute"
  expect refusal([start]) == "it doesn't cover a whole minute"
  expect refusal([start, "2027-12-20T00:00:59Z,0,0,0"]) == "it doesn't cover a whole minute"
  expect refusal([start, start]).starts_with("line 3: time must be later than the row before")
  expect refusal([start, "2207-12-20T01:00:00Z,0,0,0"]).starts_with("line 3: time must be less")
  expect refusal([start, "2027-12-21T00:00:00Z,0,180,0"]).contains("less than halfway round")
  expect refusal(["2027-12-20 00:00,0,0,0"]).starts_with("line 2: time must be a date and time")
  expect refusal(["2027-12-20T00:00:00Z,91,0,0"])
    == `line 2: latitude must be a number from -90 to 90, not "91"`
  expect refusal(["2027-12-20T00:00:00Z,0,-181,0"]).starts_with("line 2: longitude must be")
  expect refusal(["2027-12-20T00:00:00Z,0,0,120000"]).starts_with("line 2: altitude_m must be")
}

// Without its last row, the flight would end a day early.
test "ditto marks in a column that's ignored don't swallow a row" {
  text = "time,latitude,longitude,altitude_m,phase\n"
    + "2027-12-20T00:00:00Z,-78,167,37000,float\n"
    + "2027-12-21T00:00:00Z,-78,137,37000,\"\n"
    + "2027-12-22T00:00:00Z,-78,107,37000,\"\n"
  expect parse(text) fails Invalid {
    message: "line 3: phase runs over several lines, so check its quotes",
  }
}

type Latitude = Int where -90 <= it <= 90
type Longitude = Int where -180 <= it <= 360
type Altitude = Int where -500 <= it <= 100_000
type Zone = Int where -12 <= it <= 14

// One row of a track. Its time is written for a zone that's this many hours from UTC.
data Sample { step: u8, zone: Zone, latitude: Latitude, longitude: Longitude, altitude_m: Altitude }

type Samples = List<Sample> where 2 <= it.size <= 10

const column_names: List<Text> = ["time", "latitude", "longitude", "altitude_m"]

// The first two rows are far enough apart to cover a minute. The track may cross a new year.
fn seconds_at(samples: [Sample], row: Int) -> Int {
  1_830_297_300 + samples[..row + 1].sum(sample => Int(sample.step) + 1) + 120 * min(row, 1)
}

fn cells_of(samples: [Sample]) -> List<List<Text>> {
  List.filled_by(samples.size, row => {
    sample = samples[row]
    local = time.format(Moment.from_seconds(seconds_at(samples, row)) + 1h * sample.zone)
    offset = "{if sample.zone < 0 { "-" } else { "+" }}{sample.zone.abs().zero_pad(2)}:00"
    cells: List<Text> = [
      if sample.zone == 0 { local } else { local.replace("Z", offset) },
      "{sample.latitude}",
      "{sample.longitude}",
      "{sample.altitude_m}",
    ]
    cells
  })
}

// This uses the haversine formula, and none of the program's geometry.
fn degrees_from(sample: Sample, latitude: F64, longitude: F64) -> F64 {
  (from, to) = (F64(sample.latitude).to_radians(), latitude.to_radians())
  apart = (F64(sample.longitude) - longitude).to_radians()
  square = ((from - to) / 2.0).sin().powi(2) + from.cos() * to.cos() * (apart / 2.0).sin().powi(2)
  2.0 * min(square.abs().sqrt(), 1.0).asin().to_degrees()
}

fn arc_to(samples: [Sample], row: Int) -> F64 {
  degrees_from(samples[row - 1], F64(samples[row].latitude), F64(samples[row].longitude))
}

// Returns the first row that's at the other side of the Earth from the one before it.
fn first_opposite(samples: [Sample]) -> Int? {
  for row in 1..samples.size {
    if arc_to(samples, row) > 179.999 { return row }
  }

  none
}

fn refusal_of(layout: Layout, cells: [List<Text>]) -> Text {
  _ = parse(layout.write(column_names, cells)) catch e { return e.message }
  "accepted"
}

test "every minute is where its two rows put it, in any layout" (samples: Samples, layout: Layout) {
  if first_opposite(samples) is some(row) {
    expect refusal_of(layout, cells_of(samples))
      .starts_with("line {layout.line_of(row)}: {layout.spelling_of("longitude")}")
    return
  }

  positions = parse(layout.write(column_names, cells_of(samples))).positions
  first_minute = seconds_at(samples, 0).ceil_div(60)
  expect positions.size == seconds_at(samples, samples.size - 1) / 60 - first_minute
  for at, position in positions {
    now = 60 * (first_minute + at)
    var next = 1
    while seconds_at(samples, next) <= now { next += 1 }
    (from, to) = (samples[next - 1], samples[next])
    left_at = seconds_at(samples, next - 1)
    share = F64(now - left_at) / F64(seconds_at(samples, next) - left_at)
    expect position.time == Moment.from_seconds(now)
    expect position.altitude_m.is_near(
      F64(from.altitude_m) * (1.0 - share) + F64(to.altitude_m) * share,
      1e-6,
    )

    // Only one point is at both of these distances.
    place = position.place
    latitude = place.z.atan2(place.x.hypot(place.y)).to_degrees()
    longitude = place.y.atan2(place.x).to_degrees()
    expect place.length().is_near(1.0, 1e-9)
    expect degrees_from(from, latitude, longitude).is_near(share * arc_to(samples, next), 1e-6)
    expect degrees_from(to, latitude, longitude)
      .is_near((1.0 - share) * arc_to(samples, next), 1e-6)
  }
}

// For each column, what it must never accept.
const wrong_cells: List<List<Text>> = [
  [
    "", "2028-01-01", "2028-01-01T00:00:00", "2028-02-30T00:00:00Z", "01/01/2028 00:00",
    "1830297600",
  ],
  ["", "-90.01", "90.01", "78S", "78:30", "nan"],
  ["", "-180.01", "360.01", "166E", "166,5", "inf"],
  ["", "-500.5", "100000.5", "37 km", "37,000", "nan"],
]

test "one wrong cell in any row refuses the track, and is named" (
  samples: Samples,
  layout: Layout,
  choice: u8,
) {
  // Only the first mistake is named, so this one mustn't come after another.
  row = min(Int(choice) % samples.size, first_opposite(samples) else samples.size)
  right = cells_of(samples)
  for column, name in column_names {
    var wrong_here = copy wrong_cells[column]
    if name == "time" and row > 0 {
      before = Moment.from_seconds(seconds_at(samples, row - 1))
      wrong_here.extend([before, before - 1s, before + 24h * 365].map(at => time.format(at)))
    }

    for wrong in wrong_here {
      var cells = copy right
      cells[row][column] = wrong
      message = refusal_of(layout, cells)
      expect message.starts_with("line {layout.line_of(row)}: {layout.spelling_of(name)} must be ")
      expect message.ends_with(", not \"{wrong}\"")
    }
  }
}

test "the ends of each range are accepted" {
  start = "2027-12-20T00:00:00Z,0,0,0"
  end = each("90,0,0", "-90,0,0", "45,-180,0", "0,360,0", "0,0,-500", "0,0,100000")
  expect refusal([start, "2027-12-20T00:01:00Z,{end}"]) == "accepted"
  expect parse_fixes(file([start, "2028-12-18T23:59:59Z,0,0,0"])).size == 2
}
