const header = "name,kind,ra,dec,magnitude,calibrator\n"

fn refusal(text: Str) -> Text {
  _ = parse(text) catch e { return e.message }
  "accepted"
}

test "columns are found by name, and others are ignored" {
  text = "Dec, RA ,notes,Name,Kind,Calibrator,Magnitude\n-16.5,101.25,dog, Sirius ,Star,Yes,-1.46\n"
  expect parse(text) == [
    Target {
      name: "Sirius",
      kind: "star",
      right_ascension: 101.25,
      declination: -16.5,
      magnitude: -1.46,
      is_calibrator: true,
    },
  ]
}

test "a target needn't have a magnitude" {
  expect parse(header + "Coalsack,cloud,192.5,-62.5,,\n")
    == [Target { name: "Coalsack", kind: "cloud", right_ascension: 192.5, declination: -62.5 }]
}

test "a right ascension is in degrees, or in hours if it has minutes" {
  expect parse_right_ascension("12.5") == 12.5
  expect parse_right_ascension("12:30") == 187.5
  expect parse_right_ascension("12 30 00.0") == 187.5
  expect parse_right_ascension("00:07:30") == 1.875
  expect parse_right_ascension(each("24:00:01", "-1", "-01:00:00", "nan", "")) is none
}

test "a declination is in degrees, and may have minutes and seconds" {
  expect parse_declination("-90") == -90.0
  expect parse_declination("+10:15") == 10.25
  expect parse_declination("-00:30:00") == -0.5
  expect parse_declination("-10 07 30") == -10.125
  expect parse_declination(
    each("90:00:01", "10:60:00", "10:-5:00", "10:5.5:30", "10::30", "--10:30", "10:1:1:1")
  ) is none
}

test "a wrong file is refused, with the place and the reason" {
  expect refusal(header) == "it has no targets"
  expect refusal("name,kind,ra\n") == "the header has no column named dec"
  expect refusal(header + "a,star,1,1,1,\n,star,1,1,1,\n")
    == `line 3: name must be filled in, not ""`
  expect refusal(header + "a,star,1,1,bright,\n")
    == `line 2: magnitude must be a number or empty, not "bright"`
  expect refusal(header + "a,star,1,1,1,maybe\n")
    == `line 2: calibrator must be yes, no or empty, not "maybe"`
  expect refusal(header + "a,star,361,1,1,\n").starts_with("line 2: ra must be")
  expect refusal(header + "a,star,1,91,1,\n").starts_with("line 2: dec must be")
  expect refusal(header + "a,star,1,1\n").starts_with("line 2: ")
}
