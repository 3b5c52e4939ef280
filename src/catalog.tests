import ./fixtures
import ./sheet { Layout }
import ./windows

const header = "name,kind,ra,dec,magnitude,calibrator\n"

fn refusal(text: Str) -> Text {
  _ = parse(text) catch e { return e.message }
  "accepted"
}

test "columns are found by name, and others are ignored" {
  text = "Dec, RA ,notes,Name,Kind,Calibrator,Magnitude\n-16.5,101.25,dog, Sirius ,Star,Yes,-1.46\n"
  expect parse(text) == [
    Target {
      name: "Sirius",
      kind: "star",
      right_ascension: 101.25,
      declination: -16.5,
      magnitude: -1.46,
      is_calibrator: true,
    },
  ]
}

test "a target needn't have a magnitude" {
  expect parse(header + "Coalsack,cloud,192.5,-62.5,,\n")
    == [Target { name: "Coalsack", kind: "cloud", right_ascension: 192.5, declination: -62.5 }]
}

test "a plain right ascension is in its column's unit" {
  expect parse_right_ascension("12.5", each(:ra, :ra_deg)) == 12.5
  expect parse_right_ascension("12.5", :ra_hours) == 187.5
  expect parse_right_ascension("0", :ra_hours) == 0.0
  expect parse_right_ascension("24", :ra_hours) == 360.0
  expect parse_right_ascension("24.01", :ra_hours) is none
}

test "a right ascension with minutes is in hours, in any column" {
  column = each(RaColumn.all)
  expect parse_right_ascension("12:30", column) == 187.5
  expect parse_right_ascension("12 30 00.0", column) == 187.5
  expect parse_right_ascension("00:07:30", column) == 1.875
  expect parse_right_ascension(each("24:00:01", "-1", "-01:00:00", "nan", ""), column) is none
}

test "under ra, it takes a number above 24 to show that the numbers are degrees" {
  text = header + "NGC 253,galaxy,11.888,-25.288,7.1,\n"
  expect refusal(text + each("", "B,star,24,-60,5,")).contains("could be hours or degrees")
  expect parse(text + "B,star,24.01,-60,5,").map(target => target.right_ascension)
    == [11.888, 24.01]
}

test "a number above 24 is refused under ra_hours" {
  expect refusal(header.replace(",ra,", ",ra_hours,") + "a,star,1,1,1,\nb,star,24.5,1,1,\n")
    == `line 3: ra_hours must be hours from 0 to 24, such as 6.7525 or 06:45:09, not "24.5"`
}

test "ra is used before ra_deg, and that before ra_hours, and the others are ignored" {
  (names_given, cells) = each(
    ("ra_hours,ra", "junk,06:45:09"),
    ("ra,ra_deg", "06:45:09,1"),
    ("ra_hours,ra_deg", "1,101.2875"),
    ("ra_deg,ra_hours", "101.2875,junk"),
    ("ra_hours,ra_deg,ra_deg,ra", "1,2,3,101.2875"),
  )
  text = "name,kind,{names_given},dec,magnitude,calibrator\nSirius,star,{cells},-16:42:58,-1.46,yes"
  expect parse(text)[0].right_ascension.is_near(101.2875, 1e-9)
}

test "a column that's ignored doesn't give the unit of ra" {
  text = header.replace("\n", each(",ra_deg\n", ",ra_hours\n")) + "a,star,16.49,1,1,,247.35"
  expect refusal(text).contains("could be hours or degrees")
}

test "a declination is in degrees, and may have minutes and seconds" {
  expect parse_declination("-90") == -90.0
  expect parse_declination("+10:15") == 10.25
  expect parse_declination("-00:30:00") == -0.5
  expect parse_declination("-10 07 30") == -10.125
  expect parse_declination(
    each("90:00:01", "10:60:00", "10:-5:00", "10:5.5:30", "10::30", "--10:30", "10:1:1:1")
  ) is none
}

test "a wrong file is refused, with the place and the reason" {
  expect refusal(header) == "it has no targets"
  expect refusal("name,kind,ra\n") == "the header has no column named dec"
  expect refusal(header + "a,star,1,1,1,\n,star,1,1,1,\n")
    == `line 3: name must be filled in, not ""`
  expect refusal(header + "a,star,1,1,bright,\n")
    == `line 2: magnitude must be a number or empty, not "bright"`
  expect refusal(header + "a,star,1,1,1,maybe\n")
    == `line 2: calibrator must be yes, no or empty, not "maybe"`
  expect refusal(header + "a,star,361,1,1,\n").starts_with("line 2: ra must be")
  expect refusal(header + "a,star,1,91,1,\n").starts_with("line 2: dec must be")
  expect refusal(header + "a,star,1,1\n").starts_with("line 2: ")
}

test "a message spells a column as the file does" {
  text = "Name,Kind, RA ,Dec,Magnitude,Calibrator,Notes\n"
  expect refusal(text + "a,star,1,1,,,").starts_with("the numbers in RA could be")
  expect refusal(text.replace("RA", "RA_Hours") + "a,star,25,1,,,")
    .starts_with("line 2: RA_Hours must be")
  expect refusal(text + "\"a\nb\",star,100,1,,,").starts_with("line 2: Name runs over")
  expect refusal(text + "a,star,100,1,,,\"\n".repeat(2)).starts_with("line 2: Notes runs over")
}

// To CSV, each pair of rows is one row, which would give M 31 the position of M 33.
test "two stray quotes don't swallow a row" {
  ditto_marks = "M 31,\",10.7,41.3,3.4,\nM 33,\",23.5,30.7,5.7,\n"
  expect refusal(header + ditto_marks)
    == "line 2: kind runs over several lines, so check its quotes"
  around_names = "\"M 31,galaxy,10.7,41.3,3.4,\nM 33\",galaxy,23.5,30.7,5.7,\n"
  expect refusal(header + around_names)
    == "line 2: name runs over several lines, so check its quotes"
}

test "a name is on one line, even if it's rightly quoted" {
  expect refusal(header + "\"M 31\nAndromeda\",galaxy,10.7,41.3,3.4,\n")
    == "line 2: name runs over several lines, so check its quotes"
}

test "ditto marks in a column that's ignored don't swallow a row" {
  text = header.replace("\n", ",notes\n")
    + "M 31,galaxy,10.7,41.3,3.4,,spiral\n"
    + "M 33,galaxy,23.5,30.7,5.7,,\"\n"
    + "M 81,galaxy,148.9,69.1,6.9,,\"\n"
  expect refusal(text) == "line 3: notes runs over several lines, so check its quotes"
}

// Some of these could be taken for a comment, a header, a number or the end of a cell.
const names: [Str; 7] = ["Sirius", "NGC 253", "# 1", "name", "47", "Étoile, \"la\"", "M 31"]

const kinds: [(Str, Str); 3] = [
  ("star", "star"),
  ("Dark Cloud", "dark cloud"),
  ("ÉTOILE", "étoile"),
]

const flags: [(Str, Bool); 8] = [
  ("yes", true),
  ("YES", true),
  ("True", true),
  ("1", true),
  ("no", false),
  ("false", false),
  ("0", false),
  ("", false),
]

// What a catalog's author means by a plain right ascension, and the column that says so.
table Unit | column: Str | seconds: F64 {
  degrees  | "ra_deg"    | 240.0
  hours    | "ra_hours"  | 3600.0
}

type Notation = plain | colons | spaces | decimal_minutes
type Sixtieths = Int where 0 <= it < 60
type Hours = Int where 0 <= it < 24
type Degrees = Int where 0 <= it < 90
type Quarters = Int where -400 <= it <= 400

// One row of a catalog. `name`, `kind` and `flag` choose from the lists above.
data Sample {
  name: u8,
  kind: u8,
  flag: u8,
  notation: Notation,
  ra: (Hours, Sixtieths, Sixtieths),
  dec: (Degrees, Sixtieths, Sixtieths),
  is_south: Bool,
  quarter_magnitudes: Quarters?,
}

type Samples = List<Sample> where 1 <= it.size <= 12

fn seconds_of(angle: (Int, Int, Int)) -> F64 { F64(3600 * angle.0 + 60 * angle.1 + angle.2) }

fn Sample.target(self) -> Target {
  Target {
    name: names[@name % 7],
    kind: kinds[@kind % 3].1,
    right_ascension: seconds_of((@ra.0, @ra.1, @ra.2)) / 240.0,
    declination: seconds_of((@dec.0, @dec.1, @dec.2)) / if @is_south { -3600.0 } else { 3600.0 },
    magnitude: if @quarter_magnitudes is some(quarters) and -120 <= quarters <= 160 {
      F64(quarters) / 4.0
    } else {
      none
    },
    is_calibrator: flags[@flag % 8].1,
  }
}

fn Notation.write(self, whole: Int, minutes: Int, seconds: Int, plain: F64) -> Text {
  match self {
    :plain => plain.abs().to_fixed(12)
    :colons => "{whole.zero_pad(2)}:{minutes.zero_pad(2)}:{seconds.zero_pad(2)}"
    :spaces => "{whole} {minutes} {seconds}.0"
    :decimal_minutes => "{whole}:{(F64(minutes) + F64(seconds) / 60.0).to_fixed(12)}"
  }
}

fn Sample.ra_in(self, unit: Unit) -> F64 { seconds_of((@ra.0, @ra.1, @ra.2)) / unit.seconds }

fn Sample.cells(self, unit: Unit = :degrees) -> List<Text> {
  target = @target()
  sign = if @is_south { "-" } else if @notation is :colons { "+" } else { "" }
  [
    target.name,
    kinds[@kind % 3].0,
    @notation.write(@ra.0, @ra.1, @ra.2, @ra_in(unit)),
    sign + @notation.write(@dec.0, @dec.1, @dec.2, target.declination),
    @quarter_magnitudes.map(quarters => "{F64(quarters) / 4.0}") else "",
    flags[@flag % 8].0,
  ]
}

const column_names: List<Text> = ["name", "kind", "ra", "dec", "magnitude", "calibrator"]

fn columns_with(ra: Str) -> List<Text> {
  column_names.map(name => if name == "ra" { "{ra}" } else { name })
}

fn expect_as_written(targets: [Target], samples: [Sample]) {
  expect targets.size == samples.size
  for at, target in targets {
    written = samples[at].target()
    expect target.right_ascension.is_near(written.right_ascension, 1e-9)
    expect target.declination.is_near(written.declination, 1e-9)
    expect target == Target {
      ..written,
      right_ascension: target.right_ascension,
      declination: target.declination,
    }
  }
}

test "every row is read as it was written, in any layout" (samples: Samples, layout: Layout) {
  unit = each(Unit.all)
  text = layout.write(columns_with(unit.column), samples.map(sample => sample.cells(unit)))
  expect_as_written(parse(text), samples)
}

test "if the header gives no unit, every target is where it was meant, or the file is refused" (
  samples: Samples,
  layout: Layout,
) {
  unit = each(Unit.all)
  text = layout.write(column_names, samples.map(sample => sample.cells(unit)))
  plain = samples.filter(sample => sample.notation is :plain)
  if plain.is_empty() or plain.any(sample => sample.ra_in(unit) > 24.0) {
    expect_as_written(parse(text), samples)
  } else {
    expect refusal(text).contains("could be hours or degrees")
  }
}

test "a target has the same windows in hours as in degrees" (sample: Sample) {
  timelines = [(Notation.colons, Unit.degrees), (:plain, :degrees), (:plain, :hours)].map(
    ((notation, unit)) => {
      cells = Sample { ..sample, name: 0, notation }.cells(unit)
      sky = fixtures.survey_of(columns_with(unit.column).join(",") + "\n" + cells.join(","))
      windows.timeline(sky.flight.minutes, sky.entries[0].direction)
    }
  )
  expect timelines[0] == timelines[1] and timelines[1] == timelines[2]
}

// For each column, what it must never accept.
const wrong_cells: List<List<Text>> = [
  [""],
  [""],
  [
    "", "-0.01", "360.01", "24:00:01", "12:60", "12:30:60", "12.5:30", "-00:30", "12h30m", "1,5",
    "nan",
  ],
  [
    "", "-90.01", "90.01", "-90:00:01", "10:60", "10:30:", "+-10:30", "10 -30", "10:3e1", "10S",
    "inf",
  ],
  ["-", "3.5v", "<6", "3,5", "3 5", "nan", "inf", "1e999"],
  ["y", "2", "yes?", "nope"],
]

test "one wrong cell in any row refuses the file, and is named" (
  samples: Samples,
  layout: Layout,
  choice: u8,
) {
  row = Int(choice) % samples.size
  (ra, unit) = each(("ra", Unit.degrees), ("ra_deg", Unit.degrees), ("ra_hours", Unit.hours))
  for column, name in columns_with(ra) {
    for wrong in wrong_cells[column] {
      var cells = samples.map(sample => sample.cells(unit))
      cells[row][column] = wrong
      message = refusal(layout.write(columns_with(ra), cells))
      expect message.starts_with("line {layout.line_of(row)}: {layout.spelling_of(name)} must be ")
      expect message.ends_with(", not \"{wrong}\"")
    }
  }
}

test "a row with a cell too few or too many refuses the file" (
  samples: Samples,
  layout: Layout,
  choice: u8,
) {
  row = Int(choice) % samples.size
  var cells = samples.map(sample => sample.cells())
  if each(true, false) { cells[row].push("") } else { cells[row].truncate(5) }
  expect refusal(layout.write(column_names, cells)).starts_with("line {layout.line_of(row)}: ")
}

test "a header that lacks a column, repeats one or isn't CSV is refused" {
  missing = column_names[each(0..6)]
  expect refusal(header.replace(missing, "other")) == "the header has no column named {missing}"
  expect refusal(header.replace("\n", each(",ra", ", RA")))
    == "line 1: two columns have the same name"
  expect refusal("\"" + header) == "line 1: a quote isn't closed"
}

// B is a magnitude, and b is the galactic latitude.
test "two columns that are ignored may have the same name" {
  text =
    header.replace("\n", each(",B,b\n", ",ref,ref\n")) + "M 31,galaxy,00:43,41.3,3.4,,4.4,-21.6\n"
  expect refusal(text) == "accepted"
}

test "a kind is the same however its spaces and accents were written" {
  space = each(" ", "  ", "\t", "\u{a0}", "\u{2009}")
  kind = "{each("", space)}{each("É", "é", "e\u{301}")}toile{space}double{each("", space)}"
  expect parse(header + "a,{kind},100,1,,\n")[0].kind == "étoile double"
}

test "a name or a kind of only a no-break space is blank" {
  expect refusal(header + "\u{a0},star,1,1,,\n") == `line 2: name must be filled in, not ""`
  expect refusal(header + "a,\u{a0},1,1,,\n") == `line 2: kind must be filled in, not ""`
}
