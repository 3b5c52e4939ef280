// The sky catalog, and how it's read from a file.
import unicode
import ./rows { Invalid, Row }

pub data Target {
  name: Text,
  // This is whatever word the catalog uses, in lower case.
  kind: Text,
  // Both coordinates are in degrees, for the equinox J2000.
  right_ascension: F64,
  declination: F64,
  // A dark cloud or a radio source may not have one.
  magnitude: F64? = none,
  is_calibrator: Bool = false,
}

// What the right ascension's column may be called, with the unit of a plain number in it. The first
// of these that a header has is used.
table RaColumn | unit_degrees: F64 | expected: Str {
  ra           | 1.0               | "degrees from 0 to 360, or hours such as 06:45:09"
  ra_deg       | 1.0               | "degrees from 0 to 360, or hours such as 06:45:09"
  ra_hours     | 15.0              | "hours from 0 to 24, such as 6.7525 or 06:45:09"
}

pub fn parse(text: Str) -> List<Target> {
  // No row is skipped or repeated.
  claim if succeeds { result.size == rows.row_count(text) }

  claim if succeeds {
    every target in result { is_complete(target) }
  }

  (ra_column, ra_name) = find_ra_column(text)
  columns = ["name", "kind", ra_column.name, "dec", "magnitude", "calibrator"]
  var largest_plain: F64? = none
  targets = rows.parse_each<Target>(text, columns, (row, _) => {
    if row.cell(ra_column.name).to_float() is some(plain) {
      largest_plain = max(plain, largest_plain else plain)
    }

    parse_target(row, ra_column)
  })

  if targets.is_empty() { fail Invalid { message: "it has no targets" } }

  // Where the header gives no unit, only a number that's too large for hours settles it.
  if ra_column is :ra and largest_plain is some(largest) and largest <= 24.0 {
    fail Invalid {
      message: "the numbers in {ra_name} could be hours or degrees, "
        + "so rename that column ra_hours or ra_deg",
    }
  }

  targets
}

// Returns the column, and what the file calls it. A header with none is refused for lack of `ra`.
fn find_ra_column(text: Str) -> (RaColumn, Text) {
  for column in RaColumn.all {
    if rows.spelling_of(text, column.name) is some(name) { return (column, name) }
  }

  (:ra, "ra")
}

spec fn is_complete(target: Target) -> Bool {
  not target.name.is_empty()
    and 0.0 <= target.right_ascension <= 360.0
    and -90.0 <= target.declination <= 90.0
    and if target.magnitude is some(magnitude) { -30.0 <= magnitude <= 40.0 }
}

fn parse_target(row: Row, ra_column: RaColumn) -> Target {
  claim if succeeds { is_complete(result) }

  Target {
    name: required_text(row, "name"),
    kind: plain_kind(required_text(row, "kind")),
    right_ascension: parse_right_ascension(row.cell(ra_column.name), ra_column)
      else fail row.invalid(ra_column.name, ra_column.expected),
    declination: parse_declination(row.cell("dec"))
      else fail row.invalid("dec", "degrees from -90 to 90, such as -16.7 or -16:42:58"),
    magnitude: parse_magnitude(row),
    is_calibrator: parse_flag(row.cell("calibrator").lower_ascii())
      else fail row.invalid("calibrator", "yes, no or empty"),
  }
}

fn required_text(row: Row, column: Str) -> Text {
  text = row.cell(column)
  if text.is_empty() { fail row.invalid(column, "filled in") }
  if text.has('\n') { fail row.runs_on(row.name_of(column)) }
  text
}

// Kinds that look alike have to be equal, or the filter would find only some of their targets.
fn plain_kind(text: Str) -> Text { unicode.nfc(unicode.lower(unicode.words(text).join(" "))) }

fn parse_magnitude(row: Row) -> F64? {
  // A number is never refused. It's kept if it could be a magnitude, and otherwise there's none.
  claim if row.cell("magnitude").to_float() is some(written) {
    succeeds and if -30.0 <= written <= 40.0 { result == written } else { result is none }
  }

  text = row.cell("magnitude")
  if text.is_empty() { return none }
  number = text.to_float() else fail row.invalid("magnitude", "a number or empty")

  // Catalogs write a number such as -99 where they have no magnitude.
  if -30.0 <= number <= 40.0 { number } else { none }
}

table parse_flag(text: Str) -> Bool? {
  "yes" or "true" or "1"       => true
  "no" or "false" or "0" or "" => false
  else                         => none
}

// A plain number is in its column's unit. By custom, one with minutes is always in hours.
fn parse_right_ascension(text: Str, column: RaColumn) -> F64? {
  degrees = if text.to_float() is some(plain) {
    column.unit_degrees * plain
  } else {
    15.0 * try parse_sexagesimal(text)
  }

  if 0.0 <= degrees <= 360.0 { degrees } else { none }
}

fn parse_declination(text: Str) -> F64? {
  degrees = text.to_float() else try parse_signed_sexagesimal(text)
  if -90.0 <= degrees <= 90.0 { degrees } else { none }
}

// The sign is read apart from the degrees, or -00:30 would lose it.
fn parse_signed_sexagesimal(text: Str) -> F64? {
  if text.strip_prefix("-") is some(rest) { return -(try parse_sexagesimal(rest)) }
  parse_sexagesimal(text.trim_prefix("+"))
}

// Reads 12:30:15.5 or 12:30.25, with either colons or spaces between the parts.
fn parse_sexagesimal(text: Str) -> F64? {
  parts = if text.has(':') { text.split(':').list() } else { text.words().list() }
  match parts {
    [whole, minutes] => (try parse_whole(whole)) + (try parse_sixtieths(minutes)) / 60.0
    [whole, minutes, seconds] if not minutes.has('.') => {
      (try parse_whole(whole))
        + (try parse_sixtieths(minutes)) / 60.0
        + (try parse_sixtieths(seconds)) / 3600.0
    }
    else => none
  }
}

fn parse_whole(text: Str) -> F64? { F64(try text.parse_digits(10)) }

fn parse_sixtieths(text: Str) -> F64? {
  if not text.bytes.all(byte => byte.is_digit() or byte == '.') { return none }
  number = try text.to_float()
  if number < 60.0 { number } else { none }
}
