// The files in samples/, for tests that use the sample flight.
import ./catalog
import ./flight { Flight }
import ./limits
import ./survey { Survey }
import ./track

pub const catalog_text: Str = embed "../samples/catalog.csv"
pub const track_text: Str = embed "../samples/track.csv"
pub const night_track_text: Str = embed "../samples/night-track.csv"
pub const night_limits_text: Str = embed "../samples/night-limits.json"
const limits_text: Str = embed "../samples/limits.json"

// Returns a catalog of these rows, with `ra` as the name of the right ascension's column.
pub fn catalog_of(rows: [Str], ra: Str = "ra") -> Text {
  "name,kind,{ra},dec,magnitude,calibrator\n" + rows.join("\n")
}

// Returns the sample limits, with these members added to them.
pub fn limits_with(added: Str) -> Text {
  if added.is_empty() { limits_text } else { limits_text.replace("}", ", {added}}") }
}

pub fn survey_of(
  catalog_file: Str = catalog_text,
  added: Str = "",
  track_file: Str = track_text,
) -> Survey {
  flight = Flight(track.parse(track_file), limits.parse(limits_with(added)))
  Survey(catalog.parse(catalog_file), flight)
}

// The night flight with the other flight's three limits, so that a test can add one at a time.
pub fn night_track_with(added: Str, catalog_file: Str = catalog_text) -> Survey {
  survey_of(catalog_file, added, night_track_text)
}

// The night flight with its own limits, in which every optional one is set.
pub fn night_survey(catalog_file: Str = catalog_text) -> Survey {
  flight = Flight(track.parse(night_track_text), limits.parse(night_limits_text))
  Survey(catalog.parse(catalog_file), flight)
}
