// The files in samples/, for tests that use the sample flight.
import ./catalog
import ./flight { Flight }
import ./limits
import ./survey { Survey }
import ./track

pub const catalog_text: Str = embed "../samples/catalog.csv"
const track_text: Str = embed "../samples/track.csv"
const limits_text: Str = embed "../samples/limits.json"

// Returns a catalog of these rows, with `ra` as the name of the right ascension's column.
pub fn catalog_of(rows: [Str], ra: Str = "ra") -> Text {
  "name,kind,{ra},dec,magnitude,calibrator\n" + rows.join("\n")
}

pub fn survey_of(catalog_file: Str = catalog_text) -> Survey {
  Survey(catalog.parse(catalog_file), Flight(track.parse(track_text), limits.parse(limits_text)))
}
