// A small flight for the tests to share, whose windows can be checked by hand.
import ./catalog
import ./flight { Flight }
import ./limits
import ./survey { Survey }
import ./track

// The balloon hovers over latitude 0, longitude 0 for a day, at the March equinox. So a star on the
// equator climbs 1° in 3.989 minutes, and takes 159.6 minutes to get from 20° to 60°. It does that
// once on the way up and once on the way down. Right ascension 177.8° is overhead at the start.
pub const track_text = """
  time,latitude,longitude,altitude_m
  2000-03-20T00:00:00Z,0,0,37000
  2000-03-21T00:00:00Z,0,0,37000
  """

pub const limits_text =
  `{"min_elevation_deg": 20, "max_elevation_deg": 60, "min_sun_angle_deg": 45}`

pub const catalog_text = """
  name,kind,ra,dec,magnitude,calibrator
  Twice,galaxy,270,0,9.5,
  Long,Nebula,270,-40,,
  Dazzled,galaxy,10,0,4,
  Polar,star,0,89,2,yes
  Twin,star,270,0.001,3,yes
  Lagging,star,275,0,1,yes
  Distant,star,310,0,0,yes
  """

pub fn survey_of(catalog_file: Str = catalog_text, track_file: Str = track_text) -> Survey {
  Survey(catalog.parse(catalog_file), Flight(track.parse(track_file), limits.parse(limits_text)))
}
