fn texts(lines: [List<Run>]) -> List<Text> { lines.map(line => line.map(run => run.text).join("")) }

test "a label is broken between its causes" {
  causes = Causes { behind_balloon: true, near_sun: true, daylight: true }
  expect texts(label_lines(causes, 36)) == ["behind balloon + near Sun + daylight"]
  expect texts(label_lines(causes, each(25, 35))) == ["behind balloon + near Sun", "+ daylight"]
  expect texts(label_lines(causes, 24)) == ["behind balloon", "+ near Sun + daylight"]
}

test "a label's lines lose nothing, and only a single cause can be too wide" (
  causes: Causes,
  columns: u8,
) {
  lines = label_lines(causes, columns)
  expect texts(lines).join(" ") == label(causes)
  for at, text in texts(lines) { expect text.size <= columns or lines[at].size == 1 }
}

test "the key is broken between its marks" {
  usual = Limits { min_elevation_deg: 20.0, max_elevation_deg: 55.0, min_sun_angle_deg: 45.0 }
  expect texts(key(usual, 45))
    == ["█ window  L too low  B behind balloon", "S near Sun  ▒ partly usable"]
}
