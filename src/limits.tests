const valid = `{"min_elevation_deg": 20, "max_elevation_deg": 55.5, "min_sun_angle_deg": 45}`

fn refusal(text: Str) -> Text {
  _ = parse(text) catch e { return e.message }
  "accepted"
}

test "the three limits are read" {
  expect parse(valid)
    == Limits { min_elevation_deg: 20.0, max_elevation_deg: 55.5, min_sun_angle_deg: 45.0 }
}

test "a limit that's missing, unknown or out of range is refused" {
  expect refusal(valid.replace(`, "min_sun_angle_deg": 45`, "")).contains("min_sun_angle_deg")
  expect refusal(valid.replace("}", `, "min_moon_angle_deg": 5}`))
    == "line 1: the name at column 79 isn't allowed here"
  expect refusal(valid.replace("45", each("-1", "181", `"NaN"`))).contains("min_sun_angle_deg")
  expect refusal(valid.replace("55.5", "90")).contains("must be above 0 and under 90")
  expect refusal(valid.replace("20", "60")).contains("must be under max_elevation_deg")
}
