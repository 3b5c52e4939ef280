const valid = `{"min_elevation_deg": 20, "max_elevation_deg": 55.5, "min_sun_angle_deg": 45}`

fn refusal(text: Str) -> Text {
  _ = parse(text) catch e { return e.message }
  "accepted"
}

test "the three limits are read" {
  expect parse(valid)
    == Limits { min_elevation_deg: 20.0, max_elevation_deg: 55.5, min_sun_angle_deg: 45.0 }
}

test "a limit that's missing, unknown or out of range is refused" {
  expect refusal(valid.replace(`, "min_sun_angle_deg": 45`, "")).contains("min_sun_angle_deg")
  expect refusal(valid.replace("}", `, "min_mars_angle_deg": 5}`))
    == `"min_mars_angle_deg": line 1: the name at column 79 isn't allowed here`
  expect refusal(valid.replace("45", each("-1", "181", `"NaN"`))).contains("min_sun_angle_deg")
  expect refusal(valid.replace("55.5", "90")).contains("must be above 0 and under 90")
  expect refusal(valid.replace("20", "60")).contains("must be under max_elevation_deg")
}

test "limits are read as written if they're in range, and are otherwise refused" {
  lowest = each(-90.5, -90.0, 0.0, 20.0, 89.5, 90.0)
  highest = each(-1.0, 0.0, 0.5, 20.0, 89.9, 90.0)
  sun = each(-0.5, 0.0, 45.0, 180.0, 180.5)
  text = "\{\"min_sun_angle_deg\": {sun}, \"max_elevation_deg\": {highest}, \"min_elevation_deg\": {lowest}}"
  if -90.0 <= lowest < highest and 0.0 < highest < 90.0 and 0.0 <= sun <= 180.0 {
    limits = parse(text)
    expect (limits.min_elevation_deg, limits.max_elevation_deg, limits.min_sun_angle_deg)
      == (lowest, highest, sun)
  } else {
    expect refusal(text).contains("must be")
  }
}

test "no limit is guessed" {
  expect refusal(valid.replace(`"min_elevation_deg": 20, `, "")).contains("min_elevation_deg")
  expect refusal(valid.replace(`"max_elevation_deg": 55.5, `, "")).contains("max_elevation_deg")
  expect refusal(valid.replace("45", "null")) == `"min_sun_angle_deg": is null`
  expect refusal(valid.replace("45", `"45"`)) == `"min_sun_angle_deg": must be a number`
  expect refusal(valid.replace("}", `, "min_sun_angle_deg": 5}`))
    == `"min_sun_angle_deg": appears twice`
  expect refusal(valid + valid).starts_with("must be JSON")
}

test "an unknown name is given as the file spells it" {
  name = each("max_sun_elevation", "Min_Sun_Angle_Deg", "min sun.angle", "élévation", "line")
  expect refusal(valid.replace("}", ", \"{name}\": 5}")).starts_with("\"{name}\": ")
}

test "a limit is named even if its value isn't JSON" {
  value = each("NaN", "-Infinity", "None", "45°", "+45", "'45'", "")
  expect refusal(valid.replace("45", value)).starts_with(`"min_sun_angle_deg": must be JSON`)
  expect refusal(valid.replace("20", value)).starts_with(`"min_elevation_deg": must be JSON`)
}

test "no limit is blamed for a mistake that's outside its value" {
  expect refusal(each("", valid.replace("}", ",}"), valid.replace(`"max`, "max")))
    .starts_with("must be JSON")
}

fn with_added(members: Str) -> Text { valid.replace("}", ", {members}}") }

// Each optional limit that can be set by itself, with its range.
table Optional | name_in_file: Str       | low: F64 | high: F64 {
  daylight     | "max_sun_elevation_deg" | -90.0    | 90.0
  float        | "min_altitude_m"        | -500.0   | 100_000.0
  moon         | "min_moon_angle_deg"    | 0.0      | 180.0
}

fn Optional.value_in(self, limits: Limits) -> F64? {
  match self {
    :daylight => limits.max_sun_elevation_deg
    :float => limits.min_altitude_m
    :moon => limits.min_moon_angle_deg
  }
}

test "an optional limit is read at each end of its range, and sets no other" {
  limit = each(Optional.all)
  value = each(limit.low, limit.high)
  limits = parse(with_added("\"{limit.name_in_file}\": {value}"))
  for other in Optional.all {
    expect other.value_in(limits) == if other == limit { value } else { none }
  }
}

test "an optional limit that's out of range or isn't a number is refused by name" {
  limit = each(Optional.all)
  value =
    each("{limit.low - 0.001}", "{limit.high + 0.001}", "null", `"5"`, `"NaN"`, "true", "1e999")
  expect refusal(with_added("\"{limit.name_in_file}\": {value}"))
    .starts_with("\"{limit.name_in_file}\": ")
}

test "the azimuths are read as written if they make a range, and are otherwise refused" {
  (from, to) = (each(-0.5, 0.0, 200.0, 359.5, 360.0), each(0.0, 0.5, 200.0, 360.0, 360.5))
  text = with_added("\"min_sun_azimuth_deg\": {from}, \"max_sun_azimuth_deg\": {to}")
  if from < 0.0 {
    expect refusal(text) == `"min_sun_azimuth_deg": must be from 0 to 360`
  } else if to > 360.0 {
    expect refusal(text) == `"max_sun_azimuth_deg": must be from 0 to 360`
  } else if from >= to {
    expect refusal(text) == "min_sun_azimuth_deg must be under max_sun_azimuth_deg"
  } else {
    expect parse(text)
      == Limits { ..parse(valid), min_sun_azimuth_deg: from, max_sun_azimuth_deg: to }
  }
}

test "one azimuth is refused without the other" {
  (given, missing) = each(
    ("min_sun_azimuth_deg", "max_sun_azimuth_deg"),
    ("max_sun_azimuth_deg", "min_sun_azimuth_deg"),
  )
  expect refusal(with_added("\"{given}\": 90")) == "{given} needs {missing} too"
  expect refusal(with_added("\"{given}\": 90, \"{missing}\": null")) == "\"{missing}\": is null"
}
