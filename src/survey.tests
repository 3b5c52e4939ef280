import ./fixtures

fn longest_minutes(name: Str) -> Int {
  survey = fixtures.survey_of()
  entry = survey.entries.first_where(entry => entry.target.name == name) else panic("it's listed")
  entry.longest.length()
}

// By hand, it's between the limits from minute 88.4 to 247.99, and again from 487.3 to 646.9.
test "a target that passes behind the balloon gets one window's time, and not the sum" {
  expect longest_minutes("Twice") == 159
}

// It's above 20° while its hour angle is within acos(sin 20° / cos 40°), which is 63.48°.
// That's from minute 114.4 to 620.9.
test "a target that stays under the balloon is seen from rising to setting" {
  expect longest_minutes("Long") == 506
}

test "a target by the Sun, or one that never rises, has no window" {
  expect longest_minutes(each("Dazzled", "Polar")) == 0
}
