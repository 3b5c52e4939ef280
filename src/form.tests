import ./words

test parse_minutes {
  "0"       => 0
  "90"      => 90
  "45m"     => 45
  "2h30"    => 150
  "2H 30M"  => 150
  "1.5h"    => 90
  "3d"      => 4320
  "1d12h30" => 2190
  "61s"     => 2
  "-1"      => none
  "-1s"     => none
  "soon"    => none
  "2:30"    => none
}

// After 2h30, this looks like a day and a half. Read as minutes, it would list shorter windows.
test "1d12 isn't taken for a day and 12 minutes" {
  expect Form { unbroken: "1d12" }.filter() fails :unbroken
}

test "a last number may leave out its unit only if minutes come next" (first: u8, last: u8) {
  (unit, minutes, is_hours) = each(
    ("h", 60, true),
    ("H", 60, true),
    (" hours", 60, true),
    ("d", 1440, false),
    (" days", 1440, false),
    ("w", 10_080, false),
    ("y", 525_600, false),
  )
  typed = "{first}{unit}{each("", " ")}{last}"
  total = Int(first) * minutes + Int(last)
  expect parse_minutes("{typed}m") == total
  expect if is_hours { parse_minutes(typed) == total } else { parse_minutes(typed) is none }
}

test "a time can be typed as it's shown" (minutes: u16) {
  expect parse_minutes(words.duration(minutes)) == Int(minutes)
}

test "an empty form asks for any target that's ever visible" {
  expect Form { faintest: " " }.filter() == Filter { unbroken_minutes: 1 }
}

test "each field goes to its filter" {
  expect Form { name: "NGC 2", kind: "galaxy", faintest: " -1.5", unbroken: "2h " }.filter()
    == Filter { words: ["ngc", "2"], kind: "galaxy", faintest: -1.5, unbroken_minutes: 120 }
}

test "a field that can't be read isn't ignored" {
  expect Form { faintest: "dim" }.filter() fails :faintest
  expect Form { unbroken: "999999999999999999999" }.filter() fails :unbroken
}

test "whatever is typed is a filter or a mistake" (form: Form) {
  filter = form.filter() catch _ { return }
  expect filter.kind == form.kind
}

test "the kinds form a ring with any" {
  var form = Form {}, seen = List<Text?>()
  for step in [1, 1, 1, -1] {
    form.step_kind(["cloud", "star"], step)
    seen.push(form.kind)
  }

  expect seen == ["cloud", "star", none, "star"]
}
