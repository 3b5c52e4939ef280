import ./fixtures
import ./screen { Screen, after, escape, left, right, shows }

// Returns the names in the table, from the top.
fn names(lines: [Text]) -> List<Text> {
  all_names = ["Twice", "Long", "Dazzled", "Polar", "Twin", "Lagging", "Distant"]
  lines.map(line => "{line.cut(' ').0}").filter(word => all_names.any(name => name == word))
}

test "it starts with the visible targets, the longest window first" {
  lines = after("")
  expect lines[0] == "Targets from the balloon Mar 20 00:00 to Mar 21 00:00 UTC"
  expect lines[5] == "Long nebula – 8h 26m Mar 20 01:55"
  expect lines.has("5 of 7 targets, longest first · 2 more never visible")
}

test "each key narrows the list" {
  var screen = Screen()
  expect names(screen.press("t")).sorted() == ["Distant", "Twice", "Twin"]
  expect names(screen.press("wic")) == ["Twice"]
  expect screen.press("q").has("No target matches.")
  expect names(screen.press("\x7f")) == ["Twice"]
}

test "the kind is chosen with the arrows" {
  expect names(after("\t{right}")) == ["Twice"]
  expect names(after("\t{left}")).sorted() == ["Distant", "Lagging", "Twin"]
}

test "the filters work together, and Escape clears them all" {
  var screen = Screen()
  expect names(screen.press("n\t{left}\t1\t2h")).sorted() == ["Distant", "Lagging"]
  expect screen.press(escape).has("5 of 7 targets, longest first · 2 more never visible")
}

test "two windows don't add up to the time that's typed" {
  expect names(after("twice\t\t\t2h39")) == ["Twice"]
  lines = after("twice\t\t\t2h40")
  expect names(lines).is_empty() and shows(lines, "1 more without that much time")
}

test "a time of 0 lists a target that's never visible" {
  expect shows(after("dazzled"), "No match is visible for long enough.")
  expect after("dazzled\t\t\t0").has("Dazzled galaxy 4.00 never")
}

test "a filter that can't be read lists nothing, and says what to type" {
  expect names(after(each("\t\tx", "\t\t\tx"))).is_empty()
  expect shows(after("\t\tx"), "Type a magnitude") and shows(after("\t\t\tx"), "Type a time")
}

test "Ctrl-O changes the order" {
  expect names(after("\x0f")) == ["Distant", "Lagging", "Twin", "Twice", "Long"]
  expect names(after("\x0f\x0f")) == ["Distant", "Lagging", "Long", "Twice", "Twin"]
  expect after("\x0f\x0f\x0f") == after("")
}

test "a kind of two words fits in its filter and its column" {
  var screen =
    Screen(fixtures.survey_of(fixtures.catalog_text.replace("galaxy", "globular cluster")))
  lines = screen.press("\t{right}")
  expect shows(lines, "‹ globular cluster ›") and shows(lines, "Twice globular cluster 9.50")
}
