import ./fixtures

fn whole_flight(sky: Survey) -> PeriodSearch {
  PeriodSearch(sky, windows.Span { start: 0, end: 1440 })
}

fn names(filter: Filter, order: Order = :name) -> List<Text> {
  sky = fixtures.survey_of()
  matches(sky, whole_flight(sky), filter, order).map(at => sky.entries[at].target.name)
}

test "a target that's never visible is listed only if no time is asked for" {
  expect names(Filter {}) == ["Distant", "Lagging", "Long", "Twice", "Twin"]
  expect names(Filter { unbroken_minutes: 0 }).size == 7
}

test "two windows aren't added together" {
  // Twice has two windows of 159 minutes.
  expect names(Filter { kind: "galaxy", unbroken_minutes: 159 }) == ["Twice"]
  expect names(Filter { kind: "galaxy", unbroken_minutes: each(160, 318) }).is_empty()
}

test "a brightness limit includes its own magnitude, and leaves out one that's unknown" {
  expect names(Filter { faintest: 1.0 }) == ["Distant", "Lagging"]
  expect not names(Filter { faintest: 99.0 }).has("Long")
}

test "every typed word has to be in the name, in any case and any order" {
  expect names(Filter { words: name_words("TW") }) == ["Twice", "Twin"]
  expect names(Filter { words: name_words(" ce  tw ") }) == ["Twice"]
  expect names(Filter { words: name_words("tw x") }).is_empty()
}

test "spaces in a name are optional" {
  sky = fixtures.survey_of(fixtures.catalog_text.replace("Twice", "NGC 253 Étoile"))
  words = name_words(each("ngc253", "NGC 253", "éTOILE"))
  expect matches(sky, whole_flight(sky), Filter { words }, :name) == [0]
}

// A name that's copied from a web page or a paper often has a no-break space or a thin one.
test "no kind of space counts, in a name or in what's typed" {
  name = "NGC{each(" ", "\u{a0}", "\u{2009}", "\t")}253"
  sky = fixtures.survey_of(fixtures.catalog_text.replace("Twice", name))
  words = name_words(each("ngc253", "NGC 253", "NGC\u{a0}253", "253\u{2009}ngc"))
  expect matches(sky, whole_flight(sky), Filter { words }, :name) == [0]
}

test "the list can be ordered by time or by brightness" {
  expect names(Filter { words: ["n"] }, :longest)[0] == "Long"
  expect names(Filter {}, :brightest) == ["Distant", "Lagging", "Twin", "Twice", "Long"]
}

// Twice has 148 and then 112 minutes in this period, and Long has 506 in the whole flight.
test "only the time that's inside the period counts" {
  sky = fixtures.survey_of()
  searched = PeriodSearch(sky, windows.Span { start: 100, end: 600 })
  expect matches(sky, searched, Filter { kind: "galaxy", unbroken_minutes: 148 }, :name) == [0]
  expect matches(sky, searched, Filter { kind: "galaxy", unbroken_minutes: 149 }, :name).is_empty()
  expect matches(sky, searched, Filter { unbroken_minutes: 500 }, :name).is_empty()
}
