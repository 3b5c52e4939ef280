import ./fixtures
import ./model { World }

// The first window of Twice.
const rising = Span { start: 89, end: 248 }

// Returns each star's name, and the minutes that it shares.
fn offered(
  target: Str,
  span: Span,
  radius: Radius,
  catalog: Str = fixtures.catalog_text,
) -> List<(Text, Int, Int)> {
  sky = fixtures.survey_of(catalog)
  at = sky.entries.find_where(entry => entry.target.name == target) else panic("it's listed")
  for_span(sky, at, span, radius).map(star => {
    (sky.entries[star.at].target.name, star.shared.start, star.shared.end)
  })
}

// Lagging is 5° east of the target, so it rises 20 minutes later.
test "a star that shares only part of the window is offered for that part" {
  expect offered("Twice", rising, 15) == [("Twin", 89, 248), ("Lagging", 109, 248)]
}

test "a star beyond the radius isn't offered" {
  expect offered("Twice", rising, 4) == [("Twin", 89, 248)]
}

// Distant is 40° east, so it rises in the minute when the target goes behind the balloon.
test "a star that's visible only outside the window isn't offered" {
  expect offered("Twice", rising, 180).map(star => star.0) == ["Twin", "Lagging"]
}

test "a target isn't offered as its own calibrator, and nor is an unmarked neighbor" {
  expect offered("Twin", rising, 15) == [("Lagging", 109, 248)]
}

test "a star that lasts for the whole window comes before a nearer one that doesn't" {
  catalog = fixtures.catalog_text + "\nSteady,star,260,-12,2,yes"
  expect offered("Twice", Span { start: 89, end: 200 }, 20, catalog).map(star => star.0)
    == ["Twin", "Steady", "Lagging"]
}

// Long's window runs from minute 115 to 621, and Twin goes behind the balloon in the middle of it.
test "a star's two spells in one window aren't added together" {
  expect offered("Long", Span { start: 115, end: 600 }, 45).has(("Twin", 115, 248))
}

test "building on an earlier search gives the same stars, in the same order" (
  world: World,
  target: model.BodyNumber,
) {
  (sky, span) = (world.survey(), Span { start: 2, end: 5 })
  (before, after) = (each(5, 15, 30, 180), each(5, 15, 30, 180))
  stars = for_span(sky, target, span, before)
  expect for_span(sky, target, span, after, Known { radius: before, stars })
    == for_span(sky, target, span, after)
}

// Those with the same number are ways to write one name.
table Spelling | text: Str               | name: Int {
  plain        | "Étoile 1"              | 0
  capitals     | "ÉTOILE 1"              | 0
  joined       | "étoile1"               | 0
  pasted       | "E\u{301}toile\u{a0} 1" | 0
  longer       | "Étoile 12"             | 1
  no_accent    | "Etoile 1"              | 2
}

// How far north of the others' starting point a row is, in thousandths of a degree.
table Offset | thousandths: Int {
  zero       | 0
  half       | 50
  edge       | 100
  beyond     | 101
  far        | 1000
}

data Listed { spelling: Spelling, offset: Offset, is_calibrator: Bool }
type TenthsSouth = Int where 0 <= it <= 400

test "every marked row is offered but the target's own, however the radius got there" (
  rows: [Listed; 6],
  south: TenthsSouth,
) {
  lines = rows.map(row => {
    dec = F64(row.offset.thousandths - 100 * south) / 1000.0
    "{row.spelling.text},star,270,{dec.to_fixed(3)},1,{row.is_calibrator}"
  })

  sky = fixtures.survey_of("name,kind,ra,dec,magnitude,calibrator\n" + lines.join("\n"))
  (day, radius) = (Span { start: 0, end: 1440 }, each(10, 20))
  for target, own in rows {
    stars = for_span(sky, target, day, 15)
    expect for_span(sky, target, day, radius, Known { radius: 15, stars }) == stars
    for at, row in rows {
      is_itself = row.spelling.name == own.spelling.name
        and (row.offset.thousandths - own.offset.thousandths).abs() <= 100
      expect stars.any(star => star.at == at) == (row.is_calibrator and not is_itself)
    }
  }
}
