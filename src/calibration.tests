import ./fixtures
import ./model { World }

// The first window of Twice.
const rising = Span { start: 89, end: 248 }

// Returns each star's name, and the minutes that it shares.
fn offered(
  target: Str,
  window: Span,
  radius: Radius,
  catalog: Str = fixtures.catalog_text,
) -> List<(Text, Int, Int)> {
  sky = fixtures.survey_of(catalog)
  at = sky.entries.find_where(entry => entry.target.name == target) else panic("it's listed")
  for_window(sky, at, window, radius).map(star => {
    (sky.entries[star.at].target.name, star.shared.start, star.shared.end)
  })
}

// Lagging is 5° east of the target, so it rises 20 minutes later.
test "a star that shares only part of the window is offered for that part" {
  expect offered("Twice", rising, 15) == [("Twin", 89, 248), ("Lagging", 109, 248)]
}

test "a star beyond the radius isn't offered" {
  expect offered("Twice", rising, 4) == [("Twin", 89, 248)]
}

// Distant is 40° east, so it rises in the minute when the target goes behind the balloon.
test "a star that's visible only outside the window isn't offered" {
  expect offered("Twice", rising, 180).map(star => star.0) == ["Twin", "Lagging"]
}

test "a target isn't offered as its own calibrator, and nor is an unmarked neighbor" {
  expect offered("Twin", rising, 15) == [("Lagging", 109, 248)]
}

test "a star that lasts for the whole window comes before a nearer one that doesn't" {
  catalog = fixtures.catalog_text + "\nSteady,star,260,-12,2,yes"
  expect offered("Twice", Span { start: 89, end: 200 }, 20, catalog).map(star => star.0)
    == ["Twin", "Steady", "Lagging"]
}

// Long's window runs from minute 115 to 621, and Twin goes behind the balloon in the middle of it.
test "a star's two spells in one window aren't added together" {
  expect offered("Long", Span { start: 115, end: 600 }, 45).has(("Twin", 115, 248))
}

test "building on an earlier search gives the same stars, in the same order" (
  world: World,
  target: model.BodyNumber,
) {
  (sky, window) = (world.survey(), Span { start: 2, end: 5 })
  (before, after) = (each(5, 15, 30, 180), each(5, 15, 30, 180))
  stars = for_window(sky, target, window, before)
  expect for_window(sky, target, window, after, Known { radius: before, stars })
    == for_window(sky, target, window, after)
}
