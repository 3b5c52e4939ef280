import ./fixtures
import ./model { Spell, World }

// Twice can be seen from minute 89 up to 248, and again from 488 up to 647.
fn twice_in(start: Size, end: Size) -> (Int, Int) {
  survey = fixtures.survey_of()
  window = PeriodSearch(survey, Span { start, end }).longest[0]
  (window.start, window.end)
}

test "a window is cut at the period's ends before it's measured" {
  expect twice_in(0, 1440) == (89, 248)
  expect twice_in(100, 200) == (100, 200)
  expect twice_in(90, 1440) == (488, 647)
}

test "the earliest of two equal parts is chosen" {
  expect twice_in(238, 498) == (238, 248)
  expect twice_in(238, 499) == (488, 499)
}

test "the minute at a period's start is in it, and the one at its end isn't" {
  expect twice_in(247, 488) == (247, 248)
  expect twice_in(248, 488) == (248, 248)
  expect twice_in(248, 489) == (488, 489)
}

test "the windows of every period agree with a plain model" (world: World) {
  survey = world.survey()
  for start in 0..10 {
    for end in start + 1..=10 {
      found = PeriodSearch(survey, Span { start, end }).longest
      expect found.map(window => Spell { start: window.start, length: window.length() })
        == world.bodies.map(body => world.longest(body, Spell { start, length: end - start }))
    }
  }
}
