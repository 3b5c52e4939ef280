import ./made_up { Sky, minute_of, target }

fn longest_of(skies: [Sky], start: Size, end: Size) -> (Int, Int) {
  span = longest(skies.map(minute_of), target, Span { start, end })
  (span.start, span.end)
}

test "one blocked minute parts two windows" {
  blocked = each(Sky.low, Sky.high, Sky.sunny)
  expect longest_of([:clear, :clear, blocked, :clear, :clear, :clear], 0, 6) == (3, 6)
}

test "the earliest of two equal windows is chosen" {
  expect longest_of([:low, :clear, :low, :clear], 0, 4) == (1, 2)
}

test "a window is cut to the span that's searched" {
  expect longest_of([:clear, :clear, :clear, :low, :clear, :clear, :clear], 2, 6) == (4, 6)
}

test "a target that's never visible has an empty window" {
  expect longest_of([:low, :sunny], 0, 2) == (0, 0)
  expect longest_of([], 0, 0) == (0, 0)
}

test "a gap is divided where its causes change" {
  skies: List<Sky> = [:low, :low, :low_and_sunny, :sunny, :clear, :clear, :high]
  expect timeline(skies.map(minute_of), target) == [
    Stretch { span: Span { start: 0, end: 2 }, causes: Causes { too_low: true } },
    Stretch { span: Span { start: 2, end: 3 }, causes: Causes { too_low: true, near_sun: true } },
    Stretch { span: Span { start: 3, end: 4 }, causes: Causes { near_sun: true } },
    Stretch { span: Span { start: 4, end: 6 }, causes: Causes {} },
    Stretch { span: Span { start: 6, end: 7 }, causes: Causes { behind_balloon: true } },
  ]
}

test "the longest window is one of the timeline's" (skies: List<Sky>) {
  minutes = skies.map(minute_of)
  best = longest(minutes, target, Span { start: 0, end: minutes.size })
  spans =
    timeline(minutes, target).filter(stretch => stretch.is_window()).map(window => window.span)
  expect spans.sum(span => span.length()) == skies.count(sky => sky is :clear)
  expect spans.all(span => span.length() <= best.length())
  expect spans.has(best) or spans.is_empty() and best.length() == 0
}
