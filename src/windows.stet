// Divides a flight into the windows in which a target can be seen, and the gaps between them.
import ./causes { Causes }
import ./minute { Minute }
import ./sphere { Direction }

// The minutes of the flight from `start` up to `end`, which is left out.
pub data Span { start: Size, end: Size } where start <= end

pub fn Span.length(self) -> Size { @end - @start }

// The target can be seen in every minute from `start` up to `end`.
pub spec fn is_unbroken(minutes: [Minute], target: Direction, start: Int, end: Int) -> Bool {
  0 <= start <= end <= minutes.size and every at in start..end { minutes[at].is_usable(target) }
}

// Between `from` and `to`, the target is never seen for more than `length` minutes in a row.
pub spec fn has_no_longer_window(
  minutes: [Minute],
  target: Direction,
  from: Int,
  to: Int,
  length: Int,
) -> Bool {
  every start in from..=to {
    every end in start..=to {
      if is_unbroken(minutes, target, start, end) { end - start <= length }
    }
  }
}

// `span` is inside `within`, the target can be seen throughout it, and it has no longer spell
// there. If it's empty, it lies at the start.
pub spec fn is_longest_in(minutes: [Minute], target: Direction, within: Span, span: Span) -> Bool {
  within.start <= span.start
    and span.end <= within.end
    and is_unbroken(minutes, target, span.start, span.end)
    and has_no_longer_window(minutes, target, within.start, within.end, span.length())
    and (span.length() > 0 or span.start == within.start)
}

// After `from`, no window that starts before `span` is as long as it.
spec fn is_earliest(minutes: [Minute], target: Direction, from: Int, span: Span) -> Bool {
  every start in from..span.start {
    not is_unbroken(minutes, target, start, start + span.length())
  }
}

// Returns the target's longest window inside `within`, or the earliest if several tie. It's empty
// if the target can't be seen there at all.
pub fn longest(minutes: [Minute], target: Direction, within: Span) -> Span {
  require within.end <= minutes.size

  claim within.start <= result.start and result.end <= within.end
  claim is_unbroken(minutes, target, result.start, result.end)
  claim has_no_longer_window(minutes, target, within.start, within.end, result.length())
  claim is_earliest(minutes, target, within.start, result)

  var best = Span { start: within.start, end: within.start }, opened: Size = within.start
  for at in within.start..within.end {
    // The current window runs from `opened` to here, and can't reach further back.
    invariant within.start <= opened <= at and at - opened <= best.length()
    invariant is_unbroken(minutes, target, opened, at)
    invariant opened == within.start or not minutes[opened - 1].is_usable(target)

    // `best` is a real window.
    invariant is_unbroken(minutes, target, best.start, best.end)

    // None of those so far is longer.
    invariant has_no_longer_window(minutes, target, within.start, at, best.length())

    if not minutes[at].is_usable(target) {
      opened = at + 1
    } else if at + 1 - opened > best.length() {
      best = Span { start: opened, end: at + 1 }
    }
  }

  best
}

// A run of minutes that all have the same causes. With none, it's a window. A gap whose causes
// change is several stretches in a row.
pub data Stretch { span: Span, causes: Causes }

pub fn Stretch.is_window(self) -> Bool { @causes.is_empty() }

// The stretches follow one another from minute 0 to `end`, and none could be any longer.
pub spec fn covers(stretches: [Stretch], end: Int) -> Bool {
  (if stretches.is_empty() {
    end == 0
  } else {
    stretches[0].span.start == 0 and stretches[stretches.size - 1].span.end == end
  })
    and (every stretch in stretches { stretch.span.start < stretch.span.end <= end })
    and every i in 1..stretches.size {
      stretches[i - 1].span.end == stretches[i].span.start
        and stretches[i - 1].causes != stretches[i].causes
    }
}

pub spec fn has_right_causes(stretch: Stretch, minutes: [Minute], target: Direction) -> Bool {
  stretch.span.end <= minutes.size and every at in stretch.span.start..stretch.span.end {
    minutes[at].causes(target) == stretch.causes
      and minutes[at].is_usable(target) == stretch.is_window()
  }
}

pub fn timeline(minutes: [Minute], target: Direction) -> List<Stretch> {
  claim covers(result, minutes.size)

  // A stretch names the causes of each of its minutes, so a window has no blocked minute, and a gap
  // no usable one.
  claim every stretch in result { has_right_causes(stretch, minutes, target) }

  var stretches = List<Stretch>()
  for at, minute in minutes {
    causes = minute.causes(target)
    if edit stretches.last() is some(current) and current.causes == causes {
      current.span.end = at + 1
    } else {
      stretches.push(Stretch { span: Span { start: at, end: at + 1 }, causes })
    }
  }

  stretches
}

// The timeline's row in which some unbroken time starts is a window that holds all of it. If the
// flight has no longer window, they're the same.
pub proof fn window_is_in_one_stretch(
  minutes: [Minute],
  target: Direction,
  stretches: [Stretch],
  row: Int,
  span: Span,
) {
  require covers(stretches, minutes.size)
  require every stretch in stretches { has_right_causes(stretch, minutes, target) }
  require is_unbroken(minutes, target, span.start, span.end)
  require 0 <= row < stretches.size
  require stretches[row].span.start <= span.start < stretches[row].span.end

  claim if span.length() > 0 {
    stretches[row].is_window() and span.end <= stretches[row].span.end
  }

  claim if span.length() > 0
      and has_no_longer_window(minutes, target, 0, minutes.size, span.length()) {
    stretches[row].span == span
  }

  if span.length() == 0 { return }
  stretch = stretches[row]
  prove minutes[span.start].is_usable(target) and stretch.is_window()

  // The row is a window, so it can't be longer than the longest.
  prove is_unbroken(minutes, target, stretch.span.start, stretch.span.end)

  // It can't end too soon, since the row after a window is a gap.
  if stretch.span.end < span.end {
    prove row + 1 < stretches.size
    next = stretches[row + 1]
    prove next.span.start == stretch.span.end and not next.is_window()
    prove not minutes[next.span.start].is_usable(target)
  }
}
