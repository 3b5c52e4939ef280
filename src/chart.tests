import extra/tui
import ./fixtures
import ./made_up { Sky, minute_of }

const whole_day = Span { start: 0, end: 1440 }

// Twice is the first target. Its first window is selected.
fn drawn(columns: Int, rows: Int, shown: Span = whole_day) -> List<Text> {
  sky = fixtures.survey_of()
  var frame = Frame.new((columns, rows))
  draw(edit frame, sky.flight, sky.entries[0].direction, shown, Span { start: 89, end: 248 })
  frame.text().lines().map(line => "{line.trim_end()}")
}

test "the strip has a column for each hour, and marks the selected window" {
  lines = drawn(margin + 24, 10)
  expect lines[7] == "     L▒██▒BBB▒█▒LLLLLLLLLLLLL"
  expect lines[8] == "      ▔▔▔▔"
  expect lines[9] == "     └Mar 20 00:00"
}

test "the curve is highest when the target is overhead, and lowest 12 hours later" {
  lines = drawn(margin + 24, 21)
  expect lines[0].starts_with(" 90°") and lines[17].starts_with("-90°")
  expect lines[3].starts_with(" 60°") and lines[7].starts_with(" 20°")

  // It's overhead at 06:08.
  (top, bottom) = (lines[0].char_list(), lines[17].char_list())
  expect top.size == margin + 7 and top[margin + 4] == ' '
  expect bottom.size == margin + 19 and bottom[margin + 16] == ' '
}

test "a column with one blocked minute doesn't look like a window" {
  expect drawn(margin + 1, 4, Span { start: 89, end: 248 })[1] == "     █"
  expect drawn(margin + 1, 4, Span { start: 88, end: 248 })[1] == "     ▒"
}

// Returns a chart of these minutes, with one row for the curve.
fn chart_of(skies: [Sky], columns: Int) -> Frame {
  flight = Flight { ..fixtures.survey_of().flight, minutes: skies.map(minute_of) }
  all = Span { start: 0, end: skies.size }
  var frame = Frame.new((margin + columns, 4))
  draw(edit frame, flight, made_up.target, all, all)
  frame
}

fn strip_of(skies: [Sky], columns: Int) -> Text {
  chart_of(skies, columns).text().lines()[1].trim()
}

test "a column has the color of its worst minute, in the curve and in the strip" {
  (sky, color) = each(
    (Sky.clear, tui.Color.green),
    (Sky.low, tui.Color.blue),
    (Sky.high, tui.Color.magenta),
    (Sky.sunny, tui.Color.yellow),
    (Sky.daylight, tui.Color.cyan),
    (Sky.below_float, tui.Color.red),
    (Sky.unshaded, tui.Color.numbered(208)),
    (Sky.moonlit, tui.Color.numbered(245)),
  )
  var skies = List.filled(4, Sky.clear)
  skies[each(0..4)] = sky
  for row in chart_of(skies, 1).runs()[..2] { expect row.last()?.style.color == color }
}

test "a column shows the Sun first and then the balloon, wherever they come in it" {
  expect strip_of([:low, :sunny, :sunny, :low, :high, :sunny, :low, :low_and_sunny], 4) == "SSSS"
  expect strip_of([:low, :high, :high, :low, :low, :low], 3) == "BBL"
  expect strip_of([:clear, :sunny, :sunny, :clear, :clear, :clear], 3) == "▒▒█"
}

test "a column with two causes shows the first of S, D, F, U, M, B and L" {
  skies: List<Sky> = [:sunny, :daylight, :below_float, :unshaded, :moonlit, :high, :low]
  (one, other) = (each(0..7), each(0..7))
  expect strip_of([skies[one], skies[other]], 1) == "{"SDFUMBL".char_list()[min(one, other)]}"
}

test "a few minutes are stretched across the chart" {
  expect drawn(margin + 6, 4, Span { start: 88, end: 91 })[1] == "     LL████"
}

test "every minute is in some column" (minutes: u16, columns: u8) {
  if minutes == 0 or columns == 0 { return }
  var reached = 0
  for column in 0..Int(columns) {
    part = part_of(minutes, column, columns)
    expect part.start <= reached and part.length() > 0
    reached = part.end
  }

  expect reached == Int(minutes)
}
