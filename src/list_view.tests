import extra/term_ui as ui
import ./fixtures
import ./keys {
  backspace, ctrl_o, ctrl_t, down, escape, left, page_down, page_up, retyped, right, tab_to, typing,
}
import ./model { Body, Kind, Magnitude, Spell, World }
import ./samples
import ./screen { Screen, after, listed, shows }

// Returns the names in the list, from the top. Each of the fixture's is one word.
fn names(lines: [Text]) -> List<Text> { listed(lines).map(row => "{row.cut(' ').0}") }

test "it starts with the visible targets, the longest window first" {
  lines = after("")
  expect lines[0] == "Targets from the balloon Mar 20 00:00 to Mar 21 00:00 UTC"
  expect lines[7] == "Name Kind Mag Unbroken From (UTC)"
  expect listed(lines)[0] == "Long nebula – 8h 26m Mar 20 01:55"
  expect lines.has("5 of 7 targets, longest first · 2 more never visible")
}

test "each key narrows the list" {
  var screen = Screen()
  expect names(screen.press("t")).sorted() == ["Distant", "Twice", "Twin"]
  expect names(screen.press("wic")) == ["Twice"]
  expect screen.press("q").has("No target matches.")
  expect names(screen.press(backspace)) == ["Twice"]
}

test "the kind is chosen with the arrows" {
  expect names(after(typing(kind: right))) == ["Twice"]
  expect names(after(typing(kind: left))).sorted() == ["Distant", "Lagging", "Twin"]
}

test "Space goes to the next kind too" {
  var screen = Screen(samples.survey_of())
  lines = screen.press(typing(kind: " "))
  expect shows(lines, "‹ cloud ›")
  expect listed(lines)
    == ["Vela C cloud – 102h 59m Dec 24 00:04", "Coalsack cloud – 9h 31m Dec 29 22:27"]
  expect lines.has("2 of 70 targets, longest first · 2 more never visible")
  expect shows(screen.press(" "), "‹ cluster ›")
}

test "Page Down and Page Up move through the list" {
  var screen = Screen(samples.survey_of())
  rows = listed(screen.press(""))
  expect rows[0].starts_with("Menkent ") and rows[12].starts_with("Vela C ")
  expect screen.press("{page_down}\r")[0].starts_with("Vela C ")
  _ = screen.press(escape)
  expect screen.press("{page_up}\r")[0].starts_with("Menkent ")
}

test "the filters work together, and Escape clears them all" {
  var screen = Screen()
  expect names(screen.press(typing("n", kind: left, faintest: "1", unbroken: "2h"))).sorted()
    == ["Distant", "Lagging"]
  expect screen.press(escape).has("5 of 7 targets, longest first · 2 more never visible")
}

test "two windows don't add up to the time that's typed" {
  expect names(after(typing("twice", unbroken: "2h39"))) == ["Twice"]
  lines = after(typing("twice", unbroken: "2h40"))
  expect names(lines).is_empty() and shows(lines, "1 more without that much time")
}

test "a time of 0 lists a target that's never visible" {
  expect shows(after("dazzled"), "No match is visible for long enough.")
  expect listed(after(typing("dazzled", unbroken: "0"))) == ["Dazzled galaxy 4.00 never"]
}

test "a filter that can't be read lists nothing, and says what to type" {
  (keys, advice) =
    each((typing(faintest: "x"), "Type a magnitude"), (typing(unbroken: "x"), "Type a time"))
  lines = after(keys)
  expect names(lines).is_empty() and shows(lines, advice)
}

test "of several filters that can't be read, only the first in Tab's order is spoken of" {
  var screen = Screen(samples.survey_of())
  for (keys, advice) in [
    (typing(faintest: "x", unbroken: "y", start: "z"), "Type a magnitude"),
    (tab_to(:faintest, from: :start) + backspace, "Type a time"),
    (
      tab_to(:unbroken, from: :faintest) + backspace,
      "Type a Period start from Dec 20 03:00 to Jan 01 02:59",
    ),
  ] {
    lines = screen.press(keys)
    expect lines.filter(line => line.starts_with("Type a")) is [only] and only.starts_with(advice)
    expect listed(lines).is_empty() and shows(lines, "0 of 70 targets")
  }
}

test "the list answers for the period that's typed" {
  lines = after(typing(start: "mar 20 03:00", end: "mar 20 04:00"))
  expect listed(lines)[..2]
    == ["Twice galaxy 9.50 1h 00m Mar 20 03:00", "Long nebula – 1h 00m Mar 20 03:00"]
  expect lines.has("4 of 7 targets, longest first · 3 more not visible then")
}

test "a target opens at the whole of a window that the period cuts" {
  var screen = Screen()
  expect listed(screen.press(typing("twice", start: "mar 20 09:00")))
    == ["Twice galaxy 9.50 1h 47m Mar 20 09:00"]
  _ = screen.press("\r")
  expect ui.highlighted_text(screen.render()).contains("Mar 20 08:08   2h 39m window")
}

test "a mistake in another filter doesn't lose the period" {
  var screen = Screen()
  _ = screen.press(typing(start: "mar 20 03:00", end: "mar 20 04:00"))
  before = screen.press(tab_to(:faintest, from: :end))
  expect shows(screen.press("x"), "Type a magnitude") and screen.press(backspace) == before
}

test "Ctrl-O changes the order" {
  expect names(after(ctrl_o)) == ["Distant", "Lagging", "Twin", "Twice", "Long"]
  expect names(after(ctrl_o.repeat(2))) == ["Distant", "Lagging", "Long", "Twice", "Twin"]
  expect after(ctrl_o.repeat(3)) == after("")
}

test "a kind of two words fits in its filter and its column" {
  var screen =
    Screen(fixtures.survey_of(fixtures.catalog_text.replace("galaxy", "globular cluster")))
  lines = screen.press(typing(kind: right))
  expect shows(lines, "‹ globular cluster ›") and shows(lines, "Twice globular cluster 9.50")
}

test "a kind lists all of its targets, whatever spaces it was written with" {
  catalog =
    fixtures.catalog_text.replace("galaxy", "dark cloud").replace("Nebula", "dark\u{a0}cloud")
  var screen = Screen(fixtures.survey_of(catalog))
  expect names(screen.press(typing(kind: right))) == ["Long", "Twice"]
}

table Query | typed: Str | found: [model.Name] {
  nothing   | ""         | [:alpha, :alpha_two, :beta]
  word      | "ALP"      | [:alpha, :alpha_two]
  joined    | "a2"       | [:alpha_two, :beta]
  two_words | "2 ph"     | [:alpha_two]
}

type Minutes = Int where 0 <= it <= 4

// A minute of the hour in which the flight starts. It ends at 10, so 11 is outside it.
type Time = Int where 0 <= it <= 11

type Step =
  | name(Query)
  | next_kind
  | faintest(Magnitude?)
  | unbroken(Minutes?)
  | period_start(Time?)
  | period_end(Time?)
  | next_order
  | clear

type Steps = List<Step> where it.size <= 10

// What the steps so far have asked for.
type Wish {
  query: Query = :nothing,
  kind: Kind? = none,
  faintest: Magnitude? = none,
  unbroken: Minutes? = none,
  period_start: Time? = none,
  period_end: Time? = none,
  order_presses: Int = 0,
}

fn typed(time: Time?) -> Text { time.map(minute => "jan 1 00:{minute.zero_pad(2)}") else "" }

// Returns the keys for the step.
fn Wish.apply(edit self, step: Step, world: World) -> Text {
  match step {
    :name(query) => {
      @query = query
      retyped(:name, query.typed)
    }
    :next_kind => {
      later = Kind.all.filter(kind => Int(kind) > (@kind.map(now => Int(now)) else -1))
      @kind = later.first_where(kind => world.bodies.any(body => body.kind == kind))
      typing(kind: right) + tab_to(:name, from: :kind)
    }
    :faintest(limit) => {
      @faintest = limit
      retyped(:faintest, limit.map(number => "{number}") else "")
    }
    :unbroken(minutes) => {
      @unbroken = minutes
      retyped(:unbroken, minutes.map(number => "{number}") else "")
    }
    :period_start(time) => {
      @period_start = time
      retyped(:start, typed(time))
    }
    :period_end(time) => {
      @period_end = time
      retyped(:end, typed(time))
    }
    :next_order => {
      @order_presses += 1
      ctrl_o
    }
    :clear => {
      self = Wish { order_presses: @order_presses }
      escape
    }
  }
}

fn Wish.describes(self, body: Body) -> Bool {
  is_bright = if @faintest is some(limit) { (body.magnitude else 99) <= limit } else { true }
  @query.found.has(body.name) and (@kind is none or @kind == body.kind) and is_bright
}

fn Wish.period(self) -> Spell? {
  (start, end) = (@period_start else 0, @period_end else 10)
  if start < end <= 10 { Spell { start, length: end - start } } else { none }
}

fn Wish.listed(self, world: World) -> List<Body> {
  period = @period() else return []
  world.bodies
    .filter(body => @describes(body) and world.longest(body, period).length >= (@unbroken else 1))
    .sorted_by(body => match @order_presses % 3 {
      0 => -world.longest(body, period).length
      1 => body.magnitude else 99
      else => Int(body.name)
    })
}

fn Wish.row_of(self, body: Body, world: World) -> Text {
  spell = world.longest(body, @period() else panic("it's listed"))
  unseen = if @period_start is none and @period_end is none { "never" } else { "not then" }
  time = if spell.length == 0 { unseen } else { "{spell.length}m {spell.time()}" }
  "{body.name.text} {body.kind.name} {body.magnitude_text()} {time}"
}

test "the list agrees with a plain model after every change" (world: World, steps: Steps) {
  var screen = Screen(world.survey()), wish = Wish {}
  for step in [Step.clear] + steps {
    lines = screen.press(wish.apply(step, world))
    bodies = wish.listed(world)
    expect listed(lines) == bodies.map(body => wish.row_of(body, world))

    is_mistaken = wish.period() is none
    expect shows(lines, "Type a Period") == is_mistaken

    more = world.bodies.count(body => wish.describes(body) and not is_mistaken) - bodies.size
    tally = lines[lines.size - 3]
    expect tally.starts_with("{bodies.size} of 6 targets")
    expect if more == 0 { not tally.contains("more") } else { tally.contains("· {more} more") }
  }

  last = wish.listed(world).last() else return
  expect screen.press(down.repeat(6) + "\r")[0] == last.heading()

  // It opens at the row that has the listed window's first minute, or else the period's.
  minute = world.longest(last, wish.period() else panic("it's listed")).start
  var row_start = minute
  while row_start > 0 and world.label(last, row_start - 1) == world.label(last, minute) {
    row_start -= 1
  }

  expect screen.app.opened is some(detail) and detail.selected_stretch().span.start == row_start
}

type Pause = Int where 0 <= it <= 6
type Turns = List<(Step, Pause)> where it.size <= 10

// With a `step_work` of 0, each step of a search judges just one target.
test "a slow search shows Searching, or else just what a quick one does" (
  world: World,
  start: Time,
  turns: Turns,
) {
  var slow = Screen(world.survey(), step_work: 0), quick = Screen(world.survey()), wish = Wish {}
  first: (Step, Pause) = (:period_start(start), 0)
  for (step, pause) in [first] + turns {
    keys = wish.apply(step, world)
    expected = quick.press(keys)
    expect not shows(expected, "Searching")
    for lines in [slow.press(keys), slow.wait(pause)] {
      if not shows(lines, "Searching") {
        expect lines == expected
        continue
      }

      expect wish.period() is some(period) and period.length < 10
      expect lines[..7] == expected[..7]
      expect lines[7..22].filter(line => not line.is_empty()) == ["Searching the period..."]
    }
  }

  expect slow.wait(world.bodies.size) == quick.press("")
  expect slow.session.next_timeout() is none
}

const slow_period = typing(start: "mar 20 03:00")

// Returns a screen that has begun to search that period, and has a few steps to go.
fn while_searching() -> Screen {
  var screen = Screen(step_work: 0)
  expect shows(screen.press(slow_period), "Searching")
  screen
}

test "Enter during a search opens nothing, then or later" {
  var screen = while_searching()
  expect shows(screen.press("{down}\r"), "Searching")
  expect screen.wait(7) == after(slow_period) and screen.app.opened is none
  expect screen.press("\r") == after("{slow_period}\r")
}

test "a search goes on under the limits" {
  var screen = while_searching()
  _ = screen.press(ctrl_t)
  _ = screen.wait(7)
  expect screen.press(ctrl_t) == after(slow_period)
}

test "a search goes on beside another filter's mistake" {
  var screen = while_searching()
  lines = screen.press(tab_to(:faintest, from: :start) + "x")
  expect shows(lines, "Searching") and shows(lines, "Type a magnitude")
  expect not shows(lines, "of 7 targets") and not shows(screen.wait(7), "Searching")
  expect screen.press(backspace) == after(slow_period)
}

test "a search rests while its period can't be read" {
  var screen = while_searching()
  half_typed = tab_to(:end, from: :start) + "m"
  expect screen.press(half_typed) == after(slow_period + half_typed)
  expect screen.session.next_timeout() is none
  expect shows(screen.press(backspace), "Searching") and screen.wait(7) == after(slow_period)
}
