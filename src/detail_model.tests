// Compares a target's screen with the plain model, for generated flights, periods and keys.
import ./keys { down, typing, up }
import ./model { Spell, World }
import ./screen { Screen, panel, rows_of, shows }

type Step = earlier | later | farther | much_farther | nearer
type Steps = List<Step> where it.size <= 12

test "the timeline and the stars agree with a plain model after every key" (
  world: World,
  opened: model.BodyNumber,
  steps: Steps,
) {
  expect_as_modeled(world, opened, none, steps)
}

test "they agree with it in any period" (
  world: World,
  opened: model.BodyNumber,
  one: model.MinuteNumber,
  other: model.MinuteNumber,
  steps: Steps,
) {
  period = model.spell_between(one, other)

  // With no optional limit, more windows are long enough for a period to cut them.
  bare = model.Gondola { daylight: false, float: false, shield: false, moon: false }
  expect_as_modeled(World { ..world, gondola: each(world.gondola, bare) }, opened, period, steps)
}

fn expect_as_modeled(world: World, opened: model.BodyNumber, typed: Spell?, steps: Steps) {
  (body, period) = (world.bodies[opened], typed else Spell { start: 0, length: 10 })
  rows = world.timeline(body)
  longest = world.longest(body, period)
  var selected =
    rows.find_last_where(row => row.0.start <= longest.start) else panic("it's in a row")
  var radius = 15, screen = Screen(world.survey(), (100, 90))
  _ = screen.press(typing(unbroken: "0", start: typed?.time(), end: typed?.end_time()))
  _ = screen.open(opened)

  for step in [Step.farther, :nearer] + steps {
    (keys, row_step, radius_step) = match step {
      :earlier => (up, -1, 0)
      :later => (down, 1, 0)
      :farther => ("+", 0, 5)
      :much_farther => ("+++", 0, 15)
      :nearer => ("-", 0, -5)
    }

    selected = (selected + row_step).clamp(0, rows.size - 1)
    radius = (radius + radius_step).clamp(5, 180)
    lines = screen.press(keys)
    expect lines[0] == body.heading()
    expect lines.has(world.strip(body)) and lines.join(" ").contains(world.gondola.key())
    expect rows_of(lines) == rows.map(((spell, label)) => "{spell.time()} {spell.length}m {label}")

    (window, selected_label) = rows[selected]
    is_cut = selected_label == "window" and model.part_inside(window, period) is not none
    expect shows(lines, "Calibrators {radius}° in period") == is_cut
    expect shows(lines, "Calibrators within {radius}°") != is_cut

    stars = world.star_lines(opened, window, period, radius)
    if selected_label != "window" {
      expect panel(lines, 1) == ["Select a window to see its calibration stars."]
    } else if stars.is_empty() {
      time = if is_cut { "this part of the window" } else { "this window" }
      expect panel(lines, 1).join(" ") == "None is visible in {time}. Press + to look farther."
    } else {
      expect panel(lines, 1) == stars
    }
  }
}
