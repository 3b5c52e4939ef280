import ./keys { ctrl_o, ctrl_q, ctrl_t, down, escape, left, tab, tab_to, typing, up }
import ./model { World }
import ./samples { night_track_with }
import ./screen { Screen, after, panel, shows }

test "Ctrl-T is named at the foot of both screens" {
  lines = after(each("", tab_to(:kind), "\r", "\rz"))
  expect lines[23].ends_with("ctrl+t limits ctrl+q quit")
}

test "from the list, it gives each limit's cause and value, and no totals" {
  var screen = Screen(night_track_with(`"max_sun_elevation_deg": -12`))
  expect panel(screen.press(ctrl_t), 0) == [
    "Cause Limit",
    "too low min elevation 20°",
    "behind balloon max elevation 55°",
    "near Sun min Sun angle 45°",
    "daylight max Sun elevation -12°",
    "below float not set",
    "unshaded not set",
    "near Moon not set",
    "escape back ctrl+q quit",
  ]
}

test "from a target, it gives the totals too, and Esc keeps the row and the zoom" {
  var screen = Screen(night_track_with(`"max_sun_elevation_deg": -12`))
  before = screen.press("achernar\r" + up.repeat(20) + "{down}z")
  expect panel(screen.press(ctrl_t), 0)[..11] == [
    "Achernar",
    "Total usable time: 10h 10m",
    "Cause Limit Total blocked Total alone",
    "too low min elevation 20° 10h 25m 10h 25m",
    "behind balloon max elevation 55° 17h 30m 0m",
    "near Sun min Sun angle 45° 0m 0m",
    "daylight max Sun elevation -12° 27h 25m 9h 55m",
    "below float not set",
    "unshaded not set",
    "near Moon not set",
    "These are totals for the whole flight, and not unbroken time.",
  ]

  expect screen.press(escape) == before
  expect screen.app.opened is some(detail) and detail.selected == 1 and detail.is_zoomed
  expect not shows(screen.press(escape) + screen.press(ctrl_t), "Total")
}

test "the totals agree with a plain model" (world: World, opened: model.BodyNumber) {
  var screen = Screen(world.survey())
  _ = screen.press(typing(unbroken: "0"))
  _ = screen.open(opened)
  lines = panel(screen.press(ctrl_t), 0)

  minutes = List.filled_by(10, minute => world.causes(world.bodies[opened], minute))
  expect lines[1] == "Total usable time: {minutes.count(causes => causes.is_empty())}m"
  for row, (cause, is_set) in [
    ("too low", true),
    ("behind balloon", true),
    ("near Sun", true),
    ("daylight", world.gondola.daylight),
    ("below float", world.gondola.float),
    ("unshaded", world.gondola.shield),
    ("near Moon", world.gondola.moon),
  ] {
    blocked = minutes.filter(causes => causes.has(cause))
    totals = " {blocked.size}m {blocked.count(causes => causes.size == 1)}m"
    expect lines[3 + row].starts_with(cause)
    expect lines[3 + row].ends_with(if is_set { totals } else { " not set" })
  }
}

test "a value is shown in full" {
  var screen = Screen(
    night_track_with(
      `"min_altitude_m": 33500.5, "min_moon_angle_deg": 0.3, `
        + `"min_sun_azimuth_deg": 112.25, "max_sun_azimuth_deg": 247.75`
    )
  )
  expect panel(screen.press(ctrl_t), 0)[4..8] == [
    "daylight not set",
    "below float min altitude 33500.5 m",
    "unshaded Sun azimuth 112.25° to 247.75°",
    "near Moon min Moon angle 0.3°",
  ]
}

test "Esc or Ctrl-T goes back to the screen as it was left, whatever is pressed meanwhile" {
  var looking = Screen(samples.survey_of()), staying = Screen(samples.survey_of())
  keys = each(
    typing("a", unbroken: "2h") + left + down.repeat(20),
    typing(kind: left),
    "zz",
    tab_to(:faintest) + "\r{escape}{tab}",
    "sirius\r" + down.repeat(9) + "z",
    "sirius\r++++{tab}{down}{down}",
  )
  expect looking.press(keys) == staying.press(keys)
  expect shows(looking.press(ctrl_t + "z+1{tab}\r{ctrl_o}{down}"), "min elevation")
  _ = looking.press(each(escape, ctrl_t))
  expect looking.render().runs() == staying.render().runs()
  expect looking.session.focused_name() == staying.session.focused_name()
  for key in ["1", down, tab, escape] { expect looking.press(key) == staying.press(key) }
}

test "keys that come faster than the screen is drawn go to the limits, and then back" {
  var screen = Screen()
  burst = typing(unbroken: "2h") + "{ctrl_t}9{escape}3\r{ctrl_t}{escape}{escape}0"
  screen.session.send_keys(burst, uses_alt: false)
  _ = screen.render()
  expect screen.app.form.unbroken == "2h30" and screen.app.opened is none
}

test "Ctrl-Q quits while the limits are shown" {
  var screen = Screen()
  _ = screen.press(ctrl_t + ctrl_q)
  expect screen.session.has_quit()
}
