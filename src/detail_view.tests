import ./screen { Screen, after, down, escape, right, shows }

test "Enter opens the selected target, from any filter" {
  lines = after(each("twice\r", "\t{right}\r", "twice\t\t\r", "twice\t\t\t\r"))
  expect lines[0] == "Twice galaxy mag 9.50 RA 270.00° Dec 0.00°"
  expect lines[1] == "2 windows. The longest is 2h 39m."
}

test "the arrows choose which target is opened" {
  expect after("tw{down}\r")[0].starts_with("Twin")
}

test "Enter does nothing while no target is listed" { expect after("zz\r") == after("zz") }

test "every window and gap is listed with its cause" {
  lines = after("twice\r")
  for row in [
    "Mar 20 00:00 1h 29m too low",
    "Mar 20 01:29 2h 39m window",
    "Mar 20 04:08 4h 00m behind balloon",
    "Mar 20 08:08 2h 39m window",
    "Mar 20 10:47 13h 13m too low",
  ] {
    expect shows(lines, row)
  }
}

test "a target that's never visible says why" {
  lines = after("dazzled\t\t\t0\r")
  expect lines[1] == "Never visible on this flight."
  expect shows(lines, "too low + near Sun") and shows(lines, "behind balloon + near Sun")
  expect not shows(lines, "m window")
}

test "it opens at the longest window" {
  var screen = Screen()
  expect screen.press("long\r")[1] == "One window, of 8h 26m."
  expect ui.highlighted_text(screen.render()).trim() == "Mar 20 01:55   8h 26m window"
}

test "Escape goes back to the list as it was" {
  expect after("tw{down}\r{escape}") == after("tw{down}")
  var screen = Screen()
  _ = screen.press("tw{down}\r{escape}")
  expect screen.press("\r")[0].starts_with("Twin")
}
