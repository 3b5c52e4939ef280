import ./fixtures
import ./form { Form }
import ./keys {
  backspace, ctrl_o, ctrl_t, down, escape, opening, right, shift_tab, tab, tab_to, typing, up,
}
import ./samples
import ./screen { Screen, listed, shows }

type Choices = List<u8> where it.size <= 40

test "whatever is pressed or clicked, the calibrators belong to the selected window" (
  choices: Choices,
) {
  var screen = Screen()
  _ = screen.press(each("", "\r"))
  for choice in choices {
    events = screen.session.active_events()
    screen.session.send_event(events[choice % events.size])
    _ = screen.render()
    expect screen.app.selected < max(screen.app.listing.listed().size, 1)
    detail = screen.app.opened else continue
    stretch = detail.selected_stretch()
    for star in detail.calibrators.value {
      expect stretch.is_window()
      expect stretch.span.start <= star.shared.start and star.shared.end <= stretch.span.end
    }
  }
}

test "each screen can be drawn at any size" (columns: u8, rows: u8) {
  var screen = Screen(size: (Int(columns), Int(rows)))
  _ = screen.press("")
  _ = screen.press(ctrl_t)
  _ = screen.press(ctrl_t + "\r")
  _ = screen.press(ctrl_t)
  expect screen.app.opened is not none and screen.app.shows_limits
}

test "a flight of one minute can be shown" {
  sky = fixtures.survey_of(track_file: fixtures.track_text.replace("21T00:00", "20T00:01"))
  var screen = Screen(sky)
  expect screen.press(opening("twice") + "z").any(line => line.contains("Mar 20 00:00 1m too low"))
}

test "typing carries on in the same filter after a look at a target" {
  var screen = Screen(samples.survey_of())
  before = screen.press(typing(unbroken: "2h") + down)
  expect shows(screen.press("\r"), "Windows and gaps")
  expect screen.press(escape) == before
  expect listed(before)[1].starts_with("Naos") and screen.selected_row().starts_with("Naos")
  expect screen.press("30")[2] == "│any ││‹ any › ││any ││2h30 │"
}

test "Right goes on to the next kind after a look at a target" {
  var screen = Screen(samples.survey_of())
  _ = screen.press(typing(kind: right))
  expect shows(screen.press("\r"), "Windows and gaps")
  _ = screen.press(escape)
  expect shows(screen.press(right), "‹ {screen.app.kinds.value[1]} ›")
}

test "keys that come faster than the screen is drawn reach the same filters" {
  var screen = Screen()
  screen.session.send_keys(typing(unbroken: "2h") + "\r{escape}30", uses_alt: false)
  _ = screen.render()
  expect screen.app.form == Form { unbroken: "2h30" }

  // Nothing is listed here, so Enter opens nothing.
  _ = screen.press("0h\r" + tab_to(:name, from: :unbroken) + typing("z\r", faintest: "1"))
  expect screen.app.form == Form { name: "z", faintest: "1", unbroken: "2h300h" }
}

const list_keys: [Str; 10] = [tab, shift_tab, "1", "n", backspace, right, down, up, ctrl_o, escape]
const target_keys: [Str; 6] = [tab, down, up, "+", "-", "z"]

// A key in the list, and then perhaps a look at the selected target, with some keys pressed there.
data Turn { key: u8, look: [u8; 3]? }
type Turns = List<Turn> where it.size <= 12

test "looking at targets makes no difference to what the list's keys do" (turns: Turns) {
  var looking = Screen(), staying = Screen()
  for turn in turns {
    key = list_keys[turn.key % 10]
    expect looking.press(key) == staying.press(key)
    if turn.look is some(choices) and not looking.app.listing.listed().is_empty() {
      _ = looking.press("\r")
      expect looking.session.focused_name() == "timeline"
      for choice in choices { _ = looking.press(target_keys[choice % 6]) }
      _ = looking.press(escape)
    }

    expect looking.session.focused_name() == staying.session.focused_name()
    expect looking.app.selected == staying.app.selected
    expect looking.press("") == staying.press("")
  }
}
