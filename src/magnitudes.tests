// A number that stands for an unknown magnitude, on each screen.
import ./keys { backspace, ctrl_o, typing }
import ./samples
import ./screen { Screen, listed, panel }

fn new_screen() -> Screen {
  Screen(
    samples.survey_of(
      samples.catalog_of(
        [
          "A,star,100,-40,-99,yes",
          "B,star,100,-40,99.99,yes",
          "C,star,100,-40,,yes",
          "D,star,100,-40,-30,yes",
          "E,star,100,-40,40,yes",
          "F,star,100,-40,1,yes",
          "G,star,100,-40,-30.01,yes",
        ],
        ra: "ra_deg",
      )
    ),
    (80, 40),
  )
}

// Returns each listed target's name and magnitude.
fn magnitudes(lines: [Text]) -> List<Text> {
  listed(lines).map(row => {
    [name, "star", magnitude, ..] = row.words().list() else panic("every target is a star")
    "{name} {magnitude}"
  })
}

test "a number beyond -30 or 40 is listed with the unknown magnitudes" {
  var screen = new_screen()
  expect magnitudes(screen.press(ctrl_o))
    == ["D -30.00", "F 1.00", "E 40.00", "A –", "B –", "C –", "G –"]
}

test "it passes no limit on brightness" {
  var screen = new_screen()
  expect magnitudes(screen.press(ctrl_o + typing(faintest: "2"))) == ["D -30.00", "F 1.00"]
  expect magnitudes(screen.press(backspace + "100")) == ["D -30.00", "F 1.00", "E 40.00"]
}

test "it's shown as unknown on the target's own screen, and for a calibration star" {
  name = each("A", "B", "C", "G")
  var own = new_screen(), other = new_screen()
  expect own.press("{name}\r")[0] == "{name} star mag – RA 100.00° Dec -40.00°"
  expect panel(other.press("F\r"), 1).has("{name} 0.0° mag –")
}
