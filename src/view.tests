// A Session runs the view with no terminal.
import ./fixtures

test "each target is listed with its longest window" {
  var app = App(fixtures.survey_of()), session = ui.Session.new((80, 24))
  frame = session.render((edit provider) => with ui.View = edit provider { show(edit app) })
  lines = frame.text().lines().map(line => line.words().list().join(" "))
  expect lines.has("Long nebula – 8h 26m Mar 20 01:55")
  expect lines.has("Dazzled galaxy 4.00 never")
}
