// A Session runs the view with no terminal.
import ./catalog

test "the catalog is listed" {
  text = "name,kind,ra,dec,magnitude,calibrator\nVega,star,279,39,0.03,\nCoalsack,cloud,192,-62,,"
  var app = App.new(catalog.parse(text)), session = ui.Session.new((40, 10))
  frame = session.render((edit provider) => with ui.View = edit provider { show(edit app) })
  expect frame.text().lines()[1].words().list() == ["Vega", "star", "0.03"]
  expect frame.text().lines()[2].words().list() == ["Coalsack", "cloud", "–"]
}
