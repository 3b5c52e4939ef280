// Runs the view with no terminal, for the tests of each screen.
import extra/term_ui as ui
import extra/tui { Frame }
import ./app { App }
import ./fixtures
import ./keys { Filter }
import ./survey { Survey }
import ./view

pub type Screen { pub app: App, pub session: ui.Session }

pub fn Screen.new(
  take survey: Survey = fixtures.survey_of(),
  size: (Int, Int) = (80, 24),
  step_work: Size? = none,
) -> Screen {
  Screen { app: App(survey, step_work), session: ui.Session.new(size) }
}

pub fn Screen.render(edit self) -> Frame {
  edit app = @app
  @session.render((edit provider) => with ui.View = edit provider { view.show(edit app) })
}

// Types the keys, and returns the screen's lines with one space between their words.
pub fn Screen.press(edit self, keys: Str) -> List<Text> {
  @session.send_keys(keys)
  @render().text().lines().map(line => line.words().list().join(" "))
}

// Lets a search take this many steps with no key pressed, and returns the screen's lines.
pub fn Screen.wait(edit self, steps: Int) -> List<Text> {
  for _ in 0..steps {
    @session.advance(1ms)
    _ = @render()
  }

  @press("")
}

// Opens the listed target that has this position in the catalog, and returns its screen's lines.
// To open one by its name, press `keys.opening`.
pub fn Screen.open(edit self, target: Size) -> List<Text> {
  @app.selected = @app.listing.listed().find(target) else panic("it's listed")
  @press("\r")
}

// Returns the highlighted row of the list or the timeline, with one space between its words.
pub fn Screen.selected_row(edit self) -> Text {
  ui.highlighted_text(@render()).words().list().join(" ")
}

// Returns the lines of a new screen, once these keys have been typed.
pub fn after(
  keys: Str,
  take survey: Survey = fixtures.survey_of(),
  size: (Int, Int) = (80, 24),
) -> List<Text> {
  var screen = Screen(survey, size)
  screen.press(keys)
}

pub fn shows(lines: [Text], text: Str) -> Bool { lines.any(line => line.contains(text)) }

pub fn shows_every_filter(lines: [Text]) -> Bool {
  Filter.all.all(filter => shows(lines, "╭ {filter.title} ─"))
}

// Returns the list's rows, which lie between the columns' titles and the three lines at the foot.
pub fn listed(lines: [Text]) -> List<Text> {
  titles = lines.find_where(line => line.starts_with("Name Kind")) else return []
  lines[titles + 1..lines.size - 3].filter(line => not line.is_empty())
}

// Returns the lines of the left panel or the right one, without its scroll bar or blank lines.
pub fn panel(lines: [Text], side: Int) -> List<Text> {
  lines
    .filter_map(line => line.split_text("│").get(1 + 2 * side).map(cell => cell.replace("┃", "")))
    .map(cell => "{cell.trim()}")
    .filter(cell => not cell.is_empty())
}

// Returns the windows and gaps, each with its lines joined.
pub fn rows_of(lines: [Text]) -> List<Text> {
  panel(lines, 0).join("\n").replace("\n+", " +").lines().map(row => "{row}")
}
