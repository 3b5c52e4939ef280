// The words, marks and colors that stand for a window, and for each cause of a gap.
import extra/tui { Color, Run, Style }
import ./causes { Cause, Causes }
import ./limits { Limits }

// For a column of the chart that has both usable and blocked minutes.
pub const mixed_mark = "▒"

const orange = Color.numbered(208)
const gray = Color.numbered(245)

pub fn label(causes: Causes) -> Text {
  // A gap's row names each of its causes and no other, and never calls it a window.
  claim result.contains("too low") == causes.too_low
  claim result.contains("behind balloon") == causes.behind_balloon
  claim result.contains("near Sun") == causes.near_sun
  claim result.contains("daylight") == causes.daylight
  claim result.contains("below float") == causes.below_float
  claim result.contains("unshaded") == causes.unshaded
  claim result.contains("near Moon") == causes.near_moon
  claim result.contains("window") == causes.is_empty()

  var names = List<Str>()
  if causes.too_low { names.push("too low") }
  if causes.behind_balloon { names.push("behind balloon") }
  if causes.near_sun { names.push("near Sun") }
  if causes.daylight { names.push("daylight") }
  if causes.below_float { names.push("below float") }
  if causes.unshaded { names.push("unshaded") }
  if causes.near_moon { names.push("near Moon") }
  if names.is_empty() { "window" } else { names.join(" + ") }
}

// Where there's room for only one cause, the Sun comes first, since it can do damage.
fn look(causes: Causes) -> (Str, Style) {
  if causes.near_sun { return ("S", Style { color: :yellow }) }
  if causes.daylight { return ("D", Style { color: :cyan }) }
  if causes.below_float { return ("F", Style { color: :red }) }
  if causes.unshaded { return ("U", Style { color: orange }) }
  if causes.near_moon { return ("M", Style { color: gray }) }
  if causes.behind_balloon { return ("B", Style { color: :magenta }) }
  if causes.too_low { return ("L", Style { color: :blue }) }
  ("█", Style { color: :green })
}

pub fn mark(causes: Causes) -> Str { look(causes).0 }

pub fn style(causes: Causes) -> Style {
  // Only what's usable is green.
  claim (result.color == :green) == causes.is_empty()

  look(causes).1
}

// Returns the label in lines of this width, which are broken between its causes.
pub fn label_lines(causes: Causes, columns: Size) -> List<List<Run>> {
  var runs = List<Run>()
  for name in label(causes).split_text(" + ") {
    runs.push(Run {
      text: if runs.is_empty() { "{name}" } else { "+ {name}" },
      style: style(causes),
    })
  }

  in_lines(runs, " ", columns)
}

// Returns the lines that explain the marks that these limits can give.
pub fn key(limits: Limits, columns: Size) -> List<List<Run>> {
  var runs = List<Run>()
  for causes in [Causes {}] + Cause.all.filter(cause => limits.is_set(cause)).map(Causes.only) {
    runs.push(Run { text: "{mark(causes)} {label(causes)}", style: style(causes) })
  }

  in_lines(runs + [Run { text: "{mixed_mark} partly usable" }], "  ", columns)
}

// Puts as many whole runs on each line as will fit, with `gap` between them.
fn in_lines(runs: [Run], gap: Str, columns: Size) -> List<List<Run>> {
  var lines = List<List<Run>>(), used = 0
  for run in runs {
    width = tui.display_width(run.text)
    if edit lines.last() is some(line) and used + gap.size + width <= columns {
      line.push(Run { ..run, text: gap + run.text })
      used += gap.size + width
    } else {
      lines.push([run])
      used = width
    }
  }

  lines
}
