// The words, marks and colors that stand for a window, and for each cause of a gap.
import extra/tui { Color, Run, Style }
import ./causes { Cause, Causes }
import ./limits { Limits }

// For a column of the chart that has both usable and blocked minutes.
pub const mixed_mark = "▒"

const orange = Color.numbered(208)
const gray = Color.numbered(245)

pub fn label(causes: Causes) -> Text {
  // A gap's row names each of its causes and no other, and never calls it a window.
  claim result.contains("too low") == causes.too_low
  claim result.contains("behind balloon") == causes.behind_balloon
  claim result.contains("near Sun") == causes.near_sun
  claim result.contains("daylight") == causes.daylight
  claim result.contains("below float") == causes.below_float
  claim result.contains("unshaded") == causes.unshaded
  claim result.contains("near Moon") == causes.near_moon
  claim result.contains("window") == causes.is_empty()

  var names = List<Str>()
  for cause in Cause.all {
    if causes.has(cause) { names.push(cause.label) }
  }

  if names.is_empty() { "window" } else { names.join(" + ") }
}

table look_of(cause: Cause) -> (Str, Style) {
  :too_low        => ("L", Style { color: :blue })
  :behind_balloon => ("B", Style { color: :magenta })
  :near_sun       => ("S", Style { color: :yellow })
  :daylight       => ("D", Style { color: :cyan })
  :below_float    => ("F", Style { color: :red })
  :unshaded       => ("U", Style { color: orange })
  :near_moon      => ("M", Style { color: gray })
}

pub fn style_of(cause: Cause) -> Style { look_of(cause).1 }

// Where there's room for only one cause, the Sun comes first, since it can do damage.
const by_priority: [Cause; 7] = [
  :near_sun,
  :daylight,
  :below_float,
  :unshaded,
  :near_moon,
  :behind_balloon,
  :too_low,
]

fn look(causes: Causes) -> (Str, Style) {
  first =
    by_priority.first_where(cause => causes.has(cause)) else return ("█", Style { color: :green })
  look_of(first)
}

pub fn mark(causes: Causes) -> Str { look(causes).0 }

pub fn style(causes: Causes) -> Style {
  // Only what's usable is green.
  claim (result.color == :green) == causes.is_empty()

  look(causes).1
}

// Returns the label in lines of this width, which are broken between its causes.
pub fn label_lines(causes: Causes, columns: Size) -> List<List<Run>> {
  var runs = List<Run>()
  for name in label(causes).split_text(" + ") {
    runs.push(Run {
      text: if runs.is_empty() { "{name}" } else { "+ {name}" },
      style: style(causes),
    })
  }

  in_lines(runs, " ", columns)
}

// Returns the lines that explain the marks that these limits can give.
pub fn key(limits: Limits, columns: Size) -> List<List<Run>> {
  var runs = List<Run>()
  for causes in [Causes {}] + Cause.all.filter(cause => limits.is_set(cause)).map(Causes.only) {
    runs.push(Run { text: "{mark(causes)} {label(causes)}", style: style(causes) })
  }

  in_lines(runs + [Run { text: "{mixed_mark} partly usable" }], "  ", columns)
}

// Puts as many whole runs on each line as will fit, with `gap` between them.
fn in_lines(runs: [Run], gap: Str, columns: Size) -> List<List<Run>> {
  var lines = List<List<Run>>(), used = 0
  for run in runs {
    width = tui.display_width(run.text)
    if edit lines.last() is some(line) and used + gap.size + width <= columns {
      line.push(Run { ..run, text: gap + run.text })
      used += gap.size + width
    } else {
      lines.push([run])
      used = width
    }
  }

  lines
}
