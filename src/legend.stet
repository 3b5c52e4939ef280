// The words and the color that stand for a window, and for each cause of a gap.
import extra/tui { Style }
import ./flight { Causes }

pub fn label(causes: Causes) -> Text {
  // A gap's row names each of its causes and no other, and never calls it a window.
  claim result.contains("too low") == causes.too_low
  claim result.contains("behind balloon") == causes.behind_balloon
  claim result.contains("near Sun") == causes.near_sun
  claim result.contains("window") == causes.is_empty()

  var names = List<Str>()
  if causes.too_low { names.push("too low") }
  if causes.behind_balloon { names.push("behind balloon") }
  if causes.near_sun { names.push("near Sun") }
  if names.is_empty() { "window" } else { names.join(" + ") }
}

// The Sun comes first, since it's the one that can do damage.
pub fn style(causes: Causes) -> Style {
  if causes.near_sun { return Style { color: :yellow } }
  if causes.behind_balloon { return Style { color: :magenta } }
  if causes.too_low { return Style { color: :blue } }
  Style { color: :green, bold: true }
}
