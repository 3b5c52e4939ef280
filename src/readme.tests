// README.md's example has to run as it's shown.
import ./keys { typing }
import ./samples
import ./screen { Screen }

const readme: Str = embed "../README.md"

fn is_in_readme(lines: [Str]) -> Bool {
  readme.contains(lines.map(line => "{"    {line}".trim_end()}\n").join(""))
}

test "README.md's two screens are what its keys give" {
  var screen = Screen(samples.survey_of())
  _ = screen.press(typing("nebula", unbroken: "4h"))
  expect is_in_readme(screen.render().text().lines()[..10])
  _ = screen.press("\rz")
  expect is_in_readme(screen.render().text().lines())
}
