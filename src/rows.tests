import ./sheet { Layout }

// Returns the cells of the one column that's asked for.
fn ids(text: Str) -> List<Text> {
  parse_each<Text>(text, ["id"], (row, _) => "{row.cell("id")}")
}

type Place = Int where 0 <= it < 4
type Mark = alone | before | after

// A quote that someone typed into a cell, without meaning it as CSV. Line 0 is the header.
data Stray { line: Place, column: Place, mark: Mark }

fn with_strays(strays: [Stray], id_column: Place, line_end: Str) -> Text {
  var cells = List.filled_by(4, line => List.filled_by(4, column => "c{line}{column}"))
  cells[0][id_column] = "id"
  for stray in strays {
    edit cell = cells[stray.line][stray.column]
    cell = match stray.mark {
      :alone => "\""
      :before => "\"{cell}"
      :after => "{cell}\""
    }
  }

  cells.map(line => line.join(",")).join(line_end)
}

test "wherever quotes stray, the file is refused or each of its lines is a row" (
  pairs: [(Stray, Stray); 2],
  id_column: Place,
) {
  // Chance seldom gives two that CSV would accept, so one of each pair is moved under the other.
  var strays = List<Stray>()
  for (first, second) in pairs[..each(1, 2)] {
    strays.extend([first, Stray { ..second, column: each(first.column, second.column) }])
  }

  found = ids(with_strays(strays, id_column, each("\n", "\r\n"))) catch _ { return }
  expect found.size == 3
}

test "a real note may run over several lines, in any column" (layout: Layout) {
  note = "first, second, third\nfourth\n\nfifth, and last"
  text = Layout { ..layout, is_all_quoted: true }.write(
    ["id", "x", "y", "z", "remarks"],
    [["a", "", "", "", note], ["b", "", "", "", ""]],
  )
  expect ids(text) == ["a", "b"]
}

test "a column with no name is given by its number" {
  expect ids("id,\na,\"\nb,\"\n") fails Invalid {
    message: "line 2: column 2 runs over several lines, so check its quotes",
  }
}

test "the header doesn't swallow a row" {
  expect ids(
    each("id,\"x\na,\"\nb,\n", "id,\",y,z\n\",\",b\",c\nd,e,f,g\n", "id,\",y\na\",b,c\n")
  ) fails Invalid { message: "line 1: the header runs over several lines, so check its quotes" }
}

table Heading | text: Str {
  blank       | ""
  lower       | "b"
  upper       | "B"
  padded      | " b"
  near_miss   | "id2"
}

type Headings = List<Heading> where it.size <= 6

test "other columns make no difference, whatever they're called" (
  others: Headings,
  layout: Layout,
) {
  // No file that the program reads has fewer than four columns.
  lines = ["id", "a", "b"].map(
    first => ["{first}", "{first}x", "{first}y", "{first}z"] + others.map(other => "{other.text}")
  )
  expect ids(layout.write(lines[0], lines[1..])) == ["a", "b"]
}
