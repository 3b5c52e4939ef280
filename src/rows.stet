// Reads the rows of a CSV file, and says where and why one is wrong.
import csv

// Why a file was refused, in words for the person who wrote it.
pub data Invalid { message: Text }

pub type Row { reader: read csv.Reader }

// How many rows a file has below its header, as the csv library defines them. A blank line isn't
// one.
pub spec fn row_count(text: Str) -> Int {
  max(csv.table_of(csv.without_bom(text.bytes, true), ',').size - 1, 0)
}

// Parses each row below the header, which has to name all of `columns`. It may name them in any
// order and any case, and may name others. `parse` is also given the items from the rows above.
pub fn parse_each<T: Owned>(
  text: Str,
  columns: [Str],
  parse: fn(Row, [T]) -> T fails Invalid,
) -> List<T> {
  // Every row gives one item, or the whole file is refused.
  claim if succeeds { result.size == row_count(text) }

  var reader = csv.named_reader(text, ',') catch e { fail malformed(e) }
  proof csv.table_splits_at_first_record(reader.names, csv.without_bom(text.bytes, true), ',')
  if reader.names.any(name => name.has('\n')) { fail Row { reader }.runs_on("the header") }
  reader.rename_columns(name => name.trim().lower_ascii()) catch e { fail malformed(e) }
  for column in columns {
    if not reader.names.any(name => name == column) {
      fail Invalid { message: "the header has no column named {column}" }
    }
  }

  var items = List<T>()
  while reader.next() catch e { fail malformed(e) } {
    invariant reader.separator_byte() == ',' and not reader.is_exact()
    invariant items.size + csv.table_of(reader.remaining(), ',').size == row_count(text)

    row = Row { reader }
    row.check_quotes()
    items.push(parse(row, items))
  }

  items
}

// Two stray quotes, such as ditto marks, make one cell of all that's between them. That can be told
// from a real note of several lines, since each of the lines has enough commas to be a row.
fn Row.check_quotes(self) {
  (cells, names) = (@reader.row, @reader.names)
  at = cells.find_where(cell => cell.has('\n')) else return
  if cells.join(",").lines().count(line => line.count(",") + 1 >= names.size) > 1 {
    fail @runs_on(if names[at].is_empty() { "column {at + 1}" } else { names[at] })
  }
}

fn malformed(problem: csv.ParseError) -> Invalid {
  Invalid { message: "line {problem.line}: {problem.kind.message()}" }
}

pub fn Row.cell(self, column: Str) -> Str {
  (@reader.get(column) else panic("parse_each wasn't asked for this column")).trim()
}

// Returns the failure for a cell that isn't what it should be.
pub fn Row.invalid(self, column: Str, expected: Str) -> Invalid {
  @problem("{column} must be {expected}, not \"{@cell(column)}\"")
}

pub fn Row.runs_on(self, what: Str) -> Invalid {
  @problem("{what} runs over several lines, so check its quotes")
}

fn Row.problem(self, reason: Str) -> Invalid {
  Invalid { message: "line {@reader.line}: {reason}" }
}
