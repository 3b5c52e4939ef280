// Reads the rows of a CSV file, and says where and why one is wrong.
import csv
import unicode

// Why a file was refused, in words for the person who wrote it.
pub data Invalid { message: Text }

// `names` has the header's name for each cell, as the file spells it.
pub type Row { reader: read csv.Reader, names: [Text] }

// How many rows a file has below its header, as the csv library defines them. A blank line isn't
// one.
pub spec fn row_count(text: Str) -> Int {
  max(csv.table_of(csv.without_bom(text.bytes, true), ',').size - 1, 0)
}

// Returns how the header spells this column's name, if it has the column.
pub fn spelling_of(text: Str, column: Str) -> Text? {
  var reader = csv.reader(text, ',')
  read_header(edit reader).first_where(name => name.equals_no_case_ascii(column))
}

// Parses each row below the header, which has to name each of `columns` once. It may name them in
// any order and any case, and may name others. `parse` is also given the items from the rows above.
pub fn parse_each<T: Owned>(
  text: Str,
  columns: [Str],
  parse: fn(Row, [T]) -> T fails Invalid,
) -> List<T> {
  // Every row gives one item, or the whole file is refused.
  claim if succeeds { result.size == row_count(text) }

  // A `named_reader` would refuse a repeated name, even that of a column that's ignored.
  var reader = csv.reader(text, ',')
  names = read_header(edit reader)
  Row { reader, names }.check_header(columns)

  var items = List<T>()
  while reader.next() catch e { fail malformed(e) } {
    invariant items.size + csv.table_of(reader.remaining(), ',').size == row_count(text)

    row = Row { reader, names }
    row.check_shape()
    items.push(parse(row, items))
  }

  items
}

fn read_header(edit reader: csv.Reader) -> List<Text> {
  _ = reader.next() catch e { fail malformed(e) }
  reader.row.map(name => "{unicode.trim(name)}")
}

fn Row.check_header(self, columns: [Str]) {
  if @reader.row.any(name => name.has('\n')) { fail @runs_on("the header") }
  for column in columns {
    count = @names.count(name => name.equals_no_case_ascii(column))
    if count == 0 {
      fail Invalid { message: "the header has no column named {column}" }
    }

    if count > 1 {
      fail malformed(csv.ParseError { line: @reader.line, kind: :duplicate_column })
    }
  }
}

fn Row.check_shape(self) {
  cells = @reader.row
  if cells.size != @names.size {
    fail malformed(csv.ParseError { line: @reader.line, kind: :wrong_cell_count })
  }

  // Two stray quotes, such as ditto marks, make one cell of all that's between them. That can be
  // told from a real note of several lines, since each of the lines has enough commas to be a row.
  at = cells.find_where(cell => cell.has('\n')) else return
  if cells.join(",").lines().count(line => line.count(",") + 1 >= @names.size) > 1 {
    fail @runs_on(if @names[at].is_empty() { "column {at + 1}" } else { @names[at] })
  }
}

fn malformed(problem: csv.ParseError) -> Invalid {
  Invalid { message: "line {problem.line}: {problem.kind.message()}" }
}

fn Row.position_of(self, column: Str) -> Size {
  @names.find_where(name => name.equals_no_case_ascii(column))
    else panic("parse_each wasn't asked for this column")
}

pub fn Row.cell(self, column: Str) -> Str { unicode.trim(@reader.row[@position_of(column)]) }

// Returns what the file calls this column.
pub fn Row.name_of(self, column: Str) -> Str { @names[@position_of(column)] }

// Returns the failure for a cell that isn't what it should be.
pub fn Row.invalid(self, column: Str, expected: Str) -> Invalid {
  @problem("{@name_of(column)} must be {expected}, not \"{@cell(column)}\"")
}

pub fn Row.runs_on(self, what: Str) -> Invalid {
  @problem("{what} runs over several lines, so check its quotes")
}

fn Row.problem(self, reason: Str) -> Invalid {
  Invalid { message: "line {@reader.line}: {reason}" }
}
