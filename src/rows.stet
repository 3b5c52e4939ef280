// Reads the rows of a CSV file, and says where and why one is wrong.
import csv

// Why a file was refused, in words for the person who wrote it.
pub data Invalid { message: Text }

pub type Row { reader: read csv.Reader }

// Calls `handle` with each row below the header, which has to name all of `columns`. It may name
// them in any order and any case, and may name others.
pub fn each_row(text: Str, columns: [Str], handle: fn(Row) fails Invalid) {
  var reader = csv.named_reader(text, ',') catch e { fail malformed(e) }
  reader.rename_columns(name => name.trim().lower_ascii()) catch e { fail malformed(e) }
  for column in columns {
    if not reader.names.any(name => name == column) {
      fail Invalid { message: "the header has no column named {column}" }
    }
  }

  while reader.next() catch e { fail malformed(e) } { handle(Row { reader }) }
}

fn malformed(problem: csv.ParseError) -> Invalid {
  Invalid { message: "line {problem.line}: {problem.kind.message()}" }
}

pub fn Row.cell(self, column: Str) -> Str {
  (@reader.get(column) else panic("each_row wasn't asked for this column")).trim()
}

// Returns the failure for a cell that isn't what it should be.
pub fn Row.invalid(self, column: Str, expected: Str) -> Invalid {
  Invalid { message: "line {@reader.line}: {column} must be {expected}, not \"{@cell(column)}\"" }
}
