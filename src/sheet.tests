// Writes a CSV file in the many ways that other programs do, for the tests of each reader.

pub data Layout {
  // How far the columns are rotated.
  turn: u8,
  has_notes: Bool,
  has_blank_lines: Bool,
  has_byte_order_mark: Bool,
  has_last_line_end: Bool,
  has_capitals: Bool,
  is_padded: Bool,
  is_all_quoted: Bool,
  uses_cr_lf: Bool,
}

// The notes column is one that the program ignores. Each of its cells takes two lines.
pub fn Layout.write(self, header: [Text], rows: [List<Text>]) -> Text {
  line_end = if @uses_cr_lf { "\r\n" } else { "\n" }
  names = header.map(name => @spelling_of(name))
  lines = [@record(names, "notes")] + rows.map(row => @record(row, "# first,{line_end}second"))
  start = if @has_byte_order_mark { "\u{feff}" } else { "" }
  end = if @has_last_line_end { line_end } else { "" }
  start + lines.join(line_end.repeat(1 + Int(@has_blank_lines))) + end
}

pub fn Layout.spelling_of(self, column: Str) -> Text {
  if @has_capitals { column.upper_ascii() } else { column }
}

// Returns the number of the line on which this row starts.
pub fn Layout.line_of(self, row: Int) -> Int {
  2 + row + (row + 1) * Int(@has_blank_lines) + row * Int(@has_notes)
}

fn Layout.record(self, cells: [Text], note: Str) -> Text {
  var all = copy cells
  if @has_notes { all.push(note) }
  turn = Int(@turn) % all.size
  (all[turn..] + all[..turn]).map(cell => @cell(cell)).join(",")
}

fn Layout.cell(self, content: Str) -> Text {
  padded = if @is_padded { " {content} " } else { "{content}" }
  if not (@is_all_quoted or padded.has(',') or padded.has('"')) { return padded }
  `"` + padded.replace(`"`, `""`) + `"`
}
