// Two stray quotes make one cell of all the rows between them, which is valid CSV. So that no row
// vanishes (rule 7 of NOTES.md), a file is refused for either of two signs of that.
import ./csv_rows { CsvCell, CsvRow, InvalidRow }

// The first sign is a cell that reads as a whole row. A lone quote in the first or last column,
// such as a ditto mark, can swallow one row and leave its line break at the very edge of the cell,
// where trimming would hide it. All three files are checked for this, the table included.
pub fn refuse_whole_row_in_a_cell(row: CsvRow) {
  for cell in [row.first, row.second] {
    if reads_as_a_row(cell, row) { fail refusal(cell.heading, row.line) }
  }
}

// The second sign is a line break that's left in a name or an owner after trimming. The table isn't
// checked for this, since a line break there is refused as a character that a host name can't hold.
pub fn refuse_line_breaks(name: Str, owner: Str, line: Size) {
  if has_line_break(name) { fail refusal("name", line) }
  if has_line_break(owner) { fail refusal("owner", line) }
}

fn reads_as_a_row(cell: CsvCell, row: CsvRow) -> Bool {
  if not fills_a_line(cell, row) { return false }

  parts = cell.written.split(',').list()
  if parts.size != row.column_count { return false }

  // Only a dot in the part for the name tells a row from an owner such as "Acme, Inc." In the
  // table, `row.first` is the letter, so it's a lookalike that needs a dot in the letter's part.
  cell.column == row.first.column or parts[row.first.column].trim().trim_suffix(".").has('.')
}

fn fills_a_line(cell: CsvCell, row: CsvRow) -> Bool {
  (before, some(after)) = cell.written.cut('\n') else return false
  (cell.column == 0 and after.is_blank())
    or (cell.column == row.column_count - 1 and before.is_blank())
}

fn has_line_break(text: Str) -> Bool { text.has('\n') or text.has('\r') }

fn refusal(heading: Str, line: Size) -> InvalidRow {
  InvalidRow {
    line,
    message: "the {heading} has a line break, so a stray quote may have swallowed rows",
  }
}
