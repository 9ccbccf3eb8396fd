// Reads two columns of a CSV file, which it finds by their headings.
import csv

pub data InvalidRow { line: Size, message: Text }

// `written` still has the spaces and line breaks around the cell.
pub data CsvCell { heading: Str, column: Size, written: Str }

pub fn CsvCell.text(self) -> Str { @written.trim() }

// The cells under the two headings, in the order that they were asked for. `line` is the one that
// the row starts on.
pub data CsvRow { first: CsvCell, second: CsvCell, column_count: Size, line: Size }

pub fn each_row(text: Str, first: Str, second: Str, handle: fn(CsvRow) fails InvalidRow) {
  {
    var reader = csv.reader(text, ',')
    header = read_header(edit reader, first, second)
    while reader.next() {
      cells = reader.row
      if cells.size != header.column_count {
        fail csv.ParseError { line: reader.line, kind: :wrong_cell_count }
      }

      handle(CsvRow {
        first: CsvCell { heading: first, column: header.first, written: cells[header.first] },
        second: CsvCell { heading: second, column: header.second, written: cells[header.second] },
        column_count: cells.size,
        line: reader.line,
      })
    }
  } catch csv.ParseError(e) {
    fail InvalidRow { line: e.line, message: "{e.kind.message()}" }
  }
}

// Which column each of the two headings is in.
data Header { first: Size, second: Size, column_count: Size }

// `csv.named_reader` would refuse a repeated heading even among the columns that we ignore.
fn read_header(edit reader: csv.Reader, first: Str, second: Str) -> Header {
  line = if reader.next() { reader.line } else { 1 }
  headings = reader.row.map(cell => cell.trim().lower_ascii())
  (some(first_at), some(second_at)) = (headings.find(first), headings.find(second))
    else fail InvalidRow {
      line,
      message: "the first row has to name the columns {first} and {second}",
    }

  if headings.count(heading => heading == first or heading == second) > 2 {
    fail csv.ParseError { line, kind: :duplicate_column }
  }

  Header { first: first_at, second: second_at, column_count: headings.size }
}
