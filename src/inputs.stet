// Reads the reviewer's CSV files. A row that can't be used fails the whole file, since a skipped
// row could clear an application that it should have flagged.
import unicode
import ./confusables { Cell, Fault, Link, Table }
import ./csv_rows { CsvRow, InvalidRow, each_row }
import ./display
import ./entries { Entry, Kind }
import ./letters { is_unfit, is_visible, small }
import ./names { Name }
import ./swallowed_rows

pub fn read_entries(text: Str, kind: Kind) -> List<Entry> {
  var entries = List<Entry>()
  each_row(text, "name", "owner", row => entries.push(read_entry(row, kind)))
  entries
}

// The order of these checks decides which of a row's faults is reported.
fn read_entry(row: CsvRow, kind: Kind) -> Entry {
  swallowed_rows.refuse_whole_row_in_a_cell(row)
  name = row.first.text()
  owner = read_owner(row.second.text(), row.line)
  swallowed_rows.refuse_line_breaks(name, owner, row.line)
  Entry { name: Name.read(name), owner, kind, line: row.line }
}

fn read_owner(text: Str, line: Size) -> Text {
  owner = unicode.nfc(unicode.trim(text))
  if owner.chars.all(character => character == ' ' or not is_visible(character)) {
    fail InvalidRow { line, message: "the owner is blank" }
  }

  owner
}

pub fn read_table(text: Str) -> Table {
  claim if succeeds {
    every link in result.links {
      could_be_in_a_name(link.left) and could_be_in_a_name(link.right)
    }
  }

  var links = List<Link>()
  each_row(text, "letter", "lookalike", row => {
    swallowed_rows.refuse_whole_row_in_a_cell(row)
    line = row.line
    (left, right) = (read_cell(row.first.text(), line), read_cell(row.second.text(), line))
    if left.size > 1 and right.size > 1 {
      fail InvalidRow { line, message: "only one cell of a row can be a sequence" }
    }

    links.push(Link { left, right, line })
  })

  Table(links) catch fault {
    fail InvalidRow { line: fault.link.line, message: fault_words(fault) }
  }
}

// A name that passes is normalized, and has nothing unfit but its dots. `Table.new` sees to the
// unfit characters of a sequence.
spec fn could_be_in_a_name(cell: Cell) -> Bool {
  normalized(cell) == cell
    and normalized(cell.map(small)) == cell.map(small)
    and (cell.size > 1 or cell[0] == '.' or not is_unfit(cell[0]))
}

fn normalized(characters: [Char]) -> List<Char> {
  unicode.nfkc(Text.from_chars(characters)).char_list()
}

fn fault_words(fault: Fault) -> Text {
  sequence = "the sequence {display.name(fault.link.lookalike())}"
  match fault.reason {
    :unfit('.') => "{sequence} has a dot"
    :unfit(character) =>
      "{sequence} has {display.code_point(character)}, which doesn't belong in a host name"
    :second_sequence(first) =>
      "{display.letter(fault.link.letter())} has {sequence} and {sequence_on_its_line(first)}, "
        + "which single-letter rows don't link letter for letter"
    :nested(letter, inner) =>
      "{sequence} has {display.letter(letter)}, which itself has {sequence_on_its_line(inner)}"
  }
}

fn sequence_on_its_line(link: Link) -> Text {
  "the sequence {display.name(link.lookalike())} on line {link.line}"
}

fn read_cell(text: Str, line: Size) -> Cell {
  claim succeeds == (parse_cell(text) is some(parsed) and could_be_in_a_name(parsed))
  claim if succeeds { could_be_in_a_name(result) }

  cell = parse_cell(text) else fail InvalidRow {
    line,
    message: "each cell has to be one to four characters, or code points such as U+0072 U+006E",
  }

  // A capital stands for its small letter, which may join an accent that the capital doesn't.
  refuse_unnormalized(cell, line)
  refuse_unnormalized(cell.map(small), line)
  if cell is [only] and only != '.' and is_unfit(only) {
    fail InvalidRow { line, message: "{display.code_point(only)} doesn't belong in a host name" }
  }

  cell
}

fn refuse_unnormalized(cell: [Char], line: Size) {
  read_as = normalized(cell)
  if read_as == cell { return }

  (from, to) = (display.code_points(cell), display.code_points(read_as))
  fail InvalidRow { line, message: "today's normalizing (NFKC) would change {from} to {to}" }
}

fn parse_cell(cell: Str) -> Cell? {
  if not cell.upper_ascii().starts_with("U+") { return Cell.of(cell.char_list()) }

  var letters = List<Char>()
  for code_point in cell.split(' ') { letters.push(try parse_code_point(code_point)) }
  Cell.of(letters)
}

fn parse_code_point(text: Str) -> Char? {
  digits = try text.upper_ascii().strip_prefix("U+")
  Char.of(try u32.of(try digits.parse_digits(16)))
}
