// Reads the reviewer's CSV files. A row that can't be used fails the whole file, since a skipped
// row could clear an application that it should have flagged.
import csv
import unicode
import ./confusables { Cell, Fault, Link, Table }
import ./display
import ./groups { Entry, Kind }
import ./letters { is_unfit, is_visible, small }
import ./names { Name }

pub data InvalidRow { line: Size, message: Text }

pub fn read_entries(text: Str, kind: Kind) -> List<Entry> {
  var entries = List<Entry>()
  each_row(text, "name", "owner", (name, owner_cell, line) => {
    owner = unicode.nfc(unicode.trim(owner_cell))
    if owner.chars.all(character => character == ' ' or not is_visible(character)) {
      fail InvalidRow { line, message: "the owner is blank" }
    }

    if has_line_break(name) { fail swallowed_rows("name", line) }
    if has_line_break(owner) { fail swallowed_rows("owner", line) }

    entries.push(Entry { name: Name.read(name), owner, kind, line })
  })

  entries
}

fn has_line_break(text: Str) -> Bool { text.has('\n') or text.has('\r') }

fn swallowed_rows(heading: Str, line: Size) -> InvalidRow {
  InvalidRow {
    line,
    message: "the {heading} has a line break, so a stray quote may have swallowed rows",
  }
}

pub fn read_table(text: Str) -> Table {
  claim if succeeds {
    every link in result.links {
      could_be_in_a_name(link.left) and could_be_in_a_name(link.right)
    }
  }

  var links = List<Link>()
  each_row(text, "letter", "lookalike", (left_cell, right_cell, line) => {
    invariant every link in links {
      could_be_in_a_name(link.left) and could_be_in_a_name(link.right)
    }

    (left, right) = (read_cell(left_cell, line), read_cell(right_cell, line))
    if left.size > 1 and right.size > 1 {
      fail InvalidRow { line, message: "only one cell of a row can be a sequence" }
    }

    links.push(Link { left, right, line })
  })

  Table(links) catch fault {
    fail InvalidRow { line: fault.link.line, message: fault_words(fault) }
  }
}

// A name that passes is normalized, and has nothing unfit but its dots. `Table.new` sees to the
// unfit characters of a sequence.
spec fn could_be_in_a_name(cell: Cell) -> Bool {
  normalized(cell) == cell
    and normalized(cell.map(small)) == cell.map(small)
    and (cell.size > 1 or cell[0] == '.' or not is_unfit(cell[0]))
}

fn normalized(characters: [Char]) -> List<Char> {
  unicode.nfkc(Text.from_chars(characters)).char_list()
}

fn fault_words(fault: Fault) -> Text {
  sequence = "the sequence {display.name(fault.link.lookalike())}"
  match fault.reason {
    :unfit('.') => "{sequence} has a dot"
    :unfit(character) =>
      "{sequence} has {display.code_point(character)}, which doesn't belong in a host name"
    :second_sequence(first) =>
      "{display.letter(fault.link.letter())} has {sequence} and {sequence_on_its_line(first)}, "
        + "which single-letter rows don't link letter for letter"
    :nested(letter, inner) =>
      "{sequence} has {display.letter(letter)}, which itself has {sequence_on_its_line(inner)}"
  }
}

fn sequence_on_its_line(link: Link) -> Text {
  "the sequence {display.name(link.lookalike())} on line {link.line}"
}

fn read_cell(text: Str, line: Size) -> Cell {
  claim succeeds == (parse_cell(text) is some(parsed) and could_be_in_a_name(parsed))
  claim if succeeds { could_be_in_a_name(result) }

  cell = parse_cell(text) else fail InvalidRow {
    line,
    message: "each cell has to be one to four characters, or code points such as U+0072 U+006E",
  }

  // A capital stands for its small letter, which may join an accent that the capital doesn't.
  refuse_unnormalized(cell, line)
  refuse_unnormalized(cell.map(small), line)
  if cell is [only] and only != '.' and is_unfit(only) {
    fail InvalidRow { line, message: "{display.code_point(only)} doesn't belong in a host name" }
  }

  cell
}

fn refuse_unnormalized(cell: [Char], line: Size) {
  read_as = normalized(cell)
  if read_as == cell { return }

  (from, to) = (display.code_points(cell), display.code_points(read_as))
  fail InvalidRow { line, message: "today's normalizing (NFKC) would change {from} to {to}" }
}

fn parse_cell(cell: Str) -> Cell? {
  if not cell.upper_ascii().starts_with("U+") { return Cell.of(cell.char_list()) }

  var letters = List<Char>()
  for code_point in cell.split(' ') { letters.push(try parse_code_point(code_point)) }
  Cell.of(letters)
}

fn parse_code_point(text: Str) -> Char? {
  digits = try text.upper_ascii().strip_prefix("U+")
  Char.of(try u32.of(try digits.parse_digits(16)))
}

// Passes on each row's cells from the two named columns, and the line that the row starts on.
fn each_row(text: Str, first: Str, second: Str, handle: fn(Str, Str, Size) fails InvalidRow) {
  {
    // `csv.named_reader` would refuse a repeated heading even among the columns that we ignore.
    var reader = csv.reader(text, ',')
    header_line = if reader.next() { reader.line } else { 1 }
    headings = reader.row.map(cell => cell.trim().lower_ascii())
    (some(first_at), some(second_at)) = (headings.find(first), headings.find(second))
      else fail InvalidRow {
        line: header_line,
        message: "the first row has to name the columns {first} and {second}",
      }

    if headings.count(heading => heading == first or heading == second) > 2 {
      fail csv.ParseError { line: header_line, kind: :duplicate_column }
    }

    while reader.next() {
      if reader.row.size != headings.size {
        fail csv.ParseError { line: reader.line, kind: :wrong_cell_count }
      }

      for at in [first_at, second_at] {
        if holds_a_whole_row(reader.row, at, first_at) {
          fail swallowed_rows(headings[at], reader.line)
        }
      }

      handle(reader.row[first_at].trim(), reader.row[second_at].trim(), reader.line)
    }
  } catch csv.ParseError(e) {
    fail InvalidRow { line: e.line, message: "{e.kind.message()}" }
  }
}

// A lone quote in the first or last column, such as a ditto mark, can swallow one row and leave its
// line break at the very edge of the cell, where trimming would hide it. The dot in that row's name
// tells it from an owner such as "Acme, Inc."
fn holds_a_whole_row(row: [Text], at: Size, name_at: Size) -> Bool {
  (before, some(after)) = row[at].cut('\n') else return false
  is_a_line_of_the_file =
    (at == 0 and after.is_blank()) or (at == row.size - 1 and before.is_blank())
  parts = row[at].split(',').list()
  is_a_line_of_the_file
    and parts.size == row.size
    and (at == name_at or parts[name_at].trim().trim_suffix(".").has('.'))
}
