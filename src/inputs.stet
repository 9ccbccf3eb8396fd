// Reads the reviewer's CSV files. A row that can't be used fails the whole file, since a skipped
// row could clear an application that it should have flagged.
import csv
import unicode
import ./confusables { Fault, Link, Table }
import ./display
import ./groups { Entry, Kind }
import ./letters { is_visible }
import ./names { Name }

pub data InvalidRow { line: Size, message: Text }

pub fn read_entries(text: Str, kind: Kind) -> List<Entry> {
  var entries = List<Entry>()
  each_row(text, "name", "owner", (name, owner_cell, line) => {
    owner = unicode.nfc(unicode.trim(owner_cell))
    if owner.chars.all(character => character == ' ' or not is_visible(character)) {
      fail InvalidRow { line, message: "the owner is blank" }
    }

    entries.push(Entry { name: Name.read(name), owner, kind, line })
  })

  entries
}

pub fn read_table(text: Str) -> Table {
  var links = List<Link>()
  each_row(text, "letter", "lookalike", (left, right, line) => {
    links.push(Link { left: [read_letter(left, line)], right: [read_letter(right, line)], line })
  })

  Table(links) catch fault {
    fail InvalidRow { line: fault.link.line, message: fault_words(fault) }
  }
}

fn fault_words(fault: Fault) -> Text {
  sequence = "the sequence {display.name(fault.link.lookalike())}"
  match fault.reason {
    :unfit('.') => "{sequence} has a dot"
    :unfit(character) =>
      "{sequence} has {display.code_point(character)}, which doesn't belong in a host name"
    :second_sequence(first) =>
      "{display.letter(fault.link.letter())} has {sequence} and {sequence_on_its_line(first)}, "
        + "which single-letter rows don't link letter for letter"
    :nested(letter, inner) =>
      "{sequence} has {display.letter(letter)}, which itself has {sequence_on_its_line(inner)}"
  }
}

fn sequence_on_its_line(link: Link) -> Text {
  "the sequence {display.name(link.lookalike())} on line {link.line}"
}

fn read_letter(cell: Str, line: Size) -> Char {
  parse_letter(cell) else fail InvalidRow {
    line,
    message: "each letter has to be one character, or a code point such as U+0430",
  }
}

fn parse_letter(cell: Str) -> Char? {
  if cell.char_list() is [letter] { return letter }
  digits = try cell.upper_ascii().strip_prefix("U+")
  Char.of(try u32.of(try digits.parse_digits(16)))
}

// Passes on each row's cells from the two named columns, and the line that the row starts on.
fn each_row(text: Str, first: Str, second: Str, handle: fn(Str, Str, Size) fails InvalidRow) {
  {
    // `csv.named_reader` would refuse a repeated heading even among the columns that we ignore.
    var reader = csv.reader(text, ',')
    _ = reader.next()
    headings = reader.row.map(cell => cell.trim().lower_ascii())
    (some(first_at), some(second_at)) = (headings.find(first), headings.find(second))
      else fail InvalidRow {
        line: 1,
        message: "the first row has to name the columns {first} and {second}",
      }

    if headings.count(heading => heading == first or heading == second) > 2 {
      fail csv.ParseError { line: 1, kind: :duplicate_column }
    }

    while reader.next() {
      if reader.row.size != headings.size {
        fail csv.ParseError { line: reader.line, kind: :wrong_cell_count }
      }

      handle(reader.row[first_at].trim(), reader.row[second_at].trim(), reader.line)
    }
  } catch csv.ParseError(e) {
    fail InvalidRow { line: e.line, message: "{e.kind.message()}" }
  }
}
