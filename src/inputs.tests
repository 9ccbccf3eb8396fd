import ./samples { characters_with }

const starter_table: Str = embed "../confusables.csv"

fn rows_of(text: Str) -> List<Text> {
  read_entries(text, :existing).map(entry => "{entry.line}|{entry.name.written}|{entry.owner}")
}

expect rows_of("name,owner\n") == []

test "a spreadsheet's export is read" {
  text = "\u{feff}Owner, Name ,Paid\r\n\"Ann, Inc\", a.com ,yes\r\n\r\nBob,b.com,no"
  expect rows_of(text) == ["2|a.com|Ann, Inc", "4|b.com|Bob"]
}

test "no kind of space around a cell changes who owns a name, or leaves it unprotected" {
  space = each(characters_with("White_Space"))
  (before, after) = each(("{space}", ""), ("", "{space}"), ("{space} ", " {space}"))
  (written, letters) =
    each(("a.com", "a.com"), ("a.com.", "a.com"), ("xn--bcher-kva.XN--P1AI", "bücher.рф"))
  row = "\"{before}{written}{after}\",\"{before}Ann Lee{after}\""
  entry = read_entries("name,owner\n{row}\n", :existing)[0]
  expect entry.owner == "Ann Lee"
  expect (entry.name.second_reading else entry.name.letters) == letters.char_list()

  // Ignoring a space doesn't get it past the round trip.
  expect entry.name.needs_review() == (space is not ' ' | '\t' | '\n' | '\u{c}' | '\r')
}

test "other columns may share a heading" {
  expect rows_of("name,note,owner,{each("note", "Note")}\na.com,x,Ann,y\n") == ["2|a.com|Ann"]
}

table Heading   | text: Str | cell: Str {
  names         | "name"    | "a.com"
  capital_names | " NAME"   | "a.com"
  owners        | "owner"   | "Ann"
  notes         | "note"    | "x"
  capital_notes | "Note"    | "y"
  blank         | ""        | "z"
}

test "a file is read just when it has one column of names and one of owners" (
  others: List<Heading>,
) {
  headings = others + each<List<Heading>>([], [:owners, :names])
  header = headings.map(heading => heading.text).join(",")
  text = "{header}\n{headings.map(heading => heading.cell).join(",")}\n"
  if headings.count(heading => heading is :names | :capital_names) == 1
      and headings.count(heading => heading == :owners) == 1 {
    expect rows_of(text) == ["2|a.com|Ann"]
  } else {
    expect rows_of(text) fails InvalidRow { .. }
  }
}

test "a file with no header is refused, so that its first name isn't lost" {
  expect rows_of(
    each("", "\n\n", "\u{feff}\r\n", "a.com,Ann\n", "name\na.com\n")
  ) fails InvalidRow { line: 1, .. }
}

test "a row that can't be used is refused with its line" {
  row = each("b.com,", "b.com,\u{a0}", "b.com", "b.com,Bob,Inc", "\"b.com,Bob")
  expect rows_of("name,owner\na.com,Ann\n{row}\n") fails InvalidRow { line: 3, .. }
}

test "a space outside a cell's quotes makes a damaged row" {
  row = each("a.com, \"Ann\"", "a.com,\"Ann\" ", " \"a.com\",Ann", "\"a.com\" ,Ann")
  expect rows_of("name,owner\n{row}\n") fails InvalidRow { line: 2, .. }
}

test "a line break inside a name or an owner is refused with the line that its row starts on" {
  cell = "\"a{each("\n", "\r", "\r\n", " \n\n ")}b\""
  row = each("{cell},Ann", "a.com,{cell}")
  expect rows_of("note,name,owner\n\n\"paid\nby card\",{row}\n") fails InvalidRow { line: 3, .. }
}

test "tabs and line breaks around a cell are ignored, even if its owner has a comma" {
  space = each("\t", "\n", "\r", "\r\n")
  (before, after) = each((space, ""), ("", space), (space, space))
  (name, owner) = ("\"{before}a.com{after}\"", "\"{before}Acme, Inc.{after}\"")
  expect rows_of(each("name,owner\n{name},{owner}\n", "owner,name\n{owner},{name}\n"))
    == ["2|a.com|Acme, Inc."]
}

test "ditto marks can't swallow a row" {
  text = each(
    "name,owner\na.com,Ann\nb.com,\"\nc.com,\"\n",
    "owner,name\nAnn,a.com\n\",b.com\n\",c.com\n",
  )
  expect rows_of(text) fails InvalidRow { line: 3, .. }
}

test "a whole row in a cell is reported first, then a blank owner, and then a line break" {
  (row, message) = each(
    ("\"a.com,Ann\n\",", "the name has a line break"),
    ("\"a\n.com\",\"\nb.com,Bob\"", "the owner has a line break"),
    ("\"a\n.com\",", "the owner is blank"),
    ("\"a\n.com\",\"A\nnn\"", "the name has a line break"),
  )
  outcome = rows_of("name,owner\n{row}\n").join("") catch e { e.message }
  expect outcome.starts_with(message)
}

// A quote that isn't meant as CSV. One that stands alone may be a ditto mark.
type Stray = opening | closing | alone

fn Stray.applied_to(self, cell: Str) -> Text {
  match self {
    :opening => "\"{cell}"
    :closing => "{cell}\""
    :alone => "\""
  }
}

test "wherever two stray quotes are among the names and owners, no row vanishes" {
  header = each("name,owner", "owner,name", "note,name,owner", "name,owner,note", "owner,note,name")
  headings = header.split(',').list()
  cells: List<Text> = headings.map(heading => heading.replace("name", "a.com"))
  var rows = List.filled(3, cells)
  (first, last) = each((0, 0), (0, 1), (0, 2), (1, 2))
  for at in [first, last] {
    column = headings.find(each("name", "owner")) else panic("each header has both")
    rows[at][column] = each(Stray.all).applied_to(rows[at][column])
  }

  ending = each("\n", "\r\n")
  text = header + ending + rows.map(row => row.join(",") + ending).join("")
  entries = read_entries(text, :existing) catch e {
    expect first + 2 <= e.line <= last + 2
    return
  }

  expect entries.map(entry => entry.line) == [2, 3, 4]
}

test "a blank name goes to review" {
  expect read_entries("name,owner\n,Ann\n", :application)[0].name.needs_review()
}

test "a letter is a character or a code point" {
  expect read_table("letter,lookalike\na,{each("а", "U+0430", "u+430")}\n").links
    == [Link { left: ['a'], right: ['а'], line: 2 }]
}

test "either cell can be a sequence of two to four characters or code points" {
  (cell, letters) = each(
    ("rn", "rn"),
    (" гпгп ", "гпгп"),
    ("Uu", "Uu"),
    ("U+0072 U+006E", "rn"),
    ("u+72 U+6e u+0049 U+433", "rnIг"),
  )
  sequence = letters.char_list()
  expect read_table("letter,lookalike\nm,{cell}\n{cell},m\n").links == [
    Link { left: ['m'], right: sequence, line: 2 },
    Link { left: sequence, right: ['m'], line: 3 },
  ]
}

test "a cell that isn't a letter or a sequence is refused" {
  cell = each(
    "",
    "U+",
    "U+D800",
    "U+110000",
    "U+FFFFFFFFFFFFFFFFF",
    "U+-41",
    "u+rn",
    "rnrnr",
    "U+72 U+6E U+72 U+6E U+72",
    "U+72  U+6E",
    "U+72\tU+6E",
    "U+72U+6E",
    "U+72 6E",
    "U+72 n",
    "r U+6E",
  )
  expect read_table("letter,lookalike\nm,{cell}\n") fails InvalidRow { line: 2, .. }
}

fn refusal_of(rows: Str) -> Text {
  _ = read_table("letter,lookalike\n{rows}") catch e { return "line {e.line}: {e.message}" }
  "accepted"
}

expect refusal_of("l,1\nrn,nn") == "line 3: only one cell of a row can be a sequence"
expect refusal_of("m,r.n") == "line 2: the sequence r.n has a dot"

expect refusal_of("m,U+72 U+202E")
  == "line 2: the sequence r<U+202E> has U+202E, which doesn't belong in a host name"

expect refusal_of("n,ri\nm,rn")
  == "line 3: the sequence rn has n, which itself has the sequence ri on line 2"

test "either cell is refused if normalizing would change it, with what it would become" {
  (cell, change) = each(
    ("\u{b5}", "U+00B5 to U+03BC"),
    ("ﬁ", "U+FB01 to U+0066 U+0069"),
    ("U+212A", "U+212A to U+004B"),
    ("rｎ", "U+0072 U+FF4E to U+0072 U+006E"),
    ("U+00A0", "U+00A0 to U+0020"),
    ("J\u{30c}", "U+006A U+030C to U+01F0"),  // Only the small letter joins this accent.
  )
  expect refusal_of("l,1\n{each("m,{cell}", "{cell},m")}")
    == "line 3: today's normalizing (NFKC) would change {change}"
}

test "either cell is refused if it's one character that a host name can't hold" {
  cell = each("U+003F", "U+005F", "U+0020", "U+000A", "U+00AD", "U+2800", "U+10FFFF")
  expect refusal_of(each("a,{cell}", "{cell},a", "{cell},rn"))
    == "line 2: {cell} doesn't belong in a host name"
}

test "a lone dot is allowed, as are a hyphen, a mark and a letter that only the codec changes" {
  cell = each(".", "U+002E", "-", "U+0308", "ß", "ς", "I", "U+03BC", "U+0451")
  expect refusal_of(each("a,{cell}", "{cell},a")) == "accepted"
}

test "the starter table catches well-known lookalikes, and keeps plain letters apart" {
  starter = read_table(starter_table)
  (real, fake) = each(
    ("apple", "xn--80ak6aa92e"),
    ("paypal", "PAYPA1"),
    ("google", "g0οgIe"),
    ("microsoft", "rnicrosoft"),
    ("walmart", "vvalmart"),
    ("dropbox", "clropbox"),
  )
  expect starter.shape(Name.read(real).letters) == starter.shape(Name.read(fake).letters)

  alphabet = "abcdefghjklmnopqrstuvwxyz23456789-."  // The table links i to l on purpose.
  expect Set.of(alphabet.chars.map(letter => starter.shape([letter]))).size == alphabet.size
}

test "an owner that can't be seen is blank" {
  owner = each("\u{200b}", "\u{feff}", "\u{ad}", "\u{200e} \u{200e}", "\u{3164}", "\u{2800}", "\0")
  expect rows_of("name,owner\na.com,{owner}\n") fails InvalidRow { line: 2, .. }
}

test "an owner is read in NFC" {
  owner = each("Müller", "Nguyễn", "한국")
  expect rows_of("name,owner\na.com,{each(owner, unicode.nfd(owner))}\n") == ["2|a.com|{owner}"]
}

test "an owner is otherwise kept as it's written" {
  owner = each("MÜLLER", "Ｍüller", "Proﬁt²", "Mül\u{ad}ler", "N/A")
  expect rows_of("name,owner\na.com,{owner}\n") == ["2|a.com|{owner}"]
}

// Each way to spoil a file that would do both as names and as a table.
table Flaw        | row: Str                             | is_header: Bool {
  no_owners       | "note,name,ownr,letter,lookalike"    | true
  no_letters      | "note,name,owner,leter,lookalike"    | true
  names_twice     | "name,name,owner,letter,lookalike"   | true
  letters_twice   | "letter,name,owner,letter,lookalike" | true
  quote_in_header | "no\"te,name,owner,letter,lookalike" | true
  short_row       | "\"x\ny\",a.com,Ann,l"               | false
  unclosed_quote  | "x,a.com,Ann,l,\"1"                  | false
  blank_owner     | "\"x\ny\",a.com,,l,1"                | false
  broken_name     | "\"x\ny\",\"a\n.com\",Ann,l,1"       | false
  empty_cell      | "\"x\ny\",a.com,Ann,l,"              | false
  dead_cell       | "\"x\ny\",a.com,Ann,u,U+00B5"        | false
  unfit_cell      | "\"x\ny\",a.com,Ann,a,?"             | false
  two_sequences   | "\"x\ny\",a.com,Ann,rn,nn"           | false
  nested_sequence | "\"x\ny\",a.com,Ann,m,mm"            | false
}

type Gap = Int where 0 <= it <= 3

test "any refusal gives the line that the faulty row or header starts on" (
  above_header: Gap,
  between_rows: List<Gap>,
  has_byte_order_mark: Bool,
  has_crs: Bool,
) {
  flaw = each(Flaw.all)
  var text = (if has_byte_order_mark { "\u{feff}" } else { "" }) + "\n".repeat(above_header)
  if not flaw.is_header {
    text.add("note,name,owner,letter,lookalike\n")
    for gap in between_rows {
      text.add("\"{"x\n".repeat(gap)}\",a.com,Ann,l,1\n{"\n".repeat(gap)}")
    }
  }

  line = text.count("\n") + 1
  text.add("{flaw.row}\nx,b.com,Bob,o,0\n")
  expect line_of_refusal(if has_crs { text.replace("\n", "\r\n") } else { text }) == line
}

fn line_of_refusal(text: Str) -> Int? {
  _ = read_entries(text, :existing) catch e { return e.line }
  _ = read_table(text) catch e { return e.line }
  none
}
