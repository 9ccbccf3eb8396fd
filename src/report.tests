import unicode
import ./names { Name }
import ./rewriting { Model, Rule, ShortWord, Word, chars_of }
import ./samples {
  Letter, Owner, Row, Sample, applied, entries_of, existing, generated_table, model_distance,
  model_verdict, row_texts, table_of,
}

// Each entry's line is its position in `entries`, from 1.
fn report_of(entries: [Entry]) -> Text {
  numbered = List.filled_by(entries.size, index => Entry { ..entries[index], line: index + 1 })
  confusables = table_of(["l1", "1I", "aа", "ßβ"])
  render(groups.group_by_shape(numbered, confusables), confusables)
}

test "a report has each section, with different owners first" {
  report = report_of([
    existing("lamp.org", "Cy"),
    existing("ill.net", "Di"),
    existing("lil.net", "Ed"),
    existing("mall.com", "Ann"),
    existing("unrelated.com", "Ann"),
    applied("fresh.com", "Bob"),
    applied("1amp.org", "Cy"),
    applied("xn--mil-6cd.com", "Bob"),
    applied("faß.de", "Flo"),
  ])
  expect report == """
    Compared 4 applications and 5 existing names. Of the applications:
          1 FLAGGED: could pass for someone else's name
          1 NEEDS REVIEW: not cleared, and not accused
          1 clear: only resembles its owner's names
          1 clear: resembles no other name

    == Different owners ==

    A group of 2 names like mall.com
      m[a][l]l.com
        existing name on line 4, owner "Ann"
      m[а][i]l.com
        application on line 8, owner "Bob", written xn--mil-6cd.com
        FLAGGED: could pass for someone else's name
        compared with mall.com, owner "Ann":
          letter 2 is а (U+0430 Cyrillic)
            like a (U+0061 Latin), by table line 4
          letter 3 is i (U+0069 Latin)
            like 1 (U+0031), by table line 3, which pairs 1 with I
            like l (U+006C Latin), by table line 2

    == Different owners, among existing names only ==

    A group of 2 names like ill.net
      [i][l]l.net
        existing name on line 2, owner "Di"
      [l][i]l.net
        existing name on line 3, owner "Ed"
        compared with ill.net, owner "Di":
          letter 1 is l (U+006C Latin)
            like 1 (U+0031), by table line 2
            like i (U+0069 Latin), by table line 3, which pairs 1 with I
          letter 2 is i (U+0069 Latin)
            like 1 (U+0031), by table line 3, which pairs 1 with I
            like l (U+006C Latin), by table line 2

    == Needs review ==
    These names couldn't be confirmed, which is no sign of fraud. The codec follows the naming rules
    of 2003, so it fails some names that are valid today.

      faß.de
        application on line 9, owner "Flo"
        label "faß" came back from the codec as "fass"

    == One owner ==

    A group of 2 names like lamp.org
      [l]amp.org
        existing name on line 1, owner "Cy"
      [1]amp.org
        application on line 7, owner "Cy"
        clear: only resembles its owner's names
        compared with lamp.org, owner "Cy":
          letter 1 is 1 (U+0031)
            like l (U+006C Latin), by table line 2

    == Applications with no lookalike ==
      fresh.com
        application on line 6, owner "Bob"

    """
}

test "a flagged application is compared with the other owner's name, and not its own" {
  report = report_of([existing("l.com", "Ann"), existing("1.com", "Bob"), applied("i.com", "Ann")])
  expect report.contains("else's name\n    compared with 1.com, owner \"Bob\":\n")
}

test "two applications for one name are each shown the other" {
  report = report_of([applied("a.com", "Ann"), applied("A.com", "Bob")])
  expect report.contains(
    "else's name\n    has the same letters as a.com, owner \"{each("Ann", "Bob")}\"\n"
  )
}

test "a doubtful name in a group is sent for review there too, and isn't flagged" {
  report = report_of([existing("faβ.de", "Ann"), applied("faß.de", "Bob")])
  expect report.contains("  fa[ß].de\n    application on line 2, owner \"Bob\"\n    NEEDS REVIEW")
  expect report.contains("== Needs review ==") and not report.contains("\n    FLAGGED")
  expect report.ends_with("\n    is in the group of 2 names like faβ.de\n")
}

test "a doubtful name is shown what it would pass for under the old rules" {
  entries = [existing("paypal.com", "Ann"), applied("pay\u{ad}pa1.com", "Bob")]
  expect report_of(entries)
    .ends_with("read another way, looks like paypal.com (existing name on line 1, owner \"Ann\")\n")
  expect report_of(entries + [existing("paypai.com", "Cy")])
    .ends_with("read another way, looks like the group of 2 names like paypal.com\n")
}

test "a doubtful name isn't said to look like itself" {
  confusables = table_of(["σς"])
  report = render(groups.group_by_shape([applied("βόλος.gr", "Bob")], confusables), confusables)
  expect report.ends_with("came back from the codec as \"βόλοσ\"\n")
}

test "a sound application under review is shown the name that put it there" {
  report = report_of([existing("faß.de", "Ann"), applied("fass.de", "Bob")])
  expect report.contains(
    "\"Bob\"\n    looks like another reading of faß.de (existing name on line 1, "
  )
  expect not report.contains("== Applications with no lookalike ==")
}

test "a very long row whose second reading is like another's is referred to by its line" {
  report = report_of([applied("ßss.de", "Bob"), existing("ssß.de", "M".repeat(1000))])
  expect report.contains(
    "\n    read another way, looks like another reading of the existing name on line 2\n\n"
  )
}

test "an entry that already leads to the first name that's read alike isn't shown the next" {
  report = report_of([applied("ßl.de", "Ann"), applied("ß1.de", "Bob"), applied("ｓsl.de", "Cy")])
  expect report.count("looks like another reading of") == 1
  expect report.ends_with("another reading of ßl.de (application on line 1, owner \"Ann\")\n")
}

test "pointing to one name that's read alike doesn't hide an existing one, which comes first" {
  entries = [existing("ｏ", "Ann"), applied("ᵒ", "Bob"), existing("ᵒ", "Bob")]
  confusables = table_of(["ｏo"])
  report = render(groups.group_by_shape(entries, confusables), confusables)
  expect report.contains("another way, looks like another reading of ᵒ (existing name on line ")
}

test "an existing name that fails the round trip is listed for review" {
  expect report_of([existing("a..com", "Ann")]).contains("owner \"Ann\"\n    label \"\" is empty\n")
}

test "a name under review is shown each of its doubts" {
  long = "a".repeat(64)
  expect report_of([applied("ß..{long}.a_b.ok.ς", "Ann")]).ends_with("""
        label "ß" came back from the codec as "ss"
        label "" is empty
        label "{long}" is longer than DNS allows
        label "a<U+005F>b" has U+005F, which doesn't belong in a host name
        label "ς" came back from the codec as "σ"

    """)
}

test "what a styled letter is read as can't forge the report's marks" {
  expect report_of([applied("🄟aypal.com", "Ann")])
    .ends_with("label \"🄟aypal\" is read as \"<U+0028>p<U+0029>aypal\" by today's rules\n")
}

test "every application is in the report, whatever it holds" (rows: List<(Text, Text)>) {
  report = report_of(rows.map(((name, owner)) => applied(name, owner)))
  for line in 1..=rows.size { expect report.contains("\n    application on line {line}, ") }
  expect not report.chars.any(shown => shown != '\n' and shown.is_unsafe_to_print())
}

test "a stranger's text is escaped wherever the report repeats it" {
  evil = each("\n", "\r", "\u{1b}", "\"", "<", "\u{202e}", "\u{2028}")
  entries = [
    existing("l{evil}x.com", "Ann{evil}x"),
    applied("{evil}{evil}x.com", "Bob{evil}x"),  // This is compared with the one above.
    applied("L{evil}X.com", "Cy{evil}x"),        // This has the same letters.
    existing("ss.{evil}x", "Di{evil}x"),
    applied("ß.{evil}x", "Ed{evil}x"),  // The codec reads this as the one above.
    applied("ß{evil}x.de", "Flo{evil}x"),
    existing("faß.de", "Gus{evil}x"),
    applied("fass.de", "Hal{evil}x"),
    applied("fresh.com", "Ida{evil}x"),
  ]
  confusables = table_of(["L{evil}"])
  report = render(groups.group_by_shape(entries, confusables), confusables)
  for place in [
    "compared with", "same letters", "which pairs", "another way", "reading of", "no lookalike",
  ] {
    expect report.contains(place)
  }

  expect not report.contains("{evil}x") and not report.contains("{evil}X")
  expect not report.contains("[{evil}]") and not report.contains("{evil} (U+")
  expect not report.contains("pairs L with {evil}\n")
  expect not report.chars.any(shown => shown != '\n' and shown.is_unsafe_to_print())
}

test "a very long owner isn't repeated for each name in its group" {
  owner = "M".repeat(10_000)
  report = report_of([applied("a.com", owner)] + List.filled(20, applied("a.com", "Bob")))
  expect report.count(owner) == 1
  expect report.count("\n    has the same letters as the application on line 1\n") == 20
}

test "a letter is marked and explained, however late it comes in the name and in the group" {
  names = List.filled_by(60, at => "l".repeat(at) + "1" + "l".repeat(59 - at))
  report = report_of([existing("l".repeat(60), "Ann")] + names.map(name => applied(name, "Bob")))
  for at in 0..60 {
    expect report.contains("\n  {"[l]".repeat(at)}[1]{"[l]".repeat(59 - at)}\n")
    expect report.contains(
      "\n      letter {at + 1} is 1 (U+0031)\n        like l (U+006C Latin), by table line 2\n"
    )
  }
}

// The rest of this file reads a generated report as the reviewer would, and checks it against the
// samples and the table's rows. It uses none of the functions that wrote the report.

// A line of the report, and the lines that belong to it.
data Block { head: Text, body: List<Text> }

fn blocks(lines: [Text], is_head: fn(Str) -> Bool) -> List<Block> {
  var found = List<Block>()
  for line in lines {
    if is_head(line) {
      found.push(Block { head: line.trim(), body: [] })
    } else if not found.is_empty() and not line.is_empty() {
      found[found.size - 1].body.push(line)
    }
  }

  found
}

fn Block.indented(self, spaces: Int) -> List<Block> {
  blocks(@body, line => line.size - line.trim_start().size == spaces)
}

fn number_after(words: Str, line: Str) -> Int {
  (_, some(rest)) = line.cut_text(words) else panic("the line has a number")
  rest.cut(',').0.to_int() else panic("the line has a number")
}

// The position of the sample that a name's block is about.
fn Block.position(self) -> Int { number_after(" on line ", @body[0]) - 1 }

data Scene { rows: List<Row>, samples: List<Sample> }

fn report_block(entries: [Entry], confusables: Table) -> Block {
  text = render(groups.group_by_shape(entries, confusables), confusables)
  Block { head: "", body: text.lines().map(line => copy line) }
}

fn Block.sections(self) -> List<Block> { blocks(@body, line => line.starts_with("== ")) }

fn Scene.report(self) -> Block { report_block(entries_of(@samples), generated_table(@rows)) }

fn Scene.positions_where(self, is_chosen: fn(Sample) -> Bool) -> List<Int> {
  List.filled_by(@samples.size, at => Int(at)).filter(at => is_chosen(@samples[at]))
}

// The verdict that the reviewer should see beside a name, if any.
fn Scene.verdict(self, sample: Sample) -> Verdict? {
  if sample.kind == :existing and sample.ending.passes { return none }
  model_verdict(sample, @samples, @rows)
}

table verdict_line(verdict: Verdict) -> Str {
  :flagged        => "FLAGGED: could pass for someone else's name"
  :needs_review   => "NEEDS REVIEW: not cleared, and not accused"
  :own_names_only => "clear: only resembles its owner's names"
  :no_lookalike   => "clear: resembles no other name"
}

test "each group shows its names, their marks, their verdicts and their chains" (scene: Scene) {
  for group in blocks(
    scene.report().body,
    line => line.starts_with("A group of ") or line.starts_with("== "),
  ) {
    if group.head.starts_with("== ") { continue }
    names = group.indented(2)
    members = names.map(name => scene.samples[name.position()])
    expect names.map(name => name.position())
      == scene.positions_where(other => members[0].resembles(other, scene.rows))
    expect group.head
      == "A group of {members.size} names like {Text.from_chars(members[0].letters())}"

    for at, member in members {
      expect names[at].head == with_marks(member, members)

      var details = names[at].indented(4)
      origin_line = details.remove(0).head
      expect origin_line.starts_with(
        if member.kind == :application { "application " } else { "existing name " }
      )
      expect origin_line.contains(", owner \"{member.owner.text}\"")
      if scene.verdict(member) is some(verdict) {
        expect details.remove(0) == Block { head: verdict_line(verdict), body: [] }
      }

      rival = members.first_where(other => other.owner != member.owner)
      if rival is some(other) and member.kind == :application and member.owner == members[0].owner {
        scene.check_comparison(details, member, other)
      } else if at > 0 {
        scene.check_comparison(details, member, members[0])
      } else {
        expect details == []
      }
    }
  }
}

fn with_marks(sample: Sample, group: [Sample]) -> Text {
  var text = ""
  for at, letter in sample.letters() {
    is_shared = group.all(other => other.letters()[at] == letter)
    text.add(if is_shared { "{letter}" } else { "[{letter}]" })
  }

  text
}

fn Scene.check_comparison(self, details: [Block], sample: Sample, other: Sample) {
  (letters, goals) = (sample.letters(), other.letters())
  other_name = "{Text.from_chars(goals)}, owner \"{other.owner.text}\""
  if letters == goals {
    expect details == [Block { head: "has the same letters as {other_name}", body: [] }]
    return
  }

  expect details.map(detail => detail.head) == ["compared with {other_name}:"]
  chains = details[0].indented(6)
  differing = List.filled_by(letters.size, at => at).filter(at => letters[at] != goals[at])
  expect chains.size == differing.size
  for index, at in differing {
    expect chains[index].head.starts_with("letter {at + 1} is {with_code(letters[at])}")
    @check_chain(chains[index].body, letters[at], goals[at])
  }
}

fn with_code(letter: Char) -> Text { "{letter} (U+{Int(letter).hex(4).upper_ascii()}" }

fn letter_of(cell: Char) -> Letter? {
  Letter.all.first_where(letter => cell == letter.char or cell == letter.capital)
}

// Looks up each step's line in the table, and follows it.
fn Scene.check_chain(self, steps: [Text], from: Char, to: Char) {
  var reached = from
  for step in steps {
    cells = row_texts(@rows)[number_after(", by table line ", step) - 2].char_list()
    ends = cells.map(cell => letter_of(cell)?.char else cell)
    expect ends.has(reached)
    reached = if ends[0] == reached { ends[1] } else { ends[0] }
    expect step.trim().starts_with("like {with_code(reached)}")
    expect step.ends_with(", which pairs {cells[0]} with {cells[1]}") == (ends != cells)
  }

  expect reached == to
  if (letter_of(from), letter_of(to)) is (some(start), some(goal)) {
    expect model_distance(@rows, start, goal) == steps.size
  }
}

test "with sequences, each difference is in brackets and has a chain of the table's rows" (
  rules: List<Rule>,
  original: ShortWord,
  disguises: [List<u8>; 3],
) {
  model = Model.accepting(each(rules, rewriting.tangled_rules() + rules))
  words = disguises.map(choices => model.disguised(original, choices))
  entries = words.map(word => existing(spelling(word), "Ann"))
  sections = report_block(entries, Table(model.links())).sections()
  expect sections.map(section => section.head) == ["== One owner =="]

  names = sections[0].indented(2)
  cut_words = words.map(word => model.pieces(word, words))
  expect names.map(name => name.head) == cut_words.map(own => with_brackets(own, cut_words))
  for at in 1..words.size {
    check_differences(model, names[at].indented(6), words[at], words[0])
  }
}

fn spelling(word: [Letter]) -> Text { Text.from_chars(chars_of(word)) }

fn with_brackets(own: [Word], group: [List<Word>]) -> Text {
  var text = ""
  for at, piece in own {
    text.add(
      if group.all(other => other[at] == piece) { spelling(piece) } else { "[{spelling(piece)}]" }
    )
  }

  text
}

fn check_differences(model: Model, take shown: List<Block>, word: Word, other: Word) {
  goals = model.pieces(other, [word])
  var end = 0
  for at, piece in model.pieces(word, [other]) {
    (goal, first) = (goals[at], end + 1)
    end += piece.size
    if piece == goal { continue }

    block = shown.remove(0)
    if (piece, goal) is ([from], [to]) and model.distance(from, to) is some(distance) {
      expect block.head == "letter {first} is {with_codes(piece)}" and block.body.size == distance
    } else {
      subject = if first == end { "letter {first} is" } else { "letters {first}-{end} are" }
      expect block.head == "{subject} {spelling(piece)}, in place of {spelling(goal)}"
    }

    // A line doesn't say where its row is used, so this follows it from each place that it fits.
    var reached = Set.of([piece])
    for line in block.body {
      change = read_step(model, line.trim(), block.head.contains("in place of"))
      reached =
        Set.of(reached.keys().flat_map(each => rewriting.replacements(each, change.0, change.1)))
    }

    expect reached.has(goal)
  }
}

// Checks a line of a chain against the row that it names, and returns what it changes into what.
fn read_step(model: Model, line: Str, shows_both: Bool) -> (Word, Word) {
  number = number_after(", by table line ", line)
  rule = model.rules[number - 2]
  cells = rule.cells()
  has_capital = cells.any(cell => cell != unicode.lower(cell))
  pairing = if has_capital { ", which pairs {cells[0]} with {cells[1]}" } else { "" }
  rule.directions().first_where(((from, to)) => {
    subject = if shows_both { "{with_codes(from)} is " } else { "" }
    line == "{subject}like {with_codes(to)}, by table line {number}{pairing}"
  }) else panic("the line says what its row does")
}

fn with_codes(word: [Letter]) -> Text {
  "{spelling(word)} ({word.map(letter => code_of(letter)).join(", ")})"
}

table code_of(letter: Letter) -> Str {
  :a          => "U+0061 Latin"
  :cyrillic_a => "U+0430 Cyrillic"
  :alpha      => "U+03B1 Greek"
  :l          => "U+006C Latin"
  :one        => "U+0031"
  :i          => "U+0069 Latin"
}

const headings: List<Text> = [
  "== Different owners ==",
  "== Different owners, among existing names only ==",
  "== Needs review ==",
  "== One owner ==",
  "== Applications with no lookalike ==",
]

// Whether the sample belongs under each of `headings`.
fn Scene.places(self, sample: Sample) -> List<Bool> {
  alike = @samples.filter(other => sample.resembles(other, @rows))
  has_rival = alike.any(other => other.owner != sample.owner)
  has_application = alike.any(other => other.kind == :application)
  [
    has_rival and has_application,
    has_rival and not has_application,
    @verdict(sample) == :needs_review,
    not has_rival and alike.size > 1,
    @verdict(sample) == :no_lookalike,
  ]
}

test "the sections are in order, and each has just its own names" (scene: Scene) {
  var sections = scene.report().sections()
  for index, title in headings {
    expected = scene.positions_where(sample => scene.places(sample)[index])
    if expected.is_empty() { continue }
    next = sections.remove(0)
    expect next.head == title
    expect next.indented(2).map(name => name.position()).sorted() == expected
  }

  expect sections == []
}

test "each name under review is shown the reason" (scene: Scene) {
  sections = scene.report().sections()
  review = sections.first_where(each => each.head == "== Needs review ==") else return
  for name in review.indented(2) {
    sample = scene.samples[name.position()]
    expect name.head == Text.from_chars(sample.letters())
    reason = match sample.ending {
      :changed => "    label \"ß\" came back from the codec as \"ss\""
      :refused => "    label \"xn--ss-\" was refused by the codec: "
      :styled => "    label \"s🅂\" is read as \"ss\" by today's rules"
      :marked => "    label \"ss\u{17d2}\" has U+17D2, a mark that doesn't belong to its letter"
      :plain | :beta => "    looks like another reading of "
    }

    expect name.body.any(line => line.starts_with(reason))
  }
}

test "the summary counts each verdict" (scene: Scene) {
  lines = scene.report().body
  applications = scene.samples.filter(sample => sample.kind == :application)
  expect lines[0].starts_with("Compared {applications.size} application")
  expect lines[0].contains(" and {scene.samples.size - applications.size} existing name")
  for index, verdict in Verdict.all {
    count = applications.count(sample => scene.verdict(sample) == verdict)
    expect lines[index + 1].trim() == "{count} {verdict_line(verdict)}"
  }
}

// Names of one letter, where the table may link a letter to what the codec makes of it.
table Glyph   | char: Char | as_read: Char {
  sigma       | 'σ'        | 'σ'
  final_sigma | 'ς'        | 'σ'
  o           | 'o'        | 'o'
  wide_o      | 'ｏ'       | 'o'
  raised_o    | 'ᵒ'        | 'o'
}

test "a doubtful name is pointed to the other names that its reading resembles, and to no others" (
  rows: List<(Glyph, Glyph)>,
  glyphs: List<Glyph>,
) {
  texts = rows.map(((left, right)) => "{left.char}{right.char}")
  confusables = table_of(texts.map(text => text[..]))
  entries =
    List.filled_by(glyphs.size, at => Entry { ..applied("{glyphs[at].char}", "Ann"), line: at + 1 })
  sections = report_block(entries, confusables).sections()
  review = sections.first_where(each => each.head == "== Needs review ==") else return
  for name in review.indented(2) {
    glyph = glyphs[name.position()]
    shape = confusables.shape([glyph.as_read])
    alike = glyphs.filter(other => confusables.shape([other.char]) == shape)
    pointers = name.body.filter(line => line.starts_with("    read another way, looks like "))

    // The name's own group is no news.
    expect pointers.size == if alike.is_empty() or alike.has(glyph) { 0 } else { 1 }
    expect pointers.all(line => line.contains("like {alike[0].char}"))
  }
}

data GlyphName { glyph: Glyph, owner: Owner, kind: Kind }

type GlyphNames = List<GlyphName> where it.size <= 16

data GlyphScene { rows: List<(Glyph, Glyph)>, names: List<GlyphName> }

fn GlyphScene.links(self, a: Char, b: Char) -> Bool {
  var reached = Set.of([a])
  for _ in Glyph.all {
    for (left, right) in @rows {
      if reached.has(left.char) or reached.has(right.char) {
        reached.extend([left.char, right.char])
      }
    }
  }

  reached.has(b)
}

// The positions of other owners' names whose second readings look like this one's, existing first.
fn GlyphScene.read_alike(self, name: GlyphName) -> List<Int> {
  var found = List<Int>()
  for kind in [Kind.existing, :application] {
    for at, other in @names {
      if other.kind == kind
          and other.owner != name.owner
          and [name.glyph, other.glyph].all(glyph => glyph.as_read != glyph.char)
          and @links(name.glyph.as_read, other.glyph.as_read) {
        found.push(at)
      }
    }
  }

  found
}

// Whether a line of the report points to the name at this position, or to its group.
fn GlyphScene.leads_to(self, line: Str, at: Int) -> Bool {
  (_, some(first)) = line.cut_text(" names like ") else return line.contains(" on line {at + 1}, ")
  @links(first.char_list()[0], @names[at].glyph.char)
}

test "a name under review leads to the first other owner's name that's read alike, just once" (
  rows: List<(Glyph, Glyph)>,
  names: GlyphNames,
) {
  // A long table would link all the glyphs.
  scene = GlyphScene { rows: rows.first_items(each(0..4)), names }
  texts = scene.rows.map(((left, right)) => "{left.char}{right.char}")
  entries = List.filled_by(names.size, at => {
    name = names[at]
    Entry { ..existing("{name.glyph.char}", name.owner.text), kind: name.kind, line: at + 1 }
  })

  sections = report_block(entries, table_of(texts.map(text => text[..]))).sections()
  review = sections.first_where(each => each.head == "== Needs review ==") else return
  words = "    read another way, looks like another reading of "
  for block in review.indented(2) {
    var expected = block.body.filter(line => not line.starts_with(words))
    if scene.read_alike(names[block.position()]).first() is some(at)
        and not expected.any(line => scene.leads_to(line, at)) {
      other = names[at]
      kind = if other.kind == :existing { "existing name" } else { "application" }
      expected.push(
        "{words}{other.glyph.char} ({kind} on line {at + 1}, owner \"{other.owner.text}\")"
      )
    }

    expect block.body == expected
  }
}

test "however long one row is, it only makes its own listing longer" (scene: Scene) {
  var entries = entries_of(scene.samples)
  first = entries.first() else return
  entries[0] = each(
    Entry { ..first, owner: "M".repeat(1000) },
    Entry { ..first, name: Name.read(first.name.written + "\u{ad}".repeat(1000)) },
  )

  for section in report_block(entries, generated_table(scene.rows)).sections() {
    for name in section.indented(2) {
      if name.position() != 0 { expect name.body.all(line => line.size < 200) }
    }
  }
}
