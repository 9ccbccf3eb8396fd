// Checks the report's brackets and chains against a model of a table with sequences.
import unicode
import /src/confusables { Table }
import /src/rewriting { Model, Rule, ShortWord, Word, chars_of }
import /src/samples { Letter, existing }
import ./reader { Block, number_after, report_block }

test "with sequences, each difference is in brackets and has a chain of the table's rows" (
  rules: List<Rule>,
  original: ShortWord,
  disguises: [List<u8>; 3],
) {
  model = Model.accepting(each(rules, rewriting.tangled_rules() + rules))
  words = disguises.map(choices => model.disguised(original, choices))
  entries = words.map(word => existing(spelling(word), "Ann"))
  sections = report_block(entries, Table(model.links())).sections()
  expect sections.map(section => section.head) == ["== One owner =="]

  names = sections[0].indented(2)
  cut_words = words.map(word => model.pieces(word, words))
  expect names.map(name => name.head) == cut_words.map(own => with_brackets(own, cut_words))
  for at in 1..words.size {
    check_differences(model, names[at].indented(6), words[at], words[0])
  }
}

fn spelling(word: [Letter]) -> Text { Text.from_chars(chars_of(word)) }

fn with_brackets(own: [Word], group: [List<Word>]) -> Text {
  var text = ""
  for at, piece in own {
    text.add(
      if group.all(other => other[at] == piece) { spelling(piece) } else { "[{spelling(piece)}]" }
    )
  }

  text
}

fn check_differences(model: Model, take shown: List<Block>, word: Word, other: Word) {
  goals = model.pieces(other, [word])
  var end = 0
  for at, piece in model.pieces(word, [other]) {
    (goal, first) = (goals[at], end + 1)
    end += piece.size
    if piece == goal { continue }

    block = shown.remove(0)
    if (piece, goal) is ([from], [to]) and model.distance(from, to) is some(distance) {
      expect block.head == "letter {first} is {with_codes(piece)}" and block.body.size == distance
    } else {
      subject = if first == end { "letter {first} is" } else { "letters {first}-{end} are" }
      expect block.head == "{subject} {spelling(piece)}, in place of {spelling(goal)}"
    }

    // A line doesn't say where its row is used, so this follows it from each place that it fits.
    var reached = Set.of([piece])
    for line in block.body {
      change = read_step(model, line.trim(), block.head.contains("in place of"))
      reached =
        Set.of(reached.keys().flat_map(each => rewriting.replacements(each, change.0, change.1)))
    }

    expect reached.has(goal)
  }
}

// Checks a line of a chain against the row that it names, and returns what it changes into what.
fn read_step(model: Model, line: Str, shows_both: Bool) -> (Word, Word) {
  number = number_after(", by table line ", line)
  rule = model.rules[number - 2]
  cells = rule.cells()
  has_capital = cells.any(cell => cell != unicode.lower(cell))
  pairing = if has_capital { ", which pairs {cells[0]} with {cells[1]}" } else { "" }
  rule.directions().first_where(((from, to)) => {
    subject = if shows_both { "{with_codes(from)} is " } else { "" }
    line == "{subject}like {with_codes(to)}, by table line {number}{pairing}"
  }) else panic("the line says what its row does")
}

fn with_codes(word: [Letter]) -> Text {
  "{spelling(word)} ({word.map(letter => code_of(letter)).join(", ")})"
}

table code_of(letter: Letter) -> Str {
  :a          => "U+0061 Latin"
  :cyrillic_a => "U+0430 Cyrillic"
  :alpha      => "U+03B1 Greek"
  :l          => "U+006C Latin"
  :one        => "U+0031"
  :i          => "U+0069 Latin"
}
