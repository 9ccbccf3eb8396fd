// Generated tables with sequences, and a slow model that links names by trying their rows.
import ./confusables { Link }
import ./samples { CasedLetter, Letter, Row, links_of, model_distance }

pub type Word = List<Letter>
pub type ShortWord = List<Letter> where 1 <= it.size <= 3

pub fn chars_of(word: [Letter]) -> List<Char> { word.map(letter => letter.char) }

// A row that may have a sequence, in either of its cells.
pub data Rule { letter: CasedLetter, lookalike: CasedWord, is_reversed: Bool }

pub type CasedWord = List<CasedLetter> where 1 <= it.size <= 4

// The row's two cells, as they're written in the table.
pub fn Rule.cells(self) -> List<Text> {
  cells: List<Text> = ["{@letter.char()}", @lookalike.map(cased => "{cased.char()}").join("")]
  if @is_reversed { cells.reversed() } else { cells }
}

pub fn Rule.word(self) -> Word { @lookalike.map(cased => cased.letter) }

// What the row changes into what, each way round.
pub fn Rule.directions(self) -> List<(Word, Word)> {
  [([@letter.letter], @word()), (@word(), [@letter.letter])]
}

pub data Model { rules: List<Rule> }

pub fn Model.links(self) -> List<Link> {
  texts = @rules.map(rule => rule.cells().join(","))
  links_of(texts.map(text => text[..]))
}

// How few single-letter rows lead from one letter to another, if any do.
pub fn Model.distance(self, from: Letter, to: Letter) -> Int? {
  rows: List<Row> =
    @rules.filter_map(rule => if rule.lookalike is [only] { (rule.letter, only) } else { none })
  model_distance(rows, from, to)
}

fn Model.match_letter_for_letter(self, a: [Letter], b: [Letter]) -> Bool {
  if a.size != b.size { return false }
  for at, letter in a {
    if @distance(letter, b[at]) is none { return false }
  }

  true
}

pub fn Model.sequences_of(self, letter: Letter) -> List<Word> {
  @rules
    .filter(rule => rule.lookalike.size > 1 and @distance(letter, rule.letter.letter) is not none)
    .map(rule => rule.word())
}

// Whether this row's sequence is a reason to refuse the table.
pub fn Model.is_at_fault(self, rule: Rule) -> Bool {
  word = rule.word()
  word.size > 1
    and (@sequences_of(rule.letter.letter).any(other => not @match_letter_for_letter(word, other))
      or word.any(letter => not @sequences_of(letter).is_empty()))
}

// Most generated tables would be refused, so this leaves out each row that would cause that.
pub fn Model.accepting(rules: [Rule]) -> Model {
  var model = Model { rules: [] }
  for rule in rules {
    model.rules.push(rule)
    if model.rules.any(kept => model.is_at_fault(kept)) { _ = model.rules.pop() }
  }

  model
}

// Generated rows seldom meet as these do, with single-letter rows on both sides of a sequence, and
// a sequence that can overlap itself.
pub fn tangled_rules() -> List<Rule> {
  rows: List<(Letter, Word)> = [
    (:a, [:l, :i]),
    (:l, [:one]),
    (:cyrillic_a, [:a]),
    (:alpha, [:l, :l]),
  ]
  rows.map(((letter, word)) => Rule {
    letter: CasedLetter { letter, is_capital: false },
    lookalike: word.map(each => CasedLetter { letter: each, is_capital: false }),
    is_reversed: false,
  })
}

// Every word that's made by putting `to` in place of one `from`.
pub fn replacements(word: [Letter], from: [Letter], to: [Letter]) -> List<Word> {
  var found = List<Word>()
  for at in 0..word.size {
    if word[at..].strip_prefix(from) is some(rest) { found.push(word[..at] + to + rest) }
  }

  found
}

// Uses one row for each choice, wherever that choice falls.
pub fn Model.disguised(self, word: [Letter], choices: [u8]) -> Word {
  changes = @rules.flat_map(rule => rule.directions())
  var reached = copy word
  for choice in choices {
    options = changes.flat_map(((from, to)) => replacements(reached, from, to))
    if not options.is_empty() { reached = options[Int(choice) % options.size] }
  }

  reached
}

// Tries each row with a sequence, in both directions, wherever single-letter rows could make it
// fit.
pub fn Model.can_turn(self, from: [Letter], to: [Letter]) -> Bool {
  changes = @rules.filter(rule => rule.lookalike.size > 1).flat_map(rule => rule.directions())
  firsts = Letter.all.map(
    letter => Letter.all.first_where(other => @distance(letter, other) is not none) else letter
  )
  var reached: List<Word> = [standing_for(from, firsts)], tried = 0
  while tried < reached.size {
    for (before, after) in changes {
      for word in replacements(reached[tried], standing_for(before, firsts), after) {
        reached.push_unique(standing_for(word, firsts))
      }
    }

    tried += 1
  }

  reached.has(standing_for(to, firsts))
}

// The search keeps one word for all those that match it letter for letter.
fn standing_for(word: [Letter], firsts: [Letter]) -> Word {
  word.map(letter => firsts[Int(letter)])
}

// Cuts `word` after each of its beginnings that can turn into a beginning of all the others.
pub fn Model.pieces(self, word: [Letter], others: [Word]) -> List<Word> {
  var found = List<Word>(), start = 0
  for end in 1..=word.size {
    is_cut = others.all(
      other => List
        .filled_by(other.size, at => at + 1)
        .any(size => @can_turn(word[..end], other[..size]))
    )
    if is_cut {
      found.push(word[start..end])
      start = end
    }
  }

  found
}
