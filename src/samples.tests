// Helpers that the tests of several modules share.
import unicode
import ./confusables { Link, Table }
import ./entries { Entry, Kind }
import ./groups { Verdict }
import ./names { Name }

// Reads rows such as "l1" and "m,rn". The first is on line 2, below the header.
pub fn links_of(rows: [Str]) -> List<Link> {
  List.filled_by(rows.size, index => {
    row = rows[index].char_list()
    (left, right) = if row.find(',') is some(at) {
      (row[..at], row[at + 1..])
    } else {
      (row[..1], row[1..])
    }

    Link { left, right, line: index + 2 }
  })
}

pub fn table_of(rows: [Str]) -> Table {
  Table(links_of(rows)) catch _ { panic("a sample table has no fault") }
}

pub fn existing(name: Str, owner: Str) -> Entry {
  Entry { name: Name.read(name), owner, kind: :existing, line: 0 }
}

pub fn applied(name: Str, owner: Str) -> Entry {
  Entry { ..existing(name, owner), kind: :application }
}

// Every character that has this Unicode property.
pub fn characters_with(property: Str) -> List<Char> {
  ranges = unicode.property_ranges(property) else panic("Unicode has this property")
  ranges.chunks(2)
    .list()
    .flat_map(
      range => List.filled_by(range[1] - range[0] + 1, at => u32(range[0] + at)).filter_map(Char.of)
    )
}

// Generated tables and names use few letters, so that they often meet.
pub table Letter | char: Char | capital: Char {
  a              | 'a'        | 'A'
  cyrillic_a     | 'а'        | 'А'
  alpha          | 'α'        | 'Α'
  l              | 'l'        | 'L'
  one            | '1'        | '1'
  i              | 'i'        | 'I'
}

pub data CasedLetter { letter: Letter, is_capital: Bool }

pub fn CasedLetter.char(self) -> Char {
  if @is_capital { @letter.capital } else { @letter.char }
}

pub type Row = (CasedLetter, CasedLetter)

// The last row links two of the endings below.
pub fn row_texts(rows: [Row]) -> List<Text> {
  rows.map(((left, right)) => "{left.char()}{right.char()}") + ["ßβ"]
}

pub fn generated_table(rows: [Row]) -> Table {
  texts = row_texts(rows)
  table_of(texts.map(text => text[..]))
}

// A slow model with no union-find: how few rows lead from one letter to another, if any do.
pub fn model_distance(rows: [Row], from: Letter, to: Letter) -> Int? {
  var reached: List<Letter> = [from]
  for distance in 0..Letter.all.size {
    if reached.has(to) { return distance }
    before = copy reached
    for (left, right) in rows {
      if before.has(left.letter) { reached.push_unique(right.letter) }
      if before.has(right.letter) { reached.push_unique(left.letter) }
    }
  }

  none
}

// A name's last label. Those with the same `look` resemble each other.
pub table Ending | written: Str | letters: Str | look: Str    | passes: Bool | is_read_as_ss: Bool {
  plain          | "ss"         | "ss"         | "ss"         | true         | false
  beta           | "β"          | "β"          | "ß"          | true         | false
  changed        | "ß"          | "ß"          | "ß"          | false        | true
  refused        | "xn--ss-"    | "ss"         | "ss"         | false        | false
  styled         | "s🅂"         | "s🅂"         | "s🅂"         | false        | true
  marked         | "ss\u{17d2}" | "ss\u{17d2}" | "ss\u{17d2}" | false        | true
}

pub table Owner | text: Str {
  ann           | "Ann"
  bob           | "Bob"
  other_ann     | "ANN"
}

// A row of either file.
pub data Sample {
  first: CasedLetter,
  second: CasedLetter,
  ending: Ending,
  owner: Owner,
  kind: Kind,
}

pub fn Sample.written(self) -> Text { "{@first.char()}{@second.char()}.{@ending.written}" }

pub fn Sample.letters(self) -> List<Char> {
  "{@first.letter.char}{@second.letter.char}.{@ending.letters}".char_list()
}

// Each entry's line is its position in `samples`, from 1.
pub fn entries_of(samples: [Sample]) -> List<Entry> {
  List.filled_by(samples.size, index => {
    sample = samples[index]
    Entry {
      name: Name.read(sample.written()),
      owner: sample.owner.text,
      kind: sample.kind,
      line: index + 1,
    }
  })
}

fn Sample.starts_like(self, other: Sample, rows: [Row]) -> Bool {
  model_distance(rows, @first.letter, other.first.letter) is not none
    and model_distance(rows, @second.letter, other.second.letter) is not none
}

pub fn Sample.resembles(self, other: Sample, rows: [Row]) -> Bool {
  @ending.look == other.ending.look and @starts_like(other, rows)
}

// A slow model with no shapes or groups, which compares the sample with each of the others.
pub fn model_verdict(sample: Sample, samples: [Sample], rows: [Row]) -> Verdict {
  if not sample.ending.passes { return :needs_review }

  rivals = samples.filter(other => other.owner != sample.owner)
  if rivals.any(rival => sample.resembles(rival, rows)) { return :flagged }
  if sample.ending == :plain
      and rivals.any(rival => rival.ending.is_read_as_ss and sample.starts_like(rival, rows)) {
    return :needs_review
  }

  if samples.count(other => sample.resembles(other, rows)) > 1 {
    :own_names_only
  } else {
    :no_lookalike
  }
}
