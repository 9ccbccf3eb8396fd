// Helpers that the tests of several modules share.
import ./confusables { Link, Table }
import ./groups { Entry }
import ./names { Name }

// Makes a table from rows such as "l1". The first is on line 2, below the header.
pub fn table_of(rows: [Str]) -> Table {
  var links = List<Link>()
  for index, row in rows {
    [left, right] = row.char_list() else panic("a row has two letters")
    links.push(Link { left, right, line: index + 2 })
  }

  Table(links)
}

pub fn existing(name: Str, owner: Str) -> Entry {
  Entry { name: Name.read(name), owner, kind: :existing, line: 0 }
}

pub fn applied(name: Str, owner: Str) -> Entry {
  Entry { ..existing(name, owner), kind: :application }
}

// Generated tables and names use few letters, so that they often meet.
pub table Letter | char: Char | capital: Char {
  a              | 'a'        | 'A'
  cyrillic_a     | 'а'        | 'А'
  alpha          | 'α'        | 'Α'
  l              | 'l'        | 'L'
  one            | '1'        | '1'
  i              | 'i'        | 'I'
}

pub data Cell { letter: Letter, is_capital: Bool }

pub fn Cell.char(self) -> Char {
  if @is_capital { @letter.capital } else { @letter.char }
}

pub type Row = (Cell, Cell)

pub fn generated_table(rows: [Row]) -> Table {
  texts = rows.map(((left, right)) => "{left.char()}{right.char()}")
  table_of(texts.map(text => text[..]))
}

// A slow model with no union-find: how few rows lead from one letter to another, if any do.
pub fn model_distance(rows: [Row], from: Letter, to: Letter) -> Int? {
  var reached: List<Letter> = [from]
  for distance in 0..Letter.all.size {
    if reached.has(to) { return distance }
    before = copy reached
    for (left, right) in rows {
      if before.has(left.letter) { reached.push_unique(right.letter) }
      if before.has(right.letter) { reached.push_unique(left.letter) }
    }
  }

  none
}
