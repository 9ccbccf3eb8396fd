import ./display
import ./rewriting { Model, Rule, ShortWord, chars_of }
import ./samples { Letter, Row, generated_table, links_of, model_distance, table_of }

fn look_alike(rows: [Str], a: Str, b: Str) -> Bool {
  confusables = table_of(rows)
  confusables.shape(a.char_list()) == confusables.shape(b.char_list())
}

expect look_alike(["l1"], "paypal", "paypa1")
expect not look_alike(["l1"], "paypal", "paypai")
expect not look_alike(["l1"], "paypal", "paypall")
expect look_alike([], "paypal", "paypal") and not look_alike([], "l", "1")

test "a later row can join two sets" { expect look_alike(["ab", "cd", "db"], "ac", "ca") }

test "a capital in the table stands for its small letter" {
  expect look_alike(["Il"], "mail", "mall")
}

test "a capital in the table links nothing but its own small letter" {
  expect not look_alike(["Il"], "i", each("1", "j", "ı", "İ"))
  expect not look_alike(["\u{212a}x"], "k", "x")  // The Kelvin sign
  expect look_alike(["Σo"], "σ", "o") and not look_alike(["Σo"], "ς", "o")
}

test "the last code point can be in the table" {
  expect look_alike(["a\u{10ffff}"], "a", "\u{10ffff}")
}

test "two letters have one shape just when rows link them" (rows: List<Row>) {
  confusables = generated_table(rows)
  for a in Letter.all {
    for b in Letter.all {
      is_linked = model_distance(rows, a, b) is not none
      expect (confusables.shape([a.char]) == confusables.shape([b.char])) == is_linked
    }
  }
}

expect look_alike(["m,rn"], "microsoft", "rnicrosoft") and look_alike(["rn,m"], "mrn", "rnm")
expect not look_alike(["m,rn"], "m", "nr") and not look_alike(["m,rn"], "m", "r.n")
expect look_alike(["w,vv"], "vw", "wv") and not look_alike(["w,vv"], "vw", "ww")
expect look_alike(["m,rn", "м,rn"], "m", "м")
expect look_alike(["D,cI"], "d", "ci") and not look_alike(["D,cI"], "d", "cl")

test "single-letter rows work on both sides of a sequence, in any order" {
  rows: List<Str> = ["d,cl", "l1", "dԁ"]
  expect look_alike(each(rows, rows.reversed()), each("d", "ԁ"), each("cl", "c1"))
}

test "two names have one shape just when rows can turn one into the other" (
  rules: List<Rule>,
  a: ShortWord,
  other: ShortWord,
  choices: List<u8>,
) {
  model = Model.accepting(each(rules, rewriting.tangled_rules() + rules))
  confusables = Table(model.links())
  b = model.disguised(each(a, other, a.reversed()), choices)
  expect (confusables.shape(chars_of(a)) == confusables.shape(chars_of(b))) == model.can_turn(a, b)
}

test "a sequence can't hold a dot, or a character that a host name can't" {
  unfit = each('.', ' ', '_', '\u{2064}', '\u{a0}')
  expect Table(links_of([each("m,r{unfit}", "{unfit}rn,m")])) fails Fault { reason: :unfit(_), .. }

  // It's inputs.stet that checks a letter that's alone in its cell.
  expect look_alike(["{unfit},rn"], "{unfit}", "rn")
}

test "a letter can't have two sequences that differ" {
  rows = each<List<Str>>(
    ["m,rn", "m,nn"],
    ["m,rn", "M,rnn"],
    ["m,rn", "м,nn", "mx", "xм"],
    ["m,rn", "m,rn", "m,nr"],
  )
  expect Table(links_of(each(rows, rows.reversed()))) fails Fault {
    reason: :second_sequence(_),
    ..,
  }
}

expect look_alike(["d,cl", "d,c1", "l1"], "d", "c1") and look_alike(["m,rn", "RN,M"], "m", "rn")

test "a letter inside a sequence can't have one itself" {
  rows = each<List<Str>>(["m,mm"], ["m,rn", "n,ri"], ["w,vv", "vw"], ["m,rN", "nx", "x,ri"])
  expect Table(links_of(each(rows, rows.reversed()))) fails Fault { reason: :nested(_, _), .. }
}

test "a table is refused just when a sequence is at fault, and that row is named" (
  rules: List<Rule>,
  extra: Rule,
) {
  sound = Model.accepting(rules).rules
  model = Model { rules: each(rules, sound + [extra], [extra] + sound) }
  _ = Table(model.links()) catch fault {
    expect model.is_at_fault(model.rules[fault.link.line - 2])
    return
  }

  expect not model.rules.any(rule => model.is_at_fault(rule))
}

fn chain_text(rows: [Str], from: Char, to: Char) -> Text {
  table_of(rows)
    .letter_chain(from, to)
    .map(step => "{display.name(step.to)}{step.link.line}")
    .join(" ")
}

expect chain_text(["ab", "cd", "db"], 'a', 'c') == "b2 d4 c3"
expect chain_text(["ab", "cd", "db"], 'c', 'a') == "d3 b4 a2"
expect chain_text(["Il", "l1"], 'i', '1') == "l2 13"
expect chain_text([], 'a', 'a') == ""

test "a chain takes a row that union-find didn't need, if that's shorter" {
  expect chain_text(["ab", "bc", "cd", "da"], 'a', 'd') == "d5"
}

test "linked letters have a chain, and none is shorter" (rows: List<Row>) {
  confusables = generated_table(rows)
  for a in Letter.all {
    for b in Letter.all {
      distance = model_distance(rows, a, b) else continue
      expect confusables.letter_chain(a.char, b.char).size == distance
    }
  }
}

fn piece_chain_text(rows: [Str], from: Str, to: Str) -> Text {
  steps = table_of(rows).chain(from.char_list(), to.char_list())
  steps.map(step => "{display.name(step.from)}>{display.name(step.to)}:{step.link.line}").join(" ")
}

expect piece_chain_text(["l1", "d,cl"], "c1", "d") == "1>l:2 cl>d:3"
expect piece_chain_text(["l1", "CL,d"], "d", "c1") == "d>cl:3 l>1:2"
expect piece_chain_text(["m,rn", "м,rn"], "м", "m") == "м>rn:3 rn>m:2"

test "a chain spells out, changes letters and then joins, each from left to right" {
  expect piece_chain_text(["w,vv", "wx", "uv", "y,uu"], "uxy", "yxv")
    == "x>w:3 w>vv:2 y>uu:5 v>u:4 u>v:4 u>v:4 uu>y:5 vv>w:2 w>x:3"
}
