// The reviewer's table of confusable letters, merged into sets by union-find. A set may also have a
// sequence of letters that passes for it.
part proofs/confusables

import graph
import ./letters { is_unfit, small }

// One letter, or a sequence of them.
pub type Cell = List<Char> where 1 <= it.size <= 4

// A row of the table, as the reviewer wrote it.
pub data Link { left: Cell, right: Cell, line: Size } where left.size == 1 or right.size == 1

// A row says that one small letter looks like one or more others, whichever cell comes first.
pub fn Link.letter(self) -> Char {
  small(if @left.size == 1 { @left[0] } else { @right[0] })
}

pub fn Link.lookalike(self) -> List<Char> {
  if @left.size == 1 { @right.map(small) } else { @left.map(small) }
}

fn Link.has_sequence(self) -> Bool { @left.size > 1 or @right.size > 1 }

// What a name reduces to. Its letters that have sequences are spelled out, and then each letter
// becomes the lowest code point that single-letter rows link it to, which is its root.
pub type Shape = List<Size>

pub type Table {
  pub readonly links: List<Link>,
  // This is indexed by code point, and ends at the highest one that has a cell to itself.
  roots: List<Size>,
  // This has a node for each of those code points, and an edge for each link.
  network: graph.Network,
  costs: List<u32>,            // Every link costs 1, so the cheapest chain is the shortest.
  sequences: Map<Size, Link>,  // For each root, the first row that gives its letters a sequence.
}
  claim every link in @links {
    link.has_sequence() or root(@roots, small(link.left[0])) == root(@roots, small(link.right[0]))
  }

  // Letters are merged if the table links them, and only then.
  claim every a: Char {
    every b: Char {
      (root(@roots, a) == root(@roots, b)) == are_linked(@links, Int(a), Int(b))
    }
  }

  // Each row's sequence matches the one that's kept for its letter, and needs no spelling out.
  claim every link in @links { is_settled(link, @roots, @sequences) }
  claim every key, link in @sequences {
    @links.has(link) and link.has_sequence() and root(@roots, link.letter()) == key
  }

spec fn is_settled(link: Link, roots: [Size], sequences: Map<Size, Link>) -> Bool {
  if not link.has_sequence() { return true }

  sequences.get(root(roots, link.letter())) is some(first)
    and roots_of(roots, first.lookalike()) == roots_of(roots, link.lookalike())
    and every letter in link.lookalike() {
      not is_unfit(letter) and not sequences.has(root(roots, letter))
    }
}

// Whether some chain of single-letter rows leads from one code point to the other. Such a chain
// either does without the last row, or crosses it once, in one direction or the other.
pub spec fn are_linked(links: [Link], a: Int, b: Int) -> Bool {
  last = links.last() else return a == b
  rest = links[..links.size - 1]
  if last.has_sequence() { return are_linked(rest, a, b) }

  left = Int(small(last.left[0]))
  right = Int(small(last.right[0]))
  are_linked(rest, a, b)
    or (are_linked(rest, a, left) and are_linked(rest, right, b))
    or (are_linked(rest, a, right) and are_linked(rest, left, b))
}

// A letter that's past the end of `roots` is in no single-letter row, so it's its own root.
fn root(roots: [Size], letter: Char) -> Size { roots.get(Int(letter)) else Int(letter) }

fn roots_of(roots: [Size], letters: [Char]) -> Shape { letters.map(letter => root(roots, letter)) }

// Why a table is refused. The sequence that's at fault is `link`'s.
pub data Fault { link: Link, reason: Reason }

pub type Reason =
  | unfit(character: Char)
  | second_sequence(first: Link)
  | nested(letter: Char, inner: Link)

// Whether this row has a sequence for the letter, or for one that single-letter rows link it to.
spec fn gives_a_sequence(link: Link, letter: Char, links: [Link]) -> Bool {
  link.has_sequence() and are_linked(links, Int(link.letter()), Int(letter))
}

spec fn match_letter_for_letter(a: [Char], b: [Char], links: [Link]) -> Bool {
  a.size == b.size and every at in 0..a.size { are_linked(links, Int(a[at]), Int(b[at])) }
}

spec fn is_acceptable(link: Link, links: [Link]) -> Bool {
  if not link.has_sequence() { return true }

  sequence = link.lookalike()
  every letter in sequence { not is_unfit(letter) }
    and every letter in sequence {
      every other in links { not gives_a_sequence(other, letter, links) }
    }
    and every other in links {
      if gives_a_sequence(other, link.letter(), links) {
        match_letter_for_letter(other.lookalike(), sequence, links)
      }
    }
}

pub fn Table.new(take links: List<Link>) -> Table {
  claim succeeds == every link in old links { is_acceptable(link, old links) }
  claim if succeeds { result.links == old links }

  var sets = graph.UnionFind.new(), edges = List<(Int, Int)>(), end: Size = 0
  for at, link in links {
    invariant every a: Int {
      every b: Int {
        (sets.smallest_in_set(a) == sets.smallest_in_set(b)) == are_linked(links[..at], a, b)
      }
    }

    invariant every a: Int {
      if a >= end { sets.smallest_in_set(a) == a } else { sets.smallest_in_set(a) < end }
    }

    // This follows from the first, but only after a long search.
    invariant every done in links[..at] {
      done.has_sequence()
        or sets.smallest_in_set(Int(small(done.left[0])))
          == sets.smallest_in_set(Int(small(done.right[0])))
    }

    // A row with a sequence merges nothing, so its edge leads back to its own letter.
    left = Int(link.letter())
    right = if link.has_sequence() { left } else { Int(small(link.right[0])) }
    _ = sets.union(left, right)
    edges.push((left, right))
    end = max(end, max(left, right) + 1)
  }

  network = graph.Network.undirected(end, edges) else panic("a table has at most 2^30 rows")
  roots = sets.labels(end)
  sequences = sequences_by_root(links, roots)
  proof settled_rows_are_acceptable(links, roots, sequences)
  for at, link in links {
    invariant every done in links[..at] { is_settled(done, roots, sequences) }

    if reason_to_refuse(link, roots, sequences) is some(reason) { fail Fault { link, reason } }
  }

  Table { links, roots, network, costs: List.filled(edges.size, u32(1)), sequences }
}

fn sequences_by_root(links: [Link], roots: [Size]) -> Map<Size, Link> {
  claim every link in links {
    if link.has_sequence() { result.has(root(roots, link.letter())) }
  }

  claim every key, link in result {
    links.has(link) and link.has_sequence() and root(roots, link.letter()) == key
  }

  var sequences = Map<Size, Link>()
  for link in links {
    if link.has_sequence() {
      _ = sequences.get_or_insert(root(roots, link.letter()), link)
    }
  }

  sequences
}

// A name only has one shape if each letter can be spelled out in just one way, and just once.
fn reason_to_refuse(link: Link, roots: [Size], sequences: Map<Size, Link>) -> Reason? {
  claim (result is none) == is_settled(link, roots, sequences)

  if not link.has_sequence() { return none }

  sequence = link.lookalike()
  if sequence.first_where(is_unfit) is some(character) { return :unfit(character) }

  first = sequences[root(roots, link.letter())]
  if roots_of(roots, first.lookalike()) != roots_of(roots, sequence) {
    return :second_sequence(first)
  }

  letter = try sequence.first_where(each => sequences.has(root(roots, each)))
  :nested(letter, sequences[root(roots, letter)])
}

fn Table.sequence_row(self, letter: Char) -> read Link? { @sequences.get(root(@roots, letter)) }

// Puts its sequence in place of each letter that has one.
fn Table.spelled_out(self, name: [Char]) -> List<Char> {
  claim result == @spelling(name)

  var letters = List<Char>()
  letters.reserve(name.size)
  for letter in name {
    if @sequence_row(letter) is some(link) {
      letters.append(link.lookalike())
    } else {
      letters.push(letter)
    }
  }

  letters
}

// What `spelled_out` and `shape` return, for a name of any length.
spec fn Table.spelling(self, name: [Char]) -> [Char] {
  last = name.last() else return []
  @spelling(name[..name.size - 1])
    + if @sequence_row(last) is some(link) { link.lookalike() } else { [last] }
}

pub spec fn Table.shape_of(self, name: [Char]) -> [Size] {
  @spelling(name).map(letter => root(@roots, letter))
}

pub fn Table.shape(self, name: [Char]) -> Shape {
  claim result == @shape_of(name)

  roots_of(@roots, @spelled_out(name))
}

pub spec fn Table.offset_of(self, name: [Char], at: Int) -> Int {
  claim result >= 0

  if 0 <= at <= name.size { @shape_of(name[..at]).size } else { 0 }
}

pub spec fn Table.are_positions(self, name: [Char], positions: [Size?]) -> Bool {
  positions.size == @shape_of(name).size + 1
    and every at in 0..=name.size {
      @offset_of(name, at) < positions.size and positions[@offset_of(name, at)] == at
    }
    and every offset, position in positions {
      if position is some(at) { at <= name.size and @offset_of(name, at) == offset }
    }
}

// For each offset in a name's shape, from its start to its end, the same position in the name.
// That's none inside a letter that was spelled out.
pub fn Table.positions(self, name: [Char]) -> List<Size?> {
  claim @are_positions(name, result)

  var positions: List<Size?> = [0]
  positions.reserve(name.size + 1)
  for at, letter in name {
    invariant positions.size == @offset_of(name, at) + 1
    invariant every done in 0..=at {
      @offset_of(name, done) < positions.size and positions[@offset_of(name, done)] == done
    }

    invariant every offset, position in positions {
      if position is some(done) { done <= at and @offset_of(name, done) == offset }
    }

    proof offset_grows(self, name, at)
    if @sequence_row(letter) is some(link) { positions.grow_by(link.lookalike().size - 1, none) }
    positions.push(at + 1)
  }

  positions
}

spec data Chain { steps: List<Step> }

// Whether the table's rows can turn one name into the other, used anywhere and any number of times.
pub spec fn Table.links_names(self, a: [Char], b: [Char]) -> Bool {
  any chain: Chain { @is_chain(a, b, chain.steps) }
}

pub proof fn shapes_match_exactly_when_linked(confusables: Table, a: [Char], b: [Char]) {
  claim (confusables.shape_of(a) == confusables.shape_of(b)) == confusables.links_names(a, b)

  shapes_follow_links(confusables, a, b)
}

// This doesn't take `links_names` on trust. Names stay apart if one has a letter from a set that no
// row leads out of, where the other has a letter from outside it. A sequence there or earlier could
// bring other letters to that place.
pub proof fn unlinked_names_stay_apart(
  confusables: Table,
  a: [Char],
  b: [Char],
  at: Size,
  inside: [Int],
) {
  require every link in confusables.links {
    link.has_sequence()
      or inside.has(Int(small(link.left[0]))) == inside.has(Int(small(link.right[0])))
  }

  require at < a.size and at < b.size and inside.has(Int(a[at])) and not inside.has(Int(b[at]))
  require every letter in a[..at + 1] + b[..at + 1] { confusables.sequence_row(letter) is none }
  claim confusables.shape_of(a) != confusables.shape_of(b)

  links_stay_inside(confusables.links, inside, Int(a[at]), Int(b[at]))
  letter_keeps_its_place(confusables, a, at)
  letter_keeps_its_place(confusables, b, at)
}

// One use of a row, which puts the small letters of one of its cells in place of the other's.
pub data Step { link: Link, from: List<Char>, to: List<Char> }

spec fn Table.allows(self, step: Step) -> Bool {
  (left, right) = (step.link.left.map(small), step.link.right.map(small))
  @links.has(step.link)
    and ((step.from == left and step.to == right) or (step.from == right and step.to == left))
}

// Whether `steps` can turn one name into the other, using only rows of this table. Each step may
// be used anywhere in the name.
pub spec fn Table.is_chain(self, from: [Char], to: [Char], steps: [Step]) -> Bool {
  step = steps.last() else return from == to
  @allows(step) and any at in 0..=to.size - step.to.size {
    end = at + step.to.size
    to[at..end] == step.to
      and @is_chain(from, to[..at] + step.from + to[end..], steps[..steps.size - 1])
  }
}

// Whether single-letter rows link these small letters.
pub fn Table.links_letters(self, a: Char, b: Char) -> Bool { root(@roots, a) == root(@roots, b) }

// Returns a chain between two pieces that have the same shape. It spells out the letters of
// `from`, changes single letters, and then joins sequences into the letters of `to`.
pub fn Table.chain(self, from: [Char], to: [Char]) -> List<Step> {
  require @shape(from) == @shape(to)
  claim @is_chain(from, to, result)

  (letters, goals) = (@spelled_out(from), @spelled_out(to))
  spelling = from.map(letter => @to_sequence(letter))
  changing = List.filled_by(letters.size, at => @letter_chain(letters[at], goals[at]))
  joining = to.map(letter => @from_sequence(letter))
  proof stages_make_a_chain(self, from, to, spelling, changing, joining)
  spelling.flatten() + changing.flatten() + joining.flatten()
}

// Leads from a letter to its sequence, if it has one. That may be in another letter's row.
fn Table.to_sequence(self, letter: Char) -> List<Step> {
  claim @is_chain([letter], @spelling([letter]), result)

  link = @sequence_row(letter) else return []
  steps = @letter_chain(letter, link.letter())
  step = Step { link, from: [link.letter()], to: link.lookalike() }
  proof step_is_a_chain(self, step)
  steps + [step]
}

fn Table.from_sequence(self, letter: Char) -> List<Step> {
  claim @is_chain(@spelling([letter]), [letter], result)

  link = @sequence_row(letter) else return []
  step = Step { link, from: link.lookalike(), to: [link.letter()] }
  steps = @letter_chain(link.letter(), letter)
  proof chains_follow(self, step.from, step.to, [letter], [step], steps)
  [step] + steps
}

// Returns a shortest chain of single-letter rows between two small letters.
pub fn Table.letter_chain(self, from: Char, to: Char) -> List<Step> {
  require @links_letters(from, to)
  claim @is_chain([from], [to], result)

  if from == to { return [] }
  path = @network.shortest_path(Int(from), Int(to), @costs)
    else panic("only rows of the table merge letters")

  var steps = List<Step>(), reached = from
  for edge in path.edges {
    invariant @is_chain([from], [reached], steps)

    link = @links[edge]
    (left, right) = (small(link.left[0]), small(link.right[0]))
    if link.has_sequence() or (left != reached and right != reached) {
      panic("each row of a path begins where the last one ended")
    }

    letter = if left == reached { right } else { left }
    steps.push(Step { link, from: [reached], to: [letter] })
    reached = letter
  }

  if reached != to { panic("a path ends at its goal") }
  steps
}
