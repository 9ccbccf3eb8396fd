// The reviewer's table of confusable letters, merged into sets by union-find.
import graph
import ./letters { small }

// A row of the table, as the reviewer wrote it.
pub data Link { left: Char, right: Char, line: Size }

// Whether this row says that these small letters look alike. A row works in both directions.
fn Link.joins(self, a: Char, b: Char) -> Bool {
  (small(@left) == a and small(@right) == b) or (small(@left) == b and small(@right) == a)
}

// What a name reduces to: for each letter, the lowest code point that it can be mistaken for.
pub type Shape = List<Size>

pub type Table {
  pub readonly links: List<Link>,
  roots: List<Size>,  // This is indexed by code point, and ends at the highest one in the table.
  // This has a node for each of those code points, and an edge for each link.
  network: graph.Network,
  costs: List<u32>,  // Every link costs 1, so the cheapest chain is the shortest.
}
  claim every link in @links {
    root(@roots, small(link.left)) == root(@roots, small(link.right))
  }

  // Letters are merged if the table links them, and only then.
  claim every a: Char {
    every b: Char {
      (root(@roots, a) == root(@roots, b)) == are_linked(@links, Int(a), Int(b))
    }
  }

// Whether some chain of these rows leads from one code point to the other. Such a chain either does
// without the last row, or crosses it once, in one direction or the other.
pub spec fn are_linked(links: [Link], a: Int, b: Int) -> Bool {
  last = links.last() else return a == b
  rest = links[..links.size - 1]
  left = Int(small(last.left))
  right = Int(small(last.right))
  are_linked(rest, a, b)
    or (are_linked(rest, a, left) and are_linked(rest, right, b))
    or (are_linked(rest, a, right) and are_linked(rest, left, b))
}

// A letter that's past the end of `roots` is in no row, so it only looks like itself.
fn root(roots: [Size], letter: Char) -> Size { roots.get(Int(letter)) else Int(letter) }

pub fn Table.new(take links: List<Link>) -> Table {
  claim result.links == old links

  var sets = graph.UnionFind.new(), edges = List<(Int, Int)>(), end: Size = 0
  for at, link in links {
    invariant every a: Int {
      every b: Int {
        (sets.smallest_in_set(a) == sets.smallest_in_set(b)) == are_linked(links[..at], a, b)
      }
    }

    invariant every a: Int {
      if a >= end { sets.smallest_in_set(a) == a } else { sets.smallest_in_set(a) < end }
    }

    left = Int(small(link.left))
    right = Int(small(link.right))
    _ = sets.union(left, right)
    edges.push((left, right))
    end = max(end, max(left, right) + 1)
  }

  network = graph.Network.undirected(end, edges) else panic("a table has at most 2^30 rows")
  Table { links, roots: sets.labels(end), network, costs: List.filled(edges.size, u32(1)) }
}

// Whether the table links each letter of one name to that letter of the other.
pub spec fn Table.links_names(self, a: [Char], b: [Char]) -> Bool {
  a.size == b.size and every at in 0..a.size { are_linked(@links, Int(a[at]), Int(b[at])) }
}

pub fn Table.shape(self, name: [Char]) -> Shape { name.map(letter => root(@roots, letter)) }

pub proof fn only_linked_names_share_a_shape(confusables: Table, a: [Char], b: [Char]) {
  claim (confusables.shape(a) == confusables.shape(b)) == confusables.links_names(a, b)
}

// If no row leads out of a set of letters, then none of them is linked to a letter outside it.
proof fn links_stay_inside(links: [Link], inside: [Int], a: Int, b: Int) {
  require every link in links {
    inside.has(Int(small(link.left))) == inside.has(Int(small(link.right)))
  }

  claim if are_linked(links, a, b) { inside.has(a) == inside.has(b) }

  last = links.last() else return
  rest = links[..links.size - 1]
  links_stay_inside(rest, inside, a, b)
  links_stay_inside(rest, inside, a, Int(small(last.left)))
  links_stay_inside(rest, inside, a, Int(small(last.right)))
  links_stay_inside(rest, inside, Int(small(last.left)), b)
  links_stay_inside(rest, inside, Int(small(last.right)), b)
}

// This doesn't take `are_linked` on trust. Names stay apart if one has a letter from a set that no
// row leads out of, where the other has a letter from outside it.
pub proof fn unlinked_names_stay_apart(
  confusables: Table,
  a: [Char],
  b: [Char],
  at: Size,
  inside: [Int],
) {
  require every link in confusables.links {
    inside.has(Int(small(link.left))) == inside.has(Int(small(link.right)))
  }

  require at < a.size and at < b.size and inside.has(Int(a[at])) and not inside.has(Int(b[at]))
  claim confusables.shape(a) != confusables.shape(b)

  links_stay_inside(confusables.links, inside, Int(a[at]), Int(b[at]))
}

// One step along a chain: `link` leads from the letter before it to `letter`.
pub data Step { link: Link, letter: Char }

// Whether `steps` lead from one letter to the other, using only rows of this table.
pub spec fn Table.is_chain(self, from: Char, to: Char, steps: [Step]) -> Bool {
  step = steps.last() else return from == to
  before = steps[..steps.size - 1]
  previous = if before.last() is some(earlier) { earlier.letter } else { from }
  ends = (small(step.link.left), small(step.link.right))
  step.letter == to
    and @links.has(step.link)
    and (ends == (previous, to) or ends == (to, previous))
    and @is_chain(from, previous, before)
}

// Letters that a chain links have the same shape, however long the chain is.
pub proof fn chain_keeps_shape(confusables: Table, from: Char, to: Char, steps: [Step]) {
  require confusables.is_chain(from, to, steps)
  claim root(confusables.roots, from) == root(confusables.roots, to)
}

// Returns a shortest chain between two small letters, which have to have the same shape.
pub fn Table.chain(self, from: Char, to: Char) -> List<Step> {
  require root(@roots, from) == root(@roots, to)
  claim @is_chain(from, to, result)

  if from == to { return [] }
  path = @network.shortest_path(Int(from), Int(to), @costs)
    else panic("only rows of the table merge letters")

  var steps = List<Step>(), reached = from
  for edge in path.edges {
    invariant @is_chain(from, reached, steps)

    link = @links[edge]
    letter = if small(link.left) == reached { small(link.right) } else { small(link.left) }
    if not link.joins(reached, letter) {
      panic("each row of a path begins where the last one ended")
    }

    steps.push(Step { link, letter })
    reached = letter
  }

  if reached != to { panic("a path ends at its goal") }
  steps
}

// Names have the same shape if a chain links each letter of one to that letter of the other.
pub proof fn linked_names_share_a_shape(
  confusables: Table,
  a: [Char],
  b: [Char],
  chains: [List<Step>],
) {
  require a.size == b.size and chains.size == a.size
  require every at in 0..a.size { confusables.is_chain(a[at], b[at], chains[at]) }
  claim confusables.shape(a) == confusables.shape(b)

  prove every at in 0..a.size {
    root(confusables.roots, a[at]) == root(confusables.roots, b[at])
  } by {
    chain_keeps_shape(confusables, a[at], b[at], chains[at])
  }
}
