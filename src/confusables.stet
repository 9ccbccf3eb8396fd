// The reviewer's table of confusable letters, merged into sets by union-find.
import graph
import ./letters { small }

// A row of the table, as the reviewer wrote it.
pub data Link { left: Char, right: Char, line: Size }

// Whether this row says that these small letters look alike. A row works in both directions.
fn Link.joins(self, a: Char, b: Char) -> Bool {
  (small(@left) == a and small(@right) == b) or (small(@left) == b and small(@right) == a)
}

// What a name reduces to: for each letter, the lowest code point that it can be mistaken for.
pub type Shape = List<Size>

pub type Table {
  pub readonly links: List<Link>,
  roots: List<Size>,  // This is indexed by code point, and ends at the highest one in the table.
  // This has a node for each of those code points, and an edge for each link.
  network: graph.Network,
  costs: List<u32>,  // Every link costs 1, so the cheapest chain is the shortest.
}
  claim every link in @links {
    root(@roots, small(link.left)) == root(@roots, small(link.right))
  }

// A letter that's past the end of `roots` is in no row, so it only looks like itself.
fn root(roots: [Size], letter: Char) -> Size { roots.get(Int(letter)) else Int(letter) }

pub fn Table.new(take links: List<Link>) -> Table {
  claim result.links == old links

  var sets = graph.UnionFind.new(), edges = List<(Int, Int)>(), end: Size = 0
  for link in links {
    left = Int(small(link.left))
    right = Int(small(link.right))
    _ = sets.union(left, right)
    edges.push((left, right))
    end = max(end, max(left, right) + 1)
  }

  network = graph.Network.undirected(end, edges) else panic("a table has at most 2^30 rows")
  Table { links, roots: sets.labels(end), network, costs: List.filled(edges.size, u32(1)) }
}

pub fn Table.shape(self, name: [Char]) -> Shape { name.map(letter => root(@roots, letter)) }

// One step along a chain: `link` leads from the letter before it to `letter`.
pub data Step { link: Link, letter: Char }

// Whether `steps` lead from one letter to the other, using only rows of this table.
pub spec fn Table.is_chain(self, from: Char, to: Char, steps: [Step]) -> Bool {
  step = steps.last() else return from == to
  before = steps[..steps.size - 1]
  previous = if before.last() is some(earlier) { earlier.letter } else { from }
  ends = (small(step.link.left), small(step.link.right))
  step.letter == to
    and @links.has(step.link)
    and (ends == (previous, to) or ends == (to, previous))
    and @is_chain(from, previous, before)
}

// Letters that a chain links have the same shape, however long the chain is.
pub proof fn chain_keeps_shape(confusables: Table, from: Char, to: Char, steps: [Step]) {
  require confusables.is_chain(from, to, steps)
  claim root(confusables.roots, from) == root(confusables.roots, to)
}

// Returns a shortest chain between two small letters, which have to have the same shape.
pub fn Table.chain(self, from: Char, to: Char) -> List<Step> {
  require root(@roots, from) == root(@roots, to)
  claim @is_chain(from, to, result)

  if from == to { return [] }
  path = @network.shortest_path(Int(from), Int(to), @costs)
    else panic("only rows of the table merge letters")

  var steps = List<Step>(), reached = from
  for edge in path.edges {
    invariant @is_chain(from, reached, steps)

    link = @links[edge]
    letter = if small(link.left) == reached { small(link.right) } else { small(link.left) }
    if not link.joins(reached, letter) {
      panic("each row of a path begins where the last one ended")
    }

    steps.push(Step { link, letter })
    reached = letter
  }

  if reached != to { panic("a path ends at its goal") }
  steps
}

// Names have the same shape if a chain links each letter of one to that letter of the other.
pub proof fn linked_names_share_a_shape(
  confusables: Table,
  a: [Char],
  b: [Char],
  chains: [List<Step>],
) {
  require a.size == b.size and chains.size == a.size
  require every at in 0..a.size { confusables.is_chain(a[at], b[at], chains[at]) }
  claim confusables.shape(a) == confusables.shape(b)

  prove every at in 0..a.size {
    root(confusables.roots, a[at]) == root(confusables.roots, b[at])
  } by {
    chain_keeps_shape(confusables, a[at], b[at], chains[at])
  }
}
