// The reviewer's table of confusable letters, merged into sets by union-find.
import graph
import ./letters { small }

// A row of the table, as the reviewer wrote it.
pub data Link { left: Char, right: Char, line: Size }

// Whether this row says that these small letters look alike. A row works in both directions.
pub fn Link.joins(self, a: Char, b: Char) -> Bool {
  (small(@left) == a and small(@right) == b) or (small(@left) == b and small(@right) == a)
}

// What a name reduces to: for each letter, the lowest code point that it can be mistaken for.
pub type Shape = List<Size>

// `roots` is indexed by code point, and ends at the highest one in the table.
pub type Table { pub readonly links: List<Link>, roots: List<Size> }
  claim every link in @links {
    root(@roots, small(link.left)) == root(@roots, small(link.right))
  }

// A letter that's past the end of `roots` is in no row, so it only looks like itself.
fn root(roots: [Size], letter: Char) -> Size { roots.get(Int(letter)) else Int(letter) }

pub fn Table.new(take links: List<Link>) -> Table {
  claim result.links == old links

  var sets = graph.UnionFind.new(), end: Size = 0
  for link in links {
    left = Int(small(link.left))
    right = Int(small(link.right))
    _ = sets.union(left, right)
    end = max(end, max(left, right) + 1)
  }

  Table { links, roots: sets.labels(end) }
}

pub fn Table.shape(self, name: [Char]) -> Shape { name.map(letter => root(@roots, letter)) }
