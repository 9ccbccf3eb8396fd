// Cuts names that have one shape into pieces that line up, such as rn in one and m in another.
import ./confusables { Table }

// A name, and the positions that it's cut at. The first is its start, and the last is its end.
pub data CutName { letters: [Char], cuts: List<Size> }

pub fn CutName.piece_count(self) -> Size { @cuts.size - 1 }

pub fn CutName.piece(self, index: Size) -> [Char] { @letters[@cuts[index]..@cuts[index + 1]] }

// Cuts the names wherever the parts before the cut are linked in all of them.
pub fn cut(names: [[Char]], confusables: Table) -> List<CutName> {
  offsets = names.map(name => confusables.shape_offsets(name))
  shared = offsets[0].filter(offset => offsets.all(own => own.get(position(own, offset)) == offset))
  List.filled_by(names.size, index => CutName {
    letters: names[index],
    cuts: shared.map(offset => position(offsets[index], offset)),
  })
}

// Where `offset` is in a rising list, or where it would go.
fn position(offsets: [Size], offset: Size) -> Size {
  offsets.partition_point(each => each < offset)
}

// For each piece of names that were cut together, whether any two of them differ there.
pub fn differing(names: [CutName]) -> List<Bool> {
  claim result.size == names[0].piece_count()
  claim every index in 0..result.size {
    result[index] == any a in names {
      any b in names { a.piece(index) != b.piece(index) }
    }
  }

  first = names[0]
  List.filled_by(
    first.piece_count(),
    index => names.any(name => name.piece(index) != first.piece(index)),
  )
}
