// Cuts names that have one shape into pieces that line up, such as rn in one and m in another.
import ./confusables { Table }

// A name, and the positions that it's cut at. The first is its start, and the last is its end.
pub data CutName { letters: [Char], cuts: List<Size> }

pub fn CutName.piece_count(self) -> Size { @cuts.size - 1 }

pub fn CutName.piece(self, index: Size) -> [Char] { @letters[@cuts[index]..@cuts[index + 1]] }

// Cuts the names wherever the parts before the cut are linked in all of them.
pub fn cut(names: [[Char]], confusables: Table) -> List<CutName> {
  positions = names.map(name => confusables.positions(name))
  offsets = List.filled_by(positions[0].size, offset => offset)
  shared = offsets.filter(offset => positions.all(own => own[offset] is not none))
  List.filled_by(names.size, index => CutName {
    letters: names[index],
    cuts: shared.map(offset => positions[index][offset] else panic("every name has this offset")),
  })
}

// For each piece of names that were cut together, whether any two of them differ there.
pub fn differing(names: [CutName]) -> List<Bool> {
  claim result.size == names[0].piece_count()
  claim every index in 0..result.size {
    result[index] == any a in names {
      any b in names { a.piece(index) != b.piece(index) }
    }
  }

  first = names[0]
  List.filled_by(
    first.piece_count(),
    index => names.any(name => name.piece(index) != first.piece(index)),
  )
}
