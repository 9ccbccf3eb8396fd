// Cuts names that have one shape into pieces that line up, such as rn in one and m in another.
part proofs/pieces

import ./confusables { Table, beginnings_are_linked_at_one_offset, offsets_rise }

// A name, and the positions that it's cut at. The first is its start, and the last is its end.
pub data CutName { letters: [Char], cuts: List<Size> }

pub fn CutName.piece_count(self) -> Size { @cuts.size - 1 }

pub fn CutName.piece(self, index: Size) -> [Char] { @letters[@cuts[index]..@cuts[index + 1]] }

spec fn have_one_shape(names: [[Char]], confusables: Table) -> Bool {
  every name in names { confusables.shape_of(name) == confusables.shape_of(names[0]) }
}

// Whether each of the name's letters is in just one of its pieces.
spec fn CutName.is_covered(self) -> Bool {
  @cuts.first() == 0
    and @cuts.last() == @letters.size
    and every index in 1..@cuts.size { @cuts[index - 1] < @cuts[index] }
}

// Whether the parts of two names that come before each cut are linked.
spec fn line_up(a: CutName, b: CutName, confusables: Table) -> Bool {
  a.cuts.size == b.cuts.size and every index, end in a.cuts {
    end <= a.letters.size
      and b.cuts[index] <= b.letters.size
      and confusables.links_names(a.letters[..end], b.letters[..b.cuts[index]])
  }
}

spec fn all_begin_like(names: [[Char]], beginning: [Char], confusables: Table) -> Bool {
  every name in names {
    any end in 0..=name.size { confusables.links_names(beginning, name[..end]) }
  }
}

spec fn misses_no_cut(name: CutName, names: [[Char]], confusables: Table) -> Bool {
  every end in 0..=name.letters.size {
    if all_begin_like(names, name.letters[..end], confusables) { name.cuts.has(end) }
  }
}

// Cuts the names wherever the parts before the cut are linked in all of them.
pub fn cut(names: [[Char]], confusables: Table) -> List<CutName> {
  claim result.size == names.size and every index, name in result { name.letters == names[index] }
  claim if have_one_shape(names, confusables) {
    every name in result {
      name.is_covered()
        and misses_no_cut(name, names, confusables)
        and every other in result { line_up(name, other, confusables) }
    }
  }

  positions = names.map(name => confusables.positions(name))
  shared = shared_offsets(positions)
  cut_names = List.filled_by(names.size, index => cut_at(names[index], positions[index], shared))
  proof shared_offsets_make_the_cuts(confusables, names, positions, shared, cut_names)
  cut_names
}

fn shared_offsets(positions: [List<Size?>]) -> List<Size> {
  claim are_shared_offsets(positions, result)

  var shared = List<Size>()
  for offset in 0..positions[0].size {
    invariant every each in shared { each < offset and is_shared(positions, each) }

    if positions.all(own => own[offset] is not none) { shared.push(offset) }
  }

  shared
}

fn cut_at(letters: [Char], positions: [Size?], offsets: [Size]) -> CutName {
  from letters
  claim result.letters == letters and is_cut_at(result, positions, offsets)

  CutName {
    letters,
    cuts: offsets.map(offset => positions[offset] else panic("every name has this offset")),
  }
}

// For each piece of names that were cut together, whether any two of them differ there.
pub fn differing(names: [CutName]) -> List<Bool> {
  claim result.size == names[0].piece_count()
  claim every index in 0..result.size {
    result[index] == any a in names {
      any b in names { a.piece(index) != b.piece(index) }
    }
  }

  first = names[0]
  List.filled_by(
    first.piece_count(),
    index => names.any(name => name.piece(index) != first.piece(index)),
  )
}
