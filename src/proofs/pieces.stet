// Why cutting names at the offsets that they share cuts them wherever their beginnings are linked.
part of pieces

spec fn is_shared(positions: [List<Size?>], offset: Int) -> Bool {
  every own in positions { 0 <= offset < own.size and own[offset] is not none }
}

spec fn are_shared_offsets(positions: [List<Size?>], offsets: [Size]) -> Bool {
  positions.size > 0
    and every offset in offsets { is_shared(positions, offset) }
    and every offset in 0..positions[0].size {
      if is_shared(positions, offset) { offsets.has(offset) }
    }
    and every index in 1..offsets.size { offsets[index - 1] < offsets[index] }
}

spec fn is_cut_at(name: CutName, positions: [Size?], offsets: [Size]) -> Bool {
  name.cuts.size == offsets.size and every index, offset in offsets {
    offset < positions.size and positions[offset] == name.cuts[index]
  }
}

proof fn pieces_cover(confusables: Table, name: CutName, positions: [Size?], offsets: [Size]) {
  require confusables.are_positions(name.letters, positions) and is_cut_at(name, positions, offsets)
  require offsets.has(0) and offsets.has(positions.size - 1)
  require every index in 1..offsets.size { offsets[index - 1] < offsets[index] }
  claim name.is_covered()

  prove every index in 0..offsets.size { offsets[0] <= offsets[index] <= offsets[offsets.size - 1] }
  prove every index in 1..offsets.size { name.cuts[index - 1] < name.cuts[index] } by {
    offsets_rise(
      confusables,
      name.letters,
      min(name.cuts[index], name.cuts[index - 1]),
      name.cuts[index - 1],
    )
  }
}

proof fn ends_have_positions(confusables: Table, name: [Char], positions: [Size?]) {
  require confusables.are_positions(name, positions)
  claim positions[0] is not none and positions[confusables.shape_of(name).size] is not none

  prove confusables.offset_of(name, 0) == 0
    and confusables.offset_of(name, name.size) == confusables.shape_of(name).size
}

proof fn linked_beginning_has_a_position(
  confusables: Table,
  name: [Char],
  end: Int,
  other: [Char],
  positions: [Size?],
) {
  require confusables.shape_of(name) == confusables.shape_of(other)
    and confusables.are_positions(other, positions)
  require 0 <= end <= name.size
    and any at in 0..=other.size { confusables.links_names(name[..end], other[..at]) }
  claim confusables.offset_of(name, end) < positions.size
    and positions[confusables.offset_of(name, end)] is not none

  prove every at in 0..=other.size {
    if confusables.links_names(name[..end], other[..at]) {
      confusables.offset_of(name, end) == confusables.offset_of(other, at)
    }
  } by {
    beginnings_are_linked_at_one_offset(confusables, name, end, other, at)
  }
}

proof fn linked_beginning_is_shared(
  confusables: Table,
  names: [[Char]],
  positions: [List<Size?>],
  name: [Char],
  end: Int,
) {
  require positions.size == names.size and 0 <= end <= name.size
  require every index, other in names {
    confusables.shape_of(other) == confusables.shape_of(name)
      and confusables.are_positions(other, positions[index])
  }

  require all_begin_like(names, name[..end], confusables)
  claim is_shared(positions, confusables.offset_of(name, end))

  offset = confusables.offset_of(name, end)
  prove every index, own in positions { offset < own.size and own[offset] is not none } by {
    linked_beginning_has_a_position(confusables, name, end, names[index], own)
  }
}

proof fn cuts_line_up(
  confusables: Table,
  a: CutName,
  in_a: [Size?],
  b: CutName,
  in_b: [Size?],
  offsets: [Size],
) {
  require confusables.shape_of(a.letters) == confusables.shape_of(b.letters)
  require confusables.are_positions(a.letters, in_a) and is_cut_at(a, in_a, offsets)
  require confusables.are_positions(b.letters, in_b) and is_cut_at(b, in_b, offsets)
  claim line_up(a, b, confusables)

  prove every index, end in a.cuts {
    end <= a.letters.size
      and b.cuts[index] <= b.letters.size
      and confusables.links_names(a.letters[..end], b.letters[..b.cuts[index]])
  } by {
    beginnings_are_linked_at_one_offset(confusables, a.letters, end, b.letters, b.cuts[index])
  }
}

proof fn shared_offsets_make_the_cuts(
  confusables: Table,
  names: [[Char]],
  positions: [List<Size?>],
  shared: [Size],
  cut_names: [CutName],
) {
  require positions.size == names.size and cut_names.size == names.size
  require are_shared_offsets(positions, shared)
  require every index, name in names { confusables.are_positions(name, positions[index]) }
  require every index, name in cut_names {
    name.letters == names[index] and is_cut_at(name, positions[index], shared)
  }

  claim if have_one_shape(names, confusables) {
    every name in cut_names {
      name.is_covered()
        and misses_no_cut(name, names, confusables)
        and every other in cut_names { line_up(name, other, confusables) }
    }
  }

  if not have_one_shape(names, confusables) { return }
  last = confusables.shape_of(names[0]).size
  prove every index, own in positions {
    own.size == last + 1 and own[0] is not none and own[last] is not none
  } by {
    ends_have_positions(confusables, names[index], own)
  }

  prove every index, name in cut_names { name.is_covered() } by {
    pieces_cover(confusables, name, positions[index], shared)
  }

  prove every index, name in cut_names {
    every end in 0..=name.letters.size {
      if all_begin_like(names, name.letters[..end], confusables) { name.cuts.has(end) }
    }
  } by {
    linked_beginning_is_shared(confusables, names, positions, name.letters, end)
    prove positions[index][confusables.offset_of(name.letters, end)] == end
  }

  prove every i, a in cut_names {
    every j, b in cut_names { line_up(a, b, confusables) }
  } by {
    cuts_line_up(confusables, a, positions[i], b, positions[j], shared)
  }
}
