// Why cutting names at the offsets that they share cuts them wherever their beginnings are linked.
part of pieces

spec fn is_shared(positions: [List<Size?>], offset: Int) -> Bool {
  every own in positions { 0 <= offset < own.size and own[offset] is not none }
}

spec fn are_shared_offsets(positions: [List<Size?>], offsets: [Size]) -> Bool {
  positions.size > 0
    and every offset in offsets { is_shared(positions, offset) }
    and every offset in 0..positions[0].size {
      if is_shared(positions, offset) { offsets.has(offset) }
    }
    and every index in 1..offsets.size { offsets[index - 1] < offsets[index] }
}

spec fn is_cut_at(name: CutName, positions: [Size?], offsets: [Size]) -> Bool {
  name.cuts.size == offsets.size and every index, offset in offsets {
    offset < positions.size and positions[offset] == name.cuts[index]
  }
}

proof fn pieces_cover(t: Table, name: CutName, positions: [Size?], offsets: [Size]) {
  require t.are_positions(name.letters, positions) and is_cut_at(name, positions, offsets)
  require offsets.has(0) and offsets.has(positions.size - 1)
  require every index in 1..offsets.size { offsets[index - 1] < offsets[index] }
  claim name.is_covered()

  prove every index in 0..offsets.size { offsets[0] <= offsets[index] <= offsets[offsets.size - 1] }
  prove every index in 1..offsets.size { name.cuts[index - 1] < name.cuts[index] } by {
    offsets_rise(t, name.letters, min(name.cuts[index], name.cuts[index - 1]), name.cuts[index - 1])
  }
}

proof fn ends_have_positions(t: Table, name: [Char], positions: [Size?]) {
  require t.are_positions(name, positions)
  claim positions[0] is not none and positions[t.shape_of(name).size] is not none

  prove t.offset_of(name, 0) == 0 and t.offset_of(name, name.size) == t.shape_of(name).size
}

proof fn linked_beginning_has_a_position(
  t: Table,
  name: [Char],
  end: Int,
  other: [Char],
  positions: [Size?],
) {
  require t.shape_of(name) == t.shape_of(other) and t.are_positions(other, positions)
  require 0 <= end <= name.size
    and any at in 0..=other.size { t.links_names(name[..end], other[..at]) }
  claim t.offset_of(name, end) < positions.size and positions[t.offset_of(name, end)] is not none

  prove every at in 0..=other.size {
    if t.links_names(name[..end], other[..at]) { t.offset_of(name, end) == t.offset_of(other, at) }
  } by {
    beginnings_are_linked_at_one_offset(t, name, end, other, at)
  }
}

proof fn linked_beginning_is_shared(
  t: Table,
  names: [[Char]],
  positions: [List<Size?>],
  name: [Char],
  end: Int,
) {
  require positions.size == names.size and 0 <= end <= name.size
  require every index, other in names {
    t.shape_of(other) == t.shape_of(name) and t.are_positions(other, positions[index])
  }

  require all_begin_like(names, name[..end], t)
  claim is_shared(positions, t.offset_of(name, end))

  offset = t.offset_of(name, end)
  prove every index, own in positions { offset < own.size and own[offset] is not none } by {
    linked_beginning_has_a_position(t, name, end, names[index], own)
  }
}

proof fn cuts_line_up(
  t: Table,
  a: CutName,
  in_a: [Size?],
  b: CutName,
  in_b: [Size?],
  offsets: [Size],
) {
  require t.shape_of(a.letters) == t.shape_of(b.letters)
  require t.are_positions(a.letters, in_a) and is_cut_at(a, in_a, offsets)
  require t.are_positions(b.letters, in_b) and is_cut_at(b, in_b, offsets)
  claim line_up(a, b, t)

  prove every index, end in a.cuts {
    end <= a.letters.size
      and b.cuts[index] <= b.letters.size
      and t.links_names(a.letters[..end], b.letters[..b.cuts[index]])
  } by {
    beginnings_are_linked_at_one_offset(t, a.letters, end, b.letters, b.cuts[index])
  }
}

proof fn shared_offsets_make_the_cuts(
  t: Table,
  names: [[Char]],
  positions: [List<Size?>],
  shared: [Size],
  cut_names: [CutName],
) {
  require positions.size == names.size and cut_names.size == names.size
  require are_shared_offsets(positions, shared)
  require every index, name in names { t.are_positions(name, positions[index]) }
  require every index, name in cut_names {
    name.letters == names[index] and is_cut_at(name, positions[index], shared)
  }

  claim if have_one_shape(names, t) {
    every name in cut_names {
      name.is_covered()
        and misses_no_cut(name, names, t)
        and every other in cut_names { line_up(name, other, t) }
    }
  }

  if not have_one_shape(names, t) { return }
  last = t.shape_of(names[0]).size
  prove every index, own in positions {
    own.size == last + 1 and own[0] is not none and own[last] is not none
  } by {
    ends_have_positions(t, names[index], own)
  }

  prove every index, name in cut_names { name.is_covered() } by {
    pieces_cover(t, name, positions[index], shared)
  }

  prove every index, name in cut_names {
    every end in 0..=name.letters.size {
      if all_begin_like(names, name.letters[..end], t) { name.cuts.has(end) }
    }
  } by {
    linked_beginning_is_shared(t, names, positions, name.letters, end)
    prove positions[index][t.offset_of(name.letters, end)] == end
  }

  prove every i, a in cut_names {
    every j, b in cut_names { line_up(a, b, t) }
  } by {
    cuts_line_up(t, a, positions[i], b, positions[j], shared)
  }
}
