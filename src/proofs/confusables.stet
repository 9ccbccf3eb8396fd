// Why names have one shape exactly when a chain of rows leads from one to the other.
part of confusables

// If no row leads out of a set of letters, then none of them is linked to a letter outside it.
proof fn links_stay_inside(links: [Link], inside: [Int], a: Int, b: Int) {
  require every link in links {
    link.has_sequence()
      or inside.has(Int(small(link.left[0]))) == inside.has(Int(small(link.right[0])))
  }

  claim if are_linked(links, a, b) { inside.has(a) == inside.has(b) }

  last = links.last() else return
  rest = links[..links.size - 1]
  links_stay_inside(rest, inside, a, b)
  links_stay_inside(rest, inside, a, Int(small(last.left[0])))
  links_stay_inside(rest, inside, a, Int(small(last.right[0])))
  links_stay_inside(rest, inside, Int(small(last.left[0])), b)
  links_stay_inside(rest, inside, Int(small(last.right[0])), b)
}

proof fn spellings_join(confusables: Table, a: [Char], b: [Char]) {
  claim confusables.spelling(a + b) == confusables.spelling(a) + confusables.spelling(b)

  if b.is_empty() { return }
  spellings_join(confusables, a, b[..b.size - 1])
}

proof fn shapes_join(confusables: Table, a: [Char], b: [Char]) {
  claim confusables.shape_of(a + b) == confusables.shape_of(a) + confusables.shape_of(b)

  spellings_join(confusables, a, b)
}

proof fn plain_letters_stay(confusables: Table, name: [Char]) {
  require every letter in name { confusables.sequence_row(letter) is none }
  claim confusables.spelling(name) == name

  if not name.is_empty() { plain_letters_stay(confusables, name[..name.size - 1]) }
}

proof fn letter_keeps_its_place(confusables: Table, name: [Char], at: Size) {
  require at < name.size
    and every letter in name[..at + 1] { confusables.sequence_row(letter) is none }
  claim confusables.shape_of(name).get(at) == root(confusables.roots, name[at])

  plain_letters_stay(confusables, name[..at + 1])
}

// No use of a row changes a name's shape.

proof fn step_keeps_shape(confusables: Table, step: Step) {
  require confusables.allows(step)
  claim confusables.shape_of(step.from) == confusables.shape_of(step.to)

  link = step.link
  prove (step.from == [link.letter()] and step.to == link.lookalike())
    or (step.to == [link.letter()] and step.from == link.lookalike())
  if link.has_sequence() {
    prove is_settled(link, confusables.roots, confusables.sequences)
    plain_letters_stay(confusables, link.lookalike())
    prove confusables.shape_of([link.letter()]) == confusables.shape_of(link.lookalike())
  } else {
    prove link.lookalike() == [small(link.right[0])]
    prove confusables.shape_of([link.letter()]) == confusables.shape_of([small(link.right[0])])
  }
}

// Names that a chain links have the same shape, however long the chain is.
pub proof fn chain_keeps_shape(confusables: Table, from: [Char], to: [Char], steps: [Step]) {
  require confusables.is_chain(from, to, steps)
  claim confusables.shape_of(from) == confusables.shape_of(to)
  decreases steps.size

  step = steps.last() else return
  (before, after) = around_last_step(confusables, from, to, steps)
  chain_keeps_shape(confusables, from, before + step.from + after, steps[..steps.size - 1])
  step_keeps_shape(confusables, step)
  shapes_join(confusables, before + step.from, after)
  shapes_join(confusables, before + step.to, after)
}

// The letters on each side of the place where a chain's last step is used.
spec fn around_last_step(
  confusables: Table,
  from: [Char],
  to: [Char],
  steps: [Step],
) -> ([Char], [Char]) {
  opaque

  claim if confusables.is_chain(from, to, steps) and steps.last() is some(last) {
    to == result.0 + last.to + result.1
      and confusables.is_chain(from, result.0 + last.from + result.1, steps[..steps.size - 1])
  }

  step = steps.last() else return (to, to)
  start = range_list(0, to.size - step.to.size + 1)
      .find_where(at => fits_at(confusables, from, to, steps, at))
    else return (to, to)
  (to[..start], to[start + step.to.size..])
}

spec fn fits_at(confusables: Table, from: [Char], to: [Char], steps: [Step], at: Int) -> Bool {
  step = steps.last() else return false
  end = at + step.to.size
  0 <= at
    and end <= to.size
    and to[at..end] == step.to
    and confusables.is_chain(from, to[..at] + step.from + to[end..], steps[..steps.size - 1])
}

// Chains can be put end to end, and side by side.

proof fn chain_grows(
  confusables: Table,
  from: [Char],
  steps: [Step],
  before: [Char],
  step: Step,
  after: [Char],
) {
  require confusables.is_chain(from, before + step.from + after, steps) and confusables.allows(step)
  claim confusables.is_chain(from, before + step.to + after, steps + [step])
}

proof fn step_is_a_chain(confusables: Table, step: Step) {
  require confusables.allows(step)
  claim confusables.is_chain(step.from, step.to, [step])
}

proof fn chain_continues(
  confusables: Table,
  start: [Char],
  first: [Step],
  before: [Char],
  from: [Char],
  to: [Char],
  after: [Char],
  second: [Step],
) {
  require confusables.is_chain(start, before + from + after, first)
    and confusables.is_chain(from, to, second)
  claim confusables.is_chain(start, before + to + after, first + second)
  decreases second.size

  step = second.last() else return
  rest = second[..second.size - 1]
  (left, right) = around_last_step(confusables, from, to, second)
  chain_continues(confusables, start, first, before, from, left + step.from + right, after, rest)
  chain_grows(confusables, start, first + rest, before + left, step, right + after)
}

proof fn chains_follow(
  confusables: Table,
  a: [Char],
  b: [Char],
  c: [Char],
  first: [Step],
  second: [Step],
) {
  require confusables.is_chain(a, b, first) and confusables.is_chain(b, c, second)
  claim confusables.is_chain(a, c, first + second)

  chain_continues(confusables, a, first, [], b, c, [], second)
}

proof fn chains_join(
  confusables: Table,
  a: [Char],
  b: [Char],
  first: [Step],
  c: [Char],
  d: [Char],
  second: [Step],
) {
  require confusables.is_chain(a, b, first) and confusables.is_chain(c, d, second)
  claim confusables.is_chain(a + c, b + d, first + second)

  chain_continues(confusables, a + c, [], [], a, b, c, first)
  chain_continues(confusables, a + c, first, b, c, d, [], second)
}

spec fn end_to_end(chains: [List<Step>]) -> [Step] { chains.flat_map(chain => chain) }

proof fn letter_chains_join(confusables: Table, a: [Char], b: [Char], chains: [List<Step>]) {
  require a.size == b.size and chains.size == a.size
  require every at in 0..a.size { confusables.is_chain([a[at]], [b[at]], chains[at]) }
  claim confusables.is_chain(a, b, end_to_end(chains))

  if a.is_empty() { return }
  last = a.size - 1
  letter_chains_join(confusables, a[..last], b[..last], chains[..last])
  chains_join(
    confusables,
    a[..last],
    b[..last],
    end_to_end(chains[..last]),
    [a[last]],
    [b[last]],
    chains[last],
  )
}

proof fn spelling_chains_join(confusables: Table, name: [Char], chains: [List<Step>]) {
  require chains.size == name.size
  require every at, letter in name {
    confusables.is_chain([letter], confusables.spelling([letter]), chains[at])
  }

  claim confusables.is_chain(name, confusables.spelling(name), end_to_end(chains))

  letter = name.last() else return
  (rest, earlier) = (name[..name.size - 1], chains[..name.size - 1])
  spelling_chains_join(confusables, rest, earlier)
  chains_join(
    confusables,
    rest,
    confusables.spelling(rest),
    end_to_end(earlier),
    [letter],
    confusables.spelling([letter]),
    chains[rest.size],
  )
}

proof fn joining_chains_join(confusables: Table, name: [Char], chains: [List<Step>]) {
  require chains.size == name.size
  require every at, letter in name {
    confusables.is_chain(confusables.spelling([letter]), [letter], chains[at])
  }

  claim confusables.is_chain(confusables.spelling(name), name, end_to_end(chains))

  letter = name.last() else return
  (rest, earlier) = (name[..name.size - 1], chains[..name.size - 1])
  joining_chains_join(confusables, rest, earlier)
  chains_join(
    confusables,
    confusables.spelling(rest),
    rest,
    end_to_end(earlier),
    confusables.spelling([letter]),
    [letter],
    chains[rest.size],
  )
}

proof fn stages_make_a_chain(
  confusables: Table,
  from: [Char],
  to: [Char],
  spelling: [List<Step>],
  changing: [List<Step>],
  joining: [List<Step>],
) {
  spec letters = confusables.spelling(from)
  spec goals = confusables.spelling(to)

  require spelling.size == from.size and joining.size == to.size
  require changing.size == letters.size and changing.size == goals.size
  require every at, letter in from {
    confusables.is_chain([letter], confusables.spelling([letter]), spelling[at])
  }

  require every at, letter in letters { confusables.is_chain([letter], [goals[at]], changing[at]) }
  require every at, letter in to {
    confusables.is_chain(confusables.spelling([letter]), [letter], joining[at])
  }

  claim confusables.is_chain(
    from,
    to,
    end_to_end(spelling) + end_to_end(changing) + end_to_end(joining),
  )

  spelling_chains_join(confusables, from, spelling)
  letter_chains_join(confusables, letters, goals, changing)
  joining_chains_join(confusables, to, joining)
  chains_follow(confusables, from, letters, goals, end_to_end(spelling), end_to_end(changing))
  chains_follow(
    confusables,
    from,
    goals,
    to,
    end_to_end(spelling) + end_to_end(changing),
    end_to_end(joining),
  )
}

// Names with one shape have a chain. `Table.chain` can't show that, since it might not return.

proof fn chain_links(confusables: Table, a: [Char], b: [Char], chain: Chain) {
  require confusables.is_chain(a, b, chain.steps)
  claim confusables.links_names(a, b)
}

proof fn links_follow(confusables: Table, a: [Char], b: [Char], c: [Char]) {
  claim if confusables.links_names(a, b) and confusables.links_names(b, c) {
    confusables.links_names(a, c)
  }

  prove every first: Chain {
    every second: Chain {
      if confusables.is_chain(a, b, first.steps) and confusables.is_chain(b, c, second.steps) {
        confusables.links_names(a, c)
      }
    }
  } by {
    chains_follow(confusables, a, b, c, first.steps, second.steps)
  }
}

proof fn links_join(confusables: Table, a: [Char], b: [Char], c: [Char], d: [Char]) {
  require confusables.links_names(a, b) and confusables.links_names(c, d)
  claim confusables.links_names(a + c, b + d)

  prove every first: Chain {
    every second: Chain {
      if confusables.is_chain(a, b, first.steps) and confusables.is_chain(c, d, second.steps) {
        confusables.links_names(a + c, b + d)
      }
    }
  } by {
    chains_join(confusables, a, b, first.steps, c, d, second.steps)
  }
}

proof fn row_links_its_cells(confusables: Table, link: Link) {
  require confusables.links.has(link)
  claim confusables.links_names([link.letter()], link.lookalike())
  claim confusables.links_names(link.lookalike(), [link.letter()])

  there = Step { link, from: [link.letter()], to: link.lookalike() }
  back = Step { link, from: there.to, to: there.from }
  step_is_a_chain(confusables, there)
  step_is_a_chain(confusables, back)
}

proof fn rows_link_letters(confusables: Table, rows: [Link], a: Char, b: Char) {
  require every row in rows { confusables.links.has(row) }
  claim if are_linked(rows, Int(a), Int(b)) { confusables.links_names([a], [b]) }

  chain_links(confusables, [a], [a], Chain { steps: [] })
  last = rows.last() else return
  rest = rows[..rows.size - 1]
  rows_link_letters(confusables, rest, a, b)
  if last.has_sequence() { return }

  (left, right) = (small(last.left[0]), small(last.right[0]))
  row_links_its_cells(confusables, last)
  prove last.lookalike() == [right]
  rows_link_letters(confusables, rest, a, left)
  rows_link_letters(confusables, rest, right, b)
  links_follow(confusables, [a], [left], [right])
  links_follow(confusables, [a], [right], [b])
  rows_link_letters(confusables, rest, a, right)
  rows_link_letters(confusables, rest, left, b)
  links_follow(confusables, [a], [right], [left])
  links_follow(confusables, [a], [left], [b])
}

proof fn roots_link_names(confusables: Table, a: [Char], b: [Char]) {
  require a.size == b.size and every at in 0..a.size { confusables.links_letters(a[at], b[at]) }
  claim confusables.links_names(a, b)

  chain_links(confusables, a, a, Chain { steps: [] })
  if a.is_empty() { return }
  last = a.size - 1
  roots_link_names(confusables, a[..last], b[..last])
  rows_link_letters(confusables, confusables.links, a[last], b[last])
  links_join(confusables, a[..last], b[..last], [a[last]], [b[last]])
  prove a == a[..last] + [a[last]] and b == b[..last] + [b[last]]
}

proof fn letter_links_its_spelling(confusables: Table, letter: Char) {
  claim confusables.links_names([letter], confusables.spelling([letter]))
    and confusables.links_names(confusables.spelling([letter]), [letter])

  chain_links(confusables, [letter], [letter], Chain { steps: [] })
  link = confusables.sequence_row(letter) else return
  prove confusables.spelling([letter]) == link.lookalike()
  row_links_its_cells(confusables, link)
  rows_link_letters(confusables, confusables.links, letter, link.letter())
  rows_link_letters(confusables, confusables.links, link.letter(), letter)
  links_follow(confusables, [letter], [link.letter()], link.lookalike())
  links_follow(confusables, link.lookalike(), [link.letter()], [letter])
}

proof fn name_links_its_spelling(confusables: Table, name: [Char]) {
  claim confusables.links_names(name, confusables.spelling(name))
    and confusables.links_names(confusables.spelling(name), name)

  chain_links(confusables, name, name, Chain { steps: [] })
  letter = name.last() else return
  rest = name[..name.size - 1]
  name_links_its_spelling(confusables, rest)
  letter_links_its_spelling(confusables, letter)
  links_join(confusables, rest, confusables.spelling(rest), [letter], confusables.spelling([
    letter,
  ]))
  links_join(confusables, confusables.spelling(rest), rest, confusables.spelling([letter]), [
    letter,
  ])
  prove name == rest + [letter]
  spellings_join(confusables, rest, [letter])
}

proof fn shapes_follow_links(confusables: Table, a: [Char], b: [Char]) {
  claim (confusables.shape_of(a) == confusables.shape_of(b)) == confusables.links_names(a, b)

  prove every chain: Chain {
    if confusables.is_chain(a, b, chain.steps) {
      confusables.shape_of(a) == confusables.shape_of(b)
    }
  } by {
    chain_keeps_shape(confusables, a, b, chain.steps)
  }

  if confusables.shape_of(a) != confusables.shape_of(b) { return }

  // A chain leads from `a` to its spelling, and letter by letter to that of `b`.
  name_links_its_spelling(confusables, a)
  roots_link_names(confusables, confusables.spelling(a), confusables.spelling(b))
  links_follow(confusables, a, confusables.spelling(a), confusables.spelling(b))

  // Another leads from there to `b`.
  name_links_its_spelling(confusables, b)
  links_follow(confusables, a, confusables.spelling(b), b)  // This puts the two end to end.
}

// Where names that have one shape line up.

proof fn offset_grows(confusables: Table, name: [Char], at: Int) {
  require 0 <= at < name.size
  claim confusables.offset_of(name, at + 1)
    == confusables.offset_of(name, at)
      + if confusables.sequence_row(name[at]) is some(link) { link.lookalike().size } else { 1 }
}

pub proof fn offsets_rise(confusables: Table, name: [Char], earlier: Int, later: Int) {
  require 0 <= earlier <= later <= name.size
  claim confusables.offset_of(name, earlier) <= confusables.offset_of(name, later)
  decreases later

  if earlier == later { return }
  offsets_rise(confusables, name, earlier, later - 1)
}

pub proof fn beginnings_are_linked_at_one_offset(
  confusables: Table,
  a: [Char],
  a_end: Int,
  b: [Char],
  b_end: Int,
) {
  require confusables.shape_of(a) == confusables.shape_of(b)
    and 0 <= a_end <= a.size
    and 0 <= b_end <= b.size
  claim confusables.links_names(a[..a_end], b[..b_end])
    == (confusables.offset_of(a, a_end) == confusables.offset_of(b, b_end))

  shapes_join(confusables, a[..a_end], a[a_end..])
  shapes_join(confusables, b[..b_end], b[b_end..])
  shapes_follow_links(confusables, a[..a_end], b[..b_end])
}

// Comparing each sequence with the first of its set finds the same faults as comparing every pair.

spec fn are_roots_of(roots: [Size], links: [Link]) -> Bool {
  every a: Char {
    every b: Char {
      (root(roots, a) == root(roots, b)) == are_linked(links, Int(a), Int(b))
    }
  }
}

proof fn matching_letters_share_roots(links: [Link], roots: [Size], a: Link, b: Link) {
  require are_roots_of(roots, links)
  claim match_letter_for_letter(a.lookalike(), b.lookalike(), links)
    == (roots_of(roots, a.lookalike()) == roots_of(roots, b.lookalike()))
}

proof fn settled_rows_are_acceptable(links: [Link], roots: [Size], sequences: Map<Size, Link>) {
  require are_roots_of(roots, links)
  require every link in links {
    if link.has_sequence() { sequences.has(root(roots, link.letter())) }
  }

  require every key, link in sequences {
    links.has(link) and link.has_sequence() and root(roots, link.letter()) == key
  }

  claim (every link in links { is_settled(link, roots, sequences) })
    == every link in links { is_acceptable(link, links) }

  prove every a in links {
    every b in links {
      match_letter_for_letter(a.lookalike(), b.lookalike(), links)
        == (roots_of(roots, a.lookalike()) == roots_of(roots, b.lookalike()))
    }
  } by {
    matching_letters_share_roots(links, roots, a, b)
  }
}
