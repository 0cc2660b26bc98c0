// Shows that `ways_to_age` has each choice of the easiest ages, in some order.
part of groups

spec fn each_kind(children: [Group]) -> [Kind] {
  children.flat_map(group => several(group.kind, group.count))
}

spec fn has_in_some_order(ways: [List<Age>], years: [Age]) -> Bool {
  any way in ways { is_permutation(way, years) }
}

spec fn has_every_choice(ways: [List<Age>], years: [Age], children: Int) -> Bool {
  opaque
  every wanted: List<Age> {
    if wanted.size == children and (every age in wanted { years.has(age) }) {
      has_in_some_order(ways, wanted)
    }
  }
}

proof fn both_halves_have_every_choice(
  years: [Age],
  children: Int,
  fewer: [List<Age>],
  others: [List<Age>],
) {
  require children > 0, years.size > 0
  require has_every_choice(fewer, years, children - 1),
    has_every_choice(others, years[1..], children)

  spec ways = fewer.map(rest => rest + [years[0]]) + others
  claim has_every_choice(ways, years, children)

  prove every wanted: List<Age> {
    if wanted.size == children and (every age in wanted { years.has(age) }) {
      has_in_some_order(ways, wanted)
    }
  } by {
    is_in_one_half(wanted, years, fewer, others)
  }
}

// A choice either has the first of the ages, or has only the others.
proof fn is_in_one_half(wanted: List<Age>, years: [Age], fewer: [List<Age>], others: [List<Age>]) {
  require wanted.size > 0, years.size > 0, every age in wanted { years.has(age) }
  require has_every_choice(fewer, years, wanted.size - 1),
    has_every_choice(others, years[1..], wanted.size)
  claim has_in_some_order(fewer.map(rest => rest + [years[0]]) + others, wanted)

  at = wanted.find(years[0]) else {
    prove every age in wanted { years[1..].has(age) }
    prove has_in_some_order(others, wanted)
    return
  }

  if fewer.find_where(way => is_permutation(way, wanted.without(at))) is some(found) {
    prove is_permutation(fewer[found] + [years[0]], wanted)
  }
}

spec fn are_easiest(kinds: [Kind], years: [Age], house: Inn, stay: Stay) -> Bool {
  years.size == kinds.size
    and every i, age in years { easiest_ages(house, stay, kinds[i]).has(age) }
}

spec fn has_every_way(ways: [List<Age>], kinds: [Kind], house: Inn, stay: Stay) -> Bool {
  opaque
  every wanted: List<Age> {
    if are_easiest(kinds, wanted, house, stay) { has_in_some_order(ways, wanted) }
  }
}

proof fn last_group_is_added(
  ways: [List<Age>],
  starts: [List<Age>],
  ends: [List<Age>],
  children: [Group],
  house: Inn,
  stay: Stay,
) {
  require children.size > 0

  spec last = children[children.size - 1]
  spec earlier = each_kind(children[..children.size - 1])

  require has_every_way(starts, earlier, house, stay),
    has_every_choice(ends, easiest_ages(house, stay, last.kind), last.count)
  require every start in starts {
    every end in ends { ways.has(start + end) }
  }

  claim has_every_way(ways, each_kind(children), house, stay)

  added = several(last.kind, last.count)

  prove every wanted: List<Age> {
    if are_easiest(earlier + added, wanted, house, stay) { has_in_some_order(ways, wanted) }
  } by {
    is_among_joined(wanted, ways, starts, earlier, ends, added, house, stay)
  }
}

proof fn is_among_joined(
  wanted: List<Age>,
  ways: [List<Age>],
  starts: [List<Age>],
  first: [Kind],
  ends: [List<Age>],
  second: [Kind],
  house: Inn,
  stay: Stay,
) {
  require has_every_way(starts, first, house, stay), has_every_way(ends, second, house, stay)
  require every start in starts {
    every end in ends { ways.has(start + end) }
  }

  require are_easiest(first + second, wanted, house, stay)
  claim has_in_some_order(ways, wanted)

  (head, tail) = (wanted[..first.size], wanted[first.size..])
  prove are_easiest(first, head, house, stay) and are_easiest(second, tail, house, stay)
  if starts.first_where(way => is_permutation(way, head)) is some(start)
      and ends.first_where(way => is_permutation(way, tail)) is some(end) {
    prove is_permutation(start + end, wanted)
  }
}
