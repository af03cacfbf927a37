part of discovery

proof fn answers_truly<T, E>(
  items: [T],
  compare: fn(T, T) -> Comparison fails E,
  a: Size,
  b: Size,
) {
  require is_consistent(items, compare), b < a < items.size
  claim compare(items[a], items[b]) returns answer and answer == standing(items, compare, a, b)
}

// An item that could be equal to a group stands as that does to the groups that are settled.
proof fn equal_item_agrees(relation: Relation, placement: Placement, own: Size) {
  require placement.fits(relation), own < relation.below.size, placement.allows(own, :equal)
  claim every group in 0..relation.below.size {
    placement.is_open(group) or placement.knows(group, relation.compare(own, group))
  }
}

// A consistent comparison gives the answer that a checked sort expects.
proof fn known_answer_is_true<T, E>(
  groups: Groups,
  placement: Placement,
  equal_to: Size?,
  earlier: Size,
  items: [T],
  compare: fn(T, T) -> Comparison fails E,
) {
  spec truth = groups.standings(items, compare)

  require earlier < groups.group_of.size < items.size
  require is_consistent(items, compare), groups.follows(items, compare), groups.has_nothing_alike()
  require placement.fits(groups.relation), placement.is_true(truth, groups.relation)
  require if equal_to is some(own) {
    own < groups.leaders.size and truth[own] == :equal
  } else {
    not placement.is_open(groups.group_of[earlier])
  }

  claim compare(items[groups.group_of.size], items[earlier]) returns answer
    and answer == known_answer(groups, placement, equal_to, groups.group_of[earlier])
}

// The item leads a group that's still open.
spec fn may_ask(groups: Groups, item: Size, placement: Placement) -> Bool {
  item < groups.group_of.size
    and groups.leaders[groups.group_of[item]] == item
    and placement.is_open(groups.group_of[item])
}

// The placement has this answer about how the next item stands to an earlier one.
spec fn holds(groups: Groups, placement: Placement, earlier: Size, answer: Comparison) -> Bool {
  earlier < groups.group_of.size and placement.knows(groups.group_of[earlier], answer)
}

spec fn holds_answers(groups: Groups, placement: Placement) -> Bool {
  every ask(_, _, earlier) returned answer { holds(groups, placement, earlier, answer) }
}

// Whether `a` is at most `b` if the next item gives this answer about a group, and is incomparable
// with every group that's then still open.
spec fn would_be_at_most(
  groups: Groups,
  placement: Placement,
  group: Size,
  answer: Comparison,
  a: Int,
  b: Int,
) -> Bool {
  next = groups.group_of.size
  if a == next and 0 <= b < next {
    placement.greater.has(groups.group_of[b])
      or (answer == :less
        and group < groups.leaders.size
        and groups.is_at_most(groups.leaders[group], b))
  } else if b == next and 0 <= a < next {
    placement.lesser.has(groups.group_of[a])
      or (answer == :greater
        and group < groups.leaders.size
        and groups.is_at_most(a, groups.leaders[group]))
  } else {
    a == b or groups.is_at_most(a, b)
  }
}

spec fn order_with(groups: Groups, placement: Placement, group: Size, answer: Comparison) -> Order {
  opaque

  claim result.at_most.size == groups.group_of.size + 1
  claim every row in result.at_most { row.size == groups.group_of.size + 1 }
  claim every a in 0..groups.group_of.size + 1 {
    every b in 0..groups.group_of.size + 1 {
      result.is_at_most(a, b) == would_be_at_most(groups, placement, group, answer, a, b)
    }
  }

  items = range_list(0, groups.group_of.size + 1)
  Order {
    at_most: items.map(
      a => items.map(b => would_be_at_most(groups, placement, group, answer, a, b))
    ),
  }
}

proof fn could_answer(groups: Groups, placement: Placement, group: Size, answer: Comparison) {
  spec order = order_with(groups, placement, group, answer)

  require placement.fits(groups.relation), group < groups.leaders.size, placement.is_open(group)
  require answer != :equal, placement.allows(group, answer)

  claim order.is_consistent()
    and agrees_with(groups, order)
    and places_next_item(groups, order, placement)
  claim order.compare(groups.group_of.size, groups.leaders[group]) == answer

  prove not placement.lesser.has(group) and not placement.greater.has(group)
  prove groups.group_of[groups.leaders[group]] == group
  prove order.is_at_most(groups.group_of.size, groups.leaders[group]) == (answer == :less)
  prove order.is_at_most(groups.leaders[group], groups.group_of.size) == (answer == :greater)
}
