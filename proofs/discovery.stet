part of discovery

// How the next item really stands to each group.
spec fn Groups.standings<T, E>(
  self,
  items: [T],
  compare: fn(T, T) -> Comparison fails E,
) -> [Comparison] {
  opaque

  claim result.size == @leaders.size
  claim every group in 0..result.size {
    result[group] == standing(items, compare, @group_of.size, @leaders[group])
  }

  @leaders.map(leader => standing(items, compare, @group_of.size, leader))
}

proof fn next_item_can_stand<T, E>(
  groups: Groups,
  items: [T],
  compare: fn(T, T) -> Comparison fails E,
) {
  require groups.group_of.size < items.size
  require is_consistent(items, compare), groups.follows(items, compare)
  claim can_stand(groups.standings(items, compare), groups.relation)
}

proof fn answers_truly<T, E>(
  items: [T],
  compare: fn(T, T) -> Comparison fails E,
  a: Size,
  b: Size,
) {
  require is_consistent(items, compare), b < a < items.size
  claim compare(items[a], items[b]) returns answer and answer == standing(items, compare, a, b)
}

spec fn Groups.may_join(self, earlier: Size, bond: Bond) -> Bool {
  require earlier < @group_of.size

  @bonds[@group_of[earlier]] is not some(held) or held == bond
}

// There's one more item than before, in the group of an earlier one, and nothing else has changed.
spec fn Groups.is_joined(self, before: Groups, earlier: Size, bond: Bond) -> Bool {
  require earlier < before.group_of.size

  group = before.group_of[earlier]
  identical(@relation, before.relation)
    and @leaders == before.leaders
    and @group_of == before.group_of + [group]
    and @bonds == before.bonds.with_item_at(group, bond)
}

// The groups are right so far, and the next item really has this bond with an earlier one.
spec fn Groups.is_true_bond<T, E>(
  self,
  earlier: Size,
  bond: Bond,
  items: [T],
  compare: fn(T, T) -> Comparison fails E,
) -> Bool {
  next = @group_of.size
  earlier < next < items.size
    and is_consistent(items, compare)
    and @follows(items, compare)
    and match bond {
      :equal => standing(items, compare, next, earlier) == :equal
      :alike => are_alike(items, compare, next, earlier)
    }
}

proof fn true_bond_fits<T, E>(
  groups: Groups,
  earlier: Size,
  bond: Bond,
  items: [T],
  compare: fn(T, T) -> Comparison fails E,
) {
  require groups.is_true_bond(earlier, bond, items, compare)
  claim groups.may_join(earlier, bond)
}

proof fn joining_follows<T, E>(
  before: Groups,
  after: Groups,
  earlier: Size,
  bond: Bond,
  items: [T],
  compare: fn(T, T) -> Comparison fails E,
) {
  require before.is_true_bond(earlier, bond, items, compare), before.may_join(earlier, bond)
  require after.is_joined(before, earlier, bond)
  claim after.follows(items, compare)
}

// An item that could be equal to a group stands as that does to the groups that are settled.
proof fn equal_item_agrees(relation: Relation, placement: Placement, own: Size) {
  require placement.fits(relation), own < relation.below.size, placement.allows(own, :equal)
  claim every group in 0..relation.below.size {
    placement.is_open(group) or placement.knows(group, relation.compare(own, group))
  }
}

proof fn new_group_follows<T, E>(
  before: Groups,
  after: Groups,
  placement: Placement,
  items: [T],
  compare: fn(T, T) -> Comparison fails E,
) {
  require before.follows(items, compare), placement.fits(before.relation)
  require placement.is_true(before.standings(items, compare), before.relation)
  require every group in 0..before.leaders.size { not placement.is_open(group) }
  require after.leaders == before.leaders + [before.group_of.size]
  require after.group_of == before.group_of + [before.leaders.size]
  require after.bonds == before.bonds + [none]
  require after.relation.extends(before.relation, placement.lesser, placement.greater)
  claim after.follows(items, compare)

  prove every group, leader in before.leaders {
    placement.lesser.has(group) == is_at_most(items, compare, leader, before.group_of.size)
      and placement.greater.has(group) == is_at_most(items, compare, before.group_of.size, leader)
  }
}

// A consistent comparison gives the answer that a checked sort expects.
proof fn known_answer_is_true<T, E>(
  groups: Groups,
  placement: Placement,
  equal_to: Size?,
  earlier: Size,
  items: [T],
  compare: fn(T, T) -> Comparison fails E,
) {
  spec truth = groups.standings(items, compare)

  require earlier < groups.group_of.size < items.size
  require is_consistent(items, compare), groups.follows(items, compare), groups.has_nothing_alike()
  require placement.fits(groups.relation), placement.is_true(truth, groups.relation)
  require if equal_to is some(own) {
    own < groups.leaders.size and truth[own] == :equal
  } else {
    not placement.is_open(groups.group_of[earlier])
  }

  claim compare(items[groups.group_of.size], items[earlier]) returns answer
    and answer == groups.known_answer(placement, equal_to, groups.group_of[earlier])
}

pub proof fn knows_every_pair<T, E>(
  groups: Groups,
  items: [T],
  compare: fn(T, T) -> Comparison fails E,
) {
  require groups.group_of.size == items.size
  require is_consistent(items, compare), groups.follows(items, compare)
  claim every a in 0..items.size {
    every b in 0..items.size {
      a == b or (compare(items[a], items[b]) returns answer and groups.compare(a, b) == answer)
    }
  }
}

// Groups that know every pair of their own items follow any list that starts with those, so long
// as it doesn't tell alike ones apart.
pub proof fn follows_longer_list<T, E>(
  groups: Groups,
  items: [T],
  longer: [T],
  compare: fn(T, T) -> Comparison fails E,
) {
  require groups.group_of.size == items.size, items.size <= longer.size
  require every at in 0..items.size { identical(longer[at], items[at]) }
  require every a in 0..items.size {
    every b in 0..items.size {
      a == b or (compare(items[a], items[b]) returns answer and groups.compare(a, b) == answer)
    }
  }

  require every a in 0..items.size {
    every b in 0..items.size {
      if groups.is_alike(a, b) { are_alike(longer, compare, a, b) }
    }
  }

  claim groups.follows(longer, compare)
}

// The placement has this answer about how the next item stands to an earlier one.
spec fn Groups.holds(self, placement: Placement, earlier: Size, answer: Comparison) -> Bool {
  earlier < @group_of.size and placement.knows(@group_of[earlier], answer)
}

spec fn Groups.holds_answers(self, placement: Placement) -> Bool {
  every ask(_, _, earlier) returned answer { @holds(placement, earlier, answer) }
}

// The order agrees with the groups, and with all that's settled of the next item.
spec fn Groups.admits(self, order: Order, placement: Placement) -> Bool {
  @agrees_with(order) and every item, group in @group_of {
    if not placement.is_open(group) {
      order.is_at_most(item, @group_of.size) == placement.lesser.has(group)
        and order.is_at_most(@group_of.size, item) == placement.greater.has(group)
    }
  }
}

// The same as `leaves_open`, for a helper that's also given what's settled of the next item.
spec fn Groups.leaves_open_with(self, placement: Placement, a: Size, b: Size) -> Bool {
  (any order: Order {
    is_possible(order) and @admits(order, placement) and order.compare(a, b) == :incomparable
  })
    and any order: Order {
      is_possible(order) and @admits(order, placement) and order.compare(a, b) != :incomparable
    }
}

// Whether `a` is at most `b` if the next item gives this answer about a group, and is incomparable
// with every group that's then still open.
spec fn Groups.would_be_at_most(
  self,
  placement: Placement,
  group: Size,
  answer: Comparison,
  a: Int,
  b: Int,
) -> Bool {
  next = @group_of.size
  if a == next and 0 <= b < next {
    placement.greater.has(@group_of[b])
      or (answer == :less and group < @leaders.size and @is_at_most(@leaders[group], b))
  } else if b == next and 0 <= a < next {
    placement.lesser.has(@group_of[a])
      or (answer == :greater and group < @leaders.size and @is_at_most(a, @leaders[group]))
  } else {
    a == b or @is_at_most(a, b)
  }
}

spec fn Groups.order_with(self, placement: Placement, group: Size, answer: Comparison) -> Order {
  opaque

  claim result.at_most.size == @group_of.size + 1
  claim every row in result.at_most { row.size == @group_of.size + 1 }
  claim every a in 0..@group_of.size + 1 {
    every b in 0..@group_of.size + 1 {
      result.is_at_most(a, b) == @would_be_at_most(placement, group, answer, a, b)
    }
  }

  items = range_list(0, @group_of.size + 1)
  Order {
    at_most: items.map(a => items.map(b => @would_be_at_most(placement, group, answer, a, b))),
  }
}

proof fn could_answer(groups: Groups, placement: Placement, group: Size, answer: Comparison) {
  spec order = groups.order_with(placement, group, answer)

  require placement.fits(groups.relation), group < groups.leaders.size, placement.is_open(group)
  require answer != :equal, placement.allows(group, answer)

  claim order.is_consistent() and groups.admits(order, placement)
  claim order.compare(groups.group_of.size, groups.leaders[group]) == answer

  prove not placement.lesser.has(group) and not placement.greater.has(group)
  prove groups.group_of[groups.leaders[group]] == group
  prove order.is_at_most(groups.group_of.size, groups.leaders[group]) == (answer == :less)
  prove order.is_at_most(groups.leaders[group], groups.group_of.size) == (answer == :greater)
}
