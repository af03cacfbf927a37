part of groups

// How the next item really stands to each group.
pub spec fn Groups.standings<T, E>(
  self,
  items: [T],
  compare: fn(T, T) -> Comparison fails E,
) -> [Comparison] {
  opaque

  claim result.size == @leaders.size
  claim every group in 0..result.size {
    result[group] == standing(items, compare, @group_of.size, @leaders[group])
  }

  @leaders.map(leader => standing(items, compare, @group_of.size, leader))
}

pub proof fn next_item_can_stand<T, E>(
  groups: Groups,
  items: [T],
  compare: fn(T, T) -> Comparison fails E,
) {
  require groups.group_of.size < items.size
  require is_consistent(items, compare), groups.follows(items, compare)
  claim can_stand(groups.standings(items, compare), groups.relation)
}

pub spec fn Groups.may_join(self, earlier: Size, bond: Bond) -> Bool {
  require earlier < @group_of.size

  @bonds[@group_of[earlier]] is not some(held) or held == bond
}

// There's one more item than before, in the group of an earlier one, and nothing else has changed.
pub spec fn Groups.is_joined(self, before: Groups, earlier: Size, bond: Bond) -> Bool {
  require earlier < before.group_of.size

  group = before.group_of[earlier]
  identical(@relation, before.relation)
    and @leaders == before.leaders
    and @group_of == before.group_of + [group]
    and @bonds == before.bonds.with_item_at(group, bond)
}

// The groups are right so far, and the next item really has this bond with an earlier one.
pub spec fn Groups.is_true_bond<T, E>(
  self,
  earlier: Size,
  bond: Bond,
  items: [T],
  compare: fn(T, T) -> Comparison fails E,
) -> Bool {
  next = @group_of.size
  earlier < next < items.size
    and is_consistent(items, compare)
    and @follows(items, compare)
    and match bond {
      :equal => standing(items, compare, next, earlier) == :equal
      :alike => are_alike(items, compare, next, earlier)
    }
}

proof fn true_bond_fits<T, E>(
  groups: Groups,
  earlier: Size,
  bond: Bond,
  items: [T],
  compare: fn(T, T) -> Comparison fails E,
) {
  require groups.is_true_bond(earlier, bond, items, compare)
  claim groups.may_join(earlier, bond)
}

proof fn joining_follows<T, E>(
  before: Groups,
  after: Groups,
  earlier: Size,
  bond: Bond,
  items: [T],
  compare: fn(T, T) -> Comparison fails E,
) {
  require before.is_true_bond(earlier, bond, items, compare), before.may_join(earlier, bond)
  require after.is_joined(before, earlier, bond)
  claim after.follows(items, compare)
}

// The groups are right so far, and the placement has how the next item really stands to each.
pub spec fn Groups.is_true_place<T, E>(
  self,
  placement: Placement,
  items: [T],
  compare: fn(T, T) -> Comparison fails E,
) -> Bool {
  @follows(items, compare)
    and placement.is_true(@standings(items, compare), @relation)
    and every group in 0..@leaders.size { not placement.is_open(group) }
}

proof fn new_group_follows<T, E>(
  before: Groups,
  after: Groups,
  placement: Placement,
  items: [T],
  compare: fn(T, T) -> Comparison fails E,
) {
  require before.is_true_place(placement, items, compare), placement.fits(before.relation)
  require after.leaders == before.leaders + [before.group_of.size]
  require after.group_of == before.group_of + [before.leaders.size]
  require after.bonds == before.bonds + [none]
  require after.relation.extends(before.relation, placement.lesser, placement.greater)
  claim after.follows(items, compare)

  prove every group, leader in before.leaders {
    placement.lesser.has(group) == is_at_most(items, compare, leader, before.group_of.size)
      and placement.greater.has(group) == is_at_most(items, compare, before.group_of.size, leader)
  }
}

pub proof fn knows_every_pair<T, E>(
  groups: Groups,
  items: [T],
  compare: fn(T, T) -> Comparison fails E,
) {
  require groups.group_of.size == items.size
  require is_consistent(items, compare), groups.follows(items, compare)
  claim every a in 0..items.size {
    every b in 0..items.size {
      a == b or (compare(items[a], items[b]) returns answer and groups.compare(a, b) == answer)
    }
  }
}

// Groups that know every pair of their own items follow any list that starts with those, so long
// as it doesn't tell alike ones apart.
pub proof fn follows_longer_list<T, E>(
  groups: Groups,
  items: [T],
  longer: [T],
  compare: fn(T, T) -> Comparison fails E,
) {
  require groups.group_of.size == items.size, items.size <= longer.size
  require every at in 0..items.size { identical(longer[at], items[at]) }
  require every a in 0..items.size {
    every b in 0..items.size {
      a == b or (compare(items[a], items[b]) returns answer and groups.compare(a, b) == answer)
    }
  }

  require every a in 0..items.size {
    every b in 0..items.size {
      if groups.is_alike(a, b) { are_alike(longer, compare, a, b) }
    }
  }

  claim groups.follows(longer, compare)
}
