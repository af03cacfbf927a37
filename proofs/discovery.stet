part of discovery

// How the next item really stands to each group.
spec fn Groups.standings<T, E>(
  self,
  items: [T],
  compare: fn(T, T) -> Comparison fails E,
) -> [Comparison] {
  opaque

  claim result.size == @leaders.size
  claim every group in 0..result.size {
    result[group] == standing(items, compare, @group_of.size, @leaders[group])
  }

  @leaders.map(leader => standing(items, compare, @group_of.size, leader))
}

proof fn next_item_can_stand<T, E>(
  groups: Groups,
  items: [T],
  compare: fn(T, T) -> Comparison fails E,
) {
  require groups.group_of.size < items.size
  require is_consistent(items, compare), groups.follows(items, compare)
  claim can_stand(groups.standings(items, compare), groups.relation)
}

proof fn answers_truly<T, E>(
  items: [T],
  compare: fn(T, T) -> Comparison fails E,
  a: Size,
  b: Size,
) {
  require is_consistent(items, compare), b < a < items.size
  claim compare(items[a], items[b]) returns answer and answer == standing(items, compare, a, b)
}

pub proof fn knows_every_pair<T, E>(
  groups: Groups,
  items: [T],
  compare: fn(T, T) -> Comparison fails E,
) {
  require groups.group_of.size == items.size
  require is_consistent(items, compare), groups.follows(items, compare)
  claim every a in 0..items.size {
    every b in 0..items.size {
      a == b
        or (compare(items[a], items[b]) returns answer
          and groups.relation.compare(groups.group_of[a], groups.group_of[b]) == answer)
    }
  }
}

// The items that were there before stand to one another as they did.
spec fn Groups.extends(self, before: Groups) -> Bool {
  every a in 0..before.group_of.size {
    every b in 0..before.group_of.size { @is_at_most(a, b) == before.is_at_most(a, b) }
  }
}

// The placement has this answer about how the next item stands to an earlier one.
spec fn Groups.holds(self, placement: Placement, earlier: Size, answer: Comparison) -> Bool {
  earlier < @group_of.size and placement.knows(@group_of[earlier], answer)
}

spec fn Groups.holds_answers(self, placement: Placement) -> Bool {
  every ask(_, _, earlier) returned answer { @holds(placement, earlier, answer) }
}
