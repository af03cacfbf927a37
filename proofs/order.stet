part of order

// How many of the items before `end` are less than a group, and haven't been placed.
spec fn blockers_among(
  relation: Relation,
  group_of: [Size],
  placed: [Size],
  group: Int,
  end: Int,
) -> Int {
  require 0 <= group < relation.below.size, 0 <= end <= group_of.size
  claim result >= 0
  claim (result == 0) == every item in 0..end {
    is_among(placed, item) or not relation.below[group].has(group_of[item])
  }

  if end == 0 { return 0 }
  is_blocker = relation.below[group].has(group_of[end - 1]) and not is_among(placed, end - 1)
  blockers_among(relation, group_of, placed, group, end - 1) + Int(is_blocker)
}

spec fn counts_blockers(
  relation: Relation,
  group_of: [Size],
  placed: [Size],
  blockers: [Int],
) -> Bool {
  blockers.size == relation.below.size and every group in 0..blockers.size {
    blockers[group] == blockers_among(relation, group_of, placed, group, group_of.size)
  }
}

// No item has been placed twice, or without all that are less than it.
spec fn is_valid_start(relation: Relation, group_of: [Size], placed: [Size]) -> Bool {
  require are_groups(relation, group_of)

  placed.all_distinct(item => item) and every item in placed {
    item < group_of.size and every other in 0..group_of.size {
      if relation.below[group_of[item]].has(group_of[other]) { is_among(placed, other) }
    }
  }
}

spec fn is_released(
  groups: [Size],
  members: [List<Size>],
  blockers_before: [Int],
  blockers: [Int],
  ready_before: BitSet,
  ready: BitSet,
) -> Bool {
  blockers.size == blockers_before.size
    and members.size == blockers.size
    and (every group in 0..blockers.size {
      blockers[group] == blockers_before[group] - Int(groups.has(group))
    })
    and every item: Int {
      ready.has(item)
        == (ready_before.has(item) or any group in 0..blockers.size {
          groups.has(group)
            and blockers[group] == 0
            and any member in members[group] { member == item }
        })
    }
}

proof fn one_fewer(
  relation: Relation,
  group_of: [Size],
  placed: [Size],
  item: Size,
  group: Size,
  end: Size,
) {
  require group < relation.below.size, end <= group_of.size, not is_among(placed, item)
  claim blockers_among(relation, group_of, placed + [item], group, end)
    == blockers_among(relation, group_of, placed, group, end)
      - Int(item < end and relation.below[group].has(group_of[item]))

  if end > 0 { one_fewer(relation, group_of, placed, item, group, end - 1) }
}

proof fn placing_unblocks(
  relation: Relation,
  group_of: [Size],
  placed: [Size],
  item: Size,
  before: [Int],
  after: [Int],
) {
  require counts_blockers(relation, group_of, placed, before), after.size == before.size
  require item < group_of.size, not is_among(placed, item)
  require every group in 0..after.size {
    after[group] == before[group] - Int(relation.below[group].has(group_of[item]))
  }

  claim counts_blockers(relation, group_of, placed + [item], after)

  prove every group in 0..after.size {
    after[group] == blockers_among(relation, group_of, placed + [item], group, group_of.size)
  } by {
    one_fewer(relation, group_of, placed, item, group, group_of.size)
  }
}

// If any item were left, then one from the lowest group that has any would be free.
proof fn nothing_is_left(relation: Relation, group_of: [Size], placed: [Size]) {
  require are_groups(relation, group_of)
  require every item in 0..group_of.size { not is_free(relation, group_of, placed, item) }
  claim every item in 0..group_of.size { is_among(placed, item) }

  prove every item in 0..group_of.size { is_among(placed, item) } by {
    is_placed(relation, group_of, placed, item)
  }
}

proof fn is_placed(relation: Relation, group_of: [Size], placed: [Size], item: Int) {
  require are_groups(relation, group_of), 0 <= item < group_of.size
  require every other in 0..group_of.size { not is_free(relation, group_of, placed, other) }
  decreases relation.rank(group_of[item])
  claim is_among(placed, item)

  prove every other in 0..group_of.size {
    if relation.below[group_of[item]].has(group_of[other]) { is_among(placed, other) }
  } by {
    is_placed(relation, group_of, placed, other)
  }
}
