part of order

// How many of the items before `end` are less than a group, and haven't been placed.
spec fn blockers_among(groups: Groups, placed: [Size], group: Int, end: Int) -> Int {
  require 0 <= group < groups.relation.below.size, 0 <= end <= groups.group_of.size
  claim result >= 0
  claim (result == 0) == every item in 0..end {
    is_among(placed, item) or not groups.relation.below[group].has(groups.group_of[item])
  }

  if end == 0 { return 0 }
  is_blocker =
    groups.relation.below[group].has(groups.group_of[end - 1]) and not is_among(placed, end - 1)
  blockers_among(groups, placed, group, end - 1) + Int(is_blocker)
}

spec fn counts_blockers(groups: Groups, placed: [Size], blockers: [Int]) -> Bool {
  blockers.size == groups.relation.below.size and every group in 0..blockers.size {
    blockers[group] == blockers_among(groups, placed, group, groups.group_of.size)
  }
}

spec fn is_released(
  groups: [Size],
  members: [List<Size>],
  blockers_before: [Int],
  blockers: [Int],
  ready_before: BitSet,
  ready: BitSet,
) -> Bool {
  blockers.size == blockers_before.size
    and members.size == blockers.size
    and (every group in 0..blockers.size {
      blockers[group] == blockers_before[group] - Int(groups.has(group))
    })
    and every item: Int {
      ready.has(item)
        == (ready_before.has(item) or any group in 0..blockers.size {
          groups.has(group)
            and blockers[group] == 0
            and any member in members[group] { member == item }
        })
    }
}

proof fn one_fewer(groups: Groups, placed: [Size], item: Size, group: Size, end: Size) {
  require group < groups.relation.below.size,
    end <= groups.group_of.size,
    not is_among(placed, item)
  claim blockers_among(groups, placed + [item], group, end)
    == blockers_among(groups, placed, group, end)
      - Int(item < end and groups.relation.below[group].has(groups.group_of[item]))

  if end > 0 { one_fewer(groups, placed, item, group, end - 1) }
}

proof fn placing_unblocks(groups: Groups, placed: [Size], item: Size, before: [Int], after: [Int]) {
  require counts_blockers(groups, placed, before), after.size == before.size
  require item < groups.group_of.size, not is_among(placed, item)
  require every group in 0..after.size {
    after[group] == before[group] - Int(groups.relation.below[group].has(groups.group_of[item]))
  }

  claim counts_blockers(groups, placed + [item], after)

  prove every group in 0..after.size {
    after[group] == blockers_among(groups, placed + [item], group, groups.group_of.size)
  } by {
    one_fewer(groups, placed, item, group, groups.group_of.size)
  }
}

// If any item were left, then one from the lowest group that has any would be free.
proof fn nothing_is_left(groups: Groups, placed: [Size]) {
  require every item in 0..groups.group_of.size { not is_free(groups, placed, item) }
  claim every item in 0..groups.group_of.size { is_among(placed, item) }

  prove every item in 0..groups.group_of.size { is_among(placed, item) } by {
    is_placed(groups, placed, item)
  }
}

proof fn is_placed(groups: Groups, placed: [Size], item: Int) {
  require 0 <= item < groups.group_of.size
  require every other in 0..groups.group_of.size { not is_free(groups, placed, other) }
  decreases groups.relation.rank(groups.group_of[item])
  claim is_among(placed, item)

  prove every other in 0..groups.group_of.size {
    if groups.is_less(other, item) { is_among(placed, other) }
  } by {
    is_placed(groups, placed, other)
  }
}
