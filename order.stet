// Lines the items up so that none comes before a lesser one.

part proofs/order

import bitset { BitSet }
import ./buckets { are_buckets }
import ./relation { Relation, has_full_size, lists_each_once }

// Returns every item, given each one's group and each group's members. Each place goes to the
// earliest item that has no lesser one left to place.
internal fn stable_order(
  relation: Relation,
  group_of: [Size],
  members: [List<Size>],
) -> List<Size> {
  proved require are_groups(relation, group_of), are_members(relation, group_of, members)
  claim never panics
  claim terminates
  claim result.size == group_of.size and lists_each_once(result, group_of.size)
  claim every place, item in result { is_first_free(relation, group_of, result[..place], item) }
  claim puts_lesser_first(relation, group_of, result)

  var blockers = count_blockers(relation, group_of), ready = BitSet.new(), order = List<Size>()
  for item, group in group_of {
    invariant every other: Int {
      ready.has(other) == (0 <= other < item and blockers[group_of[other]] == 0)
    }

    if blockers[group] == 0 { ready.add(item) }
  }

  // No item before `start` is ready. It only goes back when a group is freed, so the items are
  // searched once for each group, and not once for each place.
  var start: Size = 0
  while ready.first_from(start) is some(item) {
    // A group's blockers are the lesser items that are still to be placed.
    invariant counts_blockers(relation, group_of, order, blockers)
    invariant every other: Int {
      ready.has(other) == is_free(relation, group_of, order, other)
    }

    invariant every earlier in 0..start { not ready.has(earlier) }
    invariant is_valid_start(relation, group_of, order)
    decreases group_of.size - order.size

    // An importer's proof that nothing panics needs this step.
    prove item < group_of.size
    proof pigeonhole_in_range(order, placed => placed, 0, group_of.size)
    spec before = order
    spec blockers_before = blockers
    ready.remove(item)
    order.push(item)
    has_freed = release(relation.above[group_of[item]].list(), members, edit blockers, edit ready)
    start = if has_freed { 0 } else { item }
    proof placing_unblocks(relation, group_of, before, item, blockers_before, blockers)
  }

  proof nothing_is_left(relation, group_of, order)
  proof has_full_size(order, group_of.size)
  order
}

// Returns how many items are less than each group.
fn count_blockers(relation: Relation, group_of: [Size]) -> List<Int> {
  proved require are_groups(relation, group_of)
  claim never panics
  claim counts_blockers(relation, group_of, [], result)

  var blockers = List.filled(relation.size(), 0)
  for counted, group in group_of {
    // An importer's proof that nothing overflows needs this bound.
    invariant every count in blockers { count <= counted }

    spec before = blockers
    higher = relation.above[group].list()
    for done, next in higher {
      invariant every high in 0..blockers.size {
        blockers[high] == before[high] + Int(higher[..done].has(high))
      }

      blockers[next] += 1
    }
  }

  blockers
}

// Takes one blocker from each of these groups, and readies the members of those that have no more.
// Returns whether there were any such groups.
fn release(
  groups: [Size],
  members: [List<Size>],
  edit blockers: List<Int>,
  edit ready: BitSet,
) -> Bool {
  proved require members.size == blockers.size, every group in groups { group < blockers.size }
  proved require every at in 1..groups.size { groups[at - 1] < groups[at] }
  proved require every count in blockers { count >= 0 }
  claim never panics
  claim is_released(groups, members, old blockers, blockers, old ready, ready)
  claim result or identical(ready, old ready)

  var has_freed = false
  for done, group in groups {
    // An importer's proof that nothing overflows needs this bound.
    invariant every count in blockers { count >= -done }

    blockers[group] -= 1
    if blockers[group] == 0 {
      add_each(edit ready, members[group])
      has_freed = true
    }
  }

  has_freed
}

fn add_each(edit set: BitSet, numbers: [Size]) {
  claim every n: Int {
    set.has(n) == ((old set).has(n) or any number in numbers { number == n })
  }

  for next in numbers { set.add(next) }
}

pub spec fn are_groups(relation: Relation, group_of: [Size]) -> Bool {
  every group in group_of { group < relation.below.size }
}

pub spec fn are_members(relation: Relation, group_of: [Size], members: [List<Size>]) -> Bool {
  members.size == relation.below.size and are_buckets(members, group_of, group_of.size)
}

// Unlike `has`, this takes any number that a proof can make, as an importer's proofs need it to.
pub spec fn is_among(items: [Size], item: Int) -> Bool {
  any other in items { other == item }
}

// The item hasn't been placed, and all that are less than it have.
pub spec fn is_free(relation: Relation, group_of: [Size], placed: [Size], item: Int) -> Bool {
  require are_groups(relation, group_of)

  0 <= item < group_of.size and not is_among(placed, item) and every other in 0..group_of.size {
    if relation.below[group_of[item]].has(group_of[other]) { is_among(placed, other) }
  }
}

pub spec fn is_first_free(relation: Relation, group_of: [Size], placed: [Size], item: Int) -> Bool {
  opaque

  require are_groups(relation, group_of)

  is_free(relation, group_of, placed, item)
    and every earlier in 0..item { not is_free(relation, group_of, placed, earlier) }
}

// No item comes before one that's less than it.
pub spec fn puts_lesser_first(relation: Relation, group_of: [Size], order: [Size]) -> Bool {
  require are_groups(relation, group_of), every item in order { item < group_of.size }

  every later in 0..order.size {
    every earlier in 0..later {
      not relation.below[group_of[order[earlier]]].has(group_of[order[later]])
    }
  }
}
