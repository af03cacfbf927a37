// Lines the items up so that none comes before a lesser one.

part proofs/order

import bitset { BitSet }
import ./buckets { are_buckets }
import ./groups { Groups }
import ./relation { has_full_size, lists_each_once }

// Returns every item, given each group's members. Each place goes to the earliest item that has no
// lesser one left to place.
internal fn stable_order(groups: Groups, members: [List<Size>]) -> List<Size> {
  proved require are_members(groups, members)
  claim never panics
  claim terminates
  claim is_valid_order(groups, result)
  claim every place, item in result { is_first_free(groups, result[..place], item) }

  var blockers = count_blockers(groups), ready = BitSet.new(), order = List<Size>()
  for item, group in groups.group_of {
    invariant every other: Int {
      ready.has(other) == (0 <= other < item and blockers[groups.group_of[other]] == 0)
    }

    if blockers[group] == 0 { ready.add(item) }
  }

  // No item before `start` is ready. It only goes back when a group is freed, so the items are
  // searched once for each group, and not once for each place.
  var start: Size = 0
  while ready.first_from(start) is some(item) {
    // A group's blockers are the lesser items that are still to be placed.
    invariant counts_blockers(groups, order, blockers)
    invariant every other: Int { ready.has(other) == is_free(groups, order, other) }
    invariant every earlier in 0..start { not ready.has(earlier) }
    invariant is_valid_start(groups, order)
    decreases groups.group_of.size - order.size

    // An importer's proof that nothing panics needs this step.
    prove item < groups.group_of.size
    proof pigeonhole_in_range(order, placed => placed, 0, groups.group_of.size)
    spec before = order
    spec blockers_before = blockers
    ready.remove(item)
    order.push(item)
    higher = groups.relation.above[groups.group_of[item]].list()
    has_freed = release(higher, members, edit blockers, edit ready)
    start = if has_freed { 0 } else { item }
    proof placing_unblocks(groups, before, item, blockers_before, blockers)
  }

  proof nothing_is_left(groups, order)
  proof has_full_size(order, groups.group_of.size)
  order
}

// Returns how many items are less than each group.
fn count_blockers(groups: Groups) -> List<Int> {
  claim never panics
  claim counts_blockers(groups, [], result)

  var blockers = List.filled(groups.relation.size(), 0)
  for counted, group in groups.group_of {
    // An importer's proof that nothing overflows needs this bound.
    invariant every count in blockers { count <= counted }

    spec before = blockers
    higher = groups.relation.above[group].list()
    for done, next in higher {
      invariant every high in 0..blockers.size {
        blockers[high] == before[high] + Int(higher[..done].has(high))
      }

      blockers[next] += 1
    }
  }

  blockers
}

// Takes one blocker from each of these groups, and readies the members of those that have no more.
// Returns whether there were any such groups.
fn release(
  groups: [Size],
  members: [List<Size>],
  edit blockers: List<Int>,
  edit ready: BitSet,
) -> Bool {
  proved require members.size == blockers.size, every group in groups { group < blockers.size }
  proved require every at in 1..groups.size { groups[at - 1] < groups[at] }
  proved require every count in blockers { count >= 0 }
  claim never panics
  claim is_released(groups, members, old blockers, blockers, old ready, ready)
  claim result or identical(ready, old ready)

  var has_freed = false
  for done, group in groups {
    // An importer's proof that nothing overflows needs this bound.
    invariant every count in blockers { count >= -done }

    blockers[group] -= 1
    if blockers[group] == 0 {
      add_each(edit ready, members[group])
      has_freed = true
    }
  }

  has_freed
}

fn add_each(edit set: BitSet, numbers: [Size]) {
  claim every n: Int {
    set.has(n) == ((old set).has(n) or any number in numbers { number == n })
  }

  for next in numbers { set.add(next) }
}

pub spec fn are_members(groups: Groups, members: [List<Size>]) -> Bool {
  members.size == groups.relation.below.size
    and are_buckets(members, groups.group_of, groups.group_of.size)
}

// Unlike `has`, this takes any number that a proof can make, as an importer's proofs need it to.
pub spec fn is_among(items: [Size], item: Int) -> Bool {
  any other in items { other == item }
}

pub spec fn are_items(groups: Groups, items: [Size]) -> Bool {
  every item in items { item < groups.group_of.size }
}

// All that's less than the item has been placed.
pub spec fn is_ready(groups: Groups, placed: [Size], item: Int) -> Bool {
  every other in 0..groups.group_of.size {
    if groups.is_less(other, item) { is_among(placed, other) }
  }
}

// The item hasn't been placed, and all that are less than it have.
pub spec fn is_free(groups: Groups, placed: [Size], item: Int) -> Bool {
  0 <= item < groups.group_of.size and not is_among(placed, item) and is_ready(groups, placed, item)
}

pub spec fn is_first_free(groups: Groups, placed: [Size], item: Int) -> Bool {
  opaque

  is_free(groups, placed, item)
    and every earlier in 0..item { not is_free(groups, placed, earlier) }
}

// The list has every item once, and none before one that's less than it.
pub spec fn is_valid_order(groups: Groups, items: [Size]) -> Bool {
  items.size == groups.group_of.size
    and lists_each_once(items, groups.group_of.size)
    and puts_lesser_first(groups, items)
}

// A valid order could start with these, since none has been placed twice, or before a lesser one.
pub spec fn is_valid_start(groups: Groups, placed: [Size]) -> Bool {
  are_items(groups, placed)
    and placed.all_distinct(item => item)
    and puts_lesser_first(groups, placed)
    and every item in placed { is_ready(groups, placed, item) }
}

// No item comes before one that's less than it.
spec fn puts_lesser_first(groups: Groups, items: [Size]) -> Bool {
  every later in 0..items.size {
    every earlier in 0..later { not groups.is_less(items[later], items[earlier]) }
  }
}
