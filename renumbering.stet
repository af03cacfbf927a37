// Gives new numbers to the groups that are kept when others go, so that there are no gaps.
//
// The last groups move into the gaps, and the rest keep their numbers. So most of a row of bits can
// be copied a word at a time, where closing up would move each bit by itself.

import bitset { BitSet }

pub type Renumbering {
  pub readonly old_of: List<Size>,   // For each new number, the old one.
  pub readonly new_of: List<Size?>,  // For each old number, the new one, if that group is kept.
  unmoved: BitSet,                   // The new numbers that are the same as the old.
  moved: List<Size>,                 // The other new numbers.
}
  claim every number, group in @old_of { group < @new_of.size and @new_of[group] == number }
  claim every group, found in @new_of {
    if found is some(number) { number < @old_of.size and @old_of[number] == group }
  }
  claim every number: Int {
    @unmoved.has(number) == (0 <= number < @old_of.size and @old_of[number] == number)
  }
  claim every number in @moved { number < @old_of.size }
  claim every number, group in @old_of { number == group or @moved.has(number) }

// Keeps those of the groups from 0 up to `count` that are in `kept`.
pub fn Renumbering.new(count: Size, kept: BitSet) -> Renumbering {
  claim result.new_of.size == count
  claim every group in 0..count { (result.new_of[group] is not none) == kept.has(group) }

  var old_of: List<Size> = List.filled_by(count, group => group)
  for group in reverse 0..count {
    // The groups still to be looked at are where they began, so `group` is also a place in the
    // list.
    invariant group <= old_of.size and every at in 0..group { old_of[at] == at }
    invariant every at in group..old_of.size {
      group <= old_of[at] < count and kept.has(old_of[at])
    }

    invariant every other in group..count {
      if kept.has(other) {
        any listed in old_of { listed == other }
      }
    }

    invariant old_of.all_distinct(other => other)

    if not kept.has(group) { old_of.swap_remove(group) }
  }

  var new_of: List<Size?> = List.filled(count, none), unmoved = BitSet.new(), moved = List<Size>()
  for number, group in old_of {
    new_of[group] = number
    if number == group { unmoved.add(number) } else { moved.push(number) }
  }

  Renumbering { old_of, new_of, unmoved, moved }
}

// Returns the new numbers of a set's groups that are kept.
pub fn Renumbering.of_set(self, groups: BitSet) -> BitSet {
  claim every number: Int {
    result.has(number) == (0 <= number < @old_of.size and groups.has(@old_of[number]))
  }

  // A BitSet never shrinks, so a copy of `groups` would keep room for all that have ever been
  // there.
  var numbers = copy @unmoved
  numbers.retain_all(groups)
  for number in @moved {
    if groups.has(@old_of[number]) { numbers.add(number) }
  }

  numbers
}
