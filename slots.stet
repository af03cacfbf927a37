// Gives each group some slots, which are the places that it needs in the chains. Equal items share
// one, and alike items need one each.
//
// A group's slots are incomparable with one another, and stand to the rest as the group does. There
// can be millions, so a row of bits is only ever kept by group, and never by slot.

import bitset { BitSet }
import ./relation { Relation }

// The slots are numbered from 0, a group at a time, and each after all that are less than it.
pub type Slots {
  pub readonly relation: read Relation,
  pub readonly group_of: List<Size>,  // Each slot's group.
  pub readonly starts: List<Size>,    // Each group's first slot.
  pub readonly counts: List<Size>,    // How many slots each group has.
}
  claim @starts.size == @relation.below.size and @counts.size == @relation.below.size
  claim every slot, group in @group_of {
    group < @starts.size and @starts[group] <= slot < @starts[group] + @counts[group]
  }
  claim every group, start in @starts {
    @counts[group] > 0 and owns_slots(@group_of, group, start, @counts[group])
  }
  claim every later in 0..@group_of.size {
    every earlier in 0..later + 1 {
      not @relation.below[@group_of[earlier]].has(@group_of[later])
    }
  }

internal fn Slots.new(relation: Relation, take counts: List<Size>) -> Slots {
  from relation

  proved require counts.size == relation.below.size, every count in counts { count > 0 }
  claim identical(result.relation, relation) and result.counts == old counts

  var group_of = List<Size>(), starts: List<Size> = List.filled(counts.size, 0)
  for done, group in relation.ascending {
    invariant every slot, other in group_of {
      other < starts.size
        and relation.rank(other) < done
        and starts[other] <= slot < starts[other] + counts[other]
    }

    invariant every other, start in starts {
      if relation.rank(other) < done { owns_slots(group_of, other, start, counts[other]) }
    }

    starts[group] = group_of.size
    group_of.grow_by(counts[group], group)
  }

  Slots { relation, group_of, starts, counts }
}

pub fn Slots.size(self) -> Size { @group_of.size }

// The slot after a group's last.
internal fn Slots.end(self, group: Size) -> Size {
  proved require group < @starts.size

  @starts[group] + @counts[group]
}

// The slots that a search has tried. It takes each group's from the last one down.
pub type Tried {
  left: List<Size>,            // How many slots each group has that haven't been tried.
  pub readonly spent: BitSet,  // The groups that have none.
}

pub fn Tried.new(slots: Slots) -> Tried {
  claim result.fits(slots) and every slot in 0..slots.group_of.size { not result.has(slots, slot) }

  Tried { left: slots.counts, spent: BitSet.new() }
}

// Tries another of a group's slots, and returns it.
internal fn Tried.next_of(edit self, slots: Slots, group: Size) -> Size {
  proved require @fits(slots), group < slots.starts.size, not @spent.has(group)
  claim @fits(slots) and 0 <= @untried_count() < (old self).untried_count()
  claim result < slots.group_of.size and slots.group_of[result] == group
  claim not (old self).has(slots, result)
  claim every slot in 0..slots.group_of.size {
    @has(slots, slot) == (slot == result or (old self).has(slots, slot))
  }

  @left[group] -= 1
  if @left[group] == 0 { @spent.add(group) }
  slots.starts[group] + @left[group]
}

pub spec fn Slots.is_less(self, low: Int, high: Int) -> Bool {
  0 <= high < @group_of.size and @is_in(low, @relation.below[@group_of[high]])
}

// The slot's group is in the set.
pub spec fn Slots.is_in(self, slot: Int, groups: BitSet) -> Bool {
  0 <= slot < @group_of.size and groups.has(@group_of[slot])
}

pub spec fn Tried.fits(self, slots: Slots) -> Bool {
  @left.size == slots.counts.size and every group, count in @left {
    count <= slots.counts[group] and @spent.has(group) == (count == 0)
  }
}

pub spec fn Tried.has(self, slots: Slots, slot: Int) -> Bool {
  0 <= slot < slots.group_of.size
    and slots.group_of[slot] < @left.size
    and slot >= slots.starts[slots.group_of[slot]] + @left[slots.group_of[slot]]
}

pub spec fn Tried.untried_count(self) -> Int { @left.sum() }

// The `count` slots from `start` are all the group's.
spec fn owns_slots(group_of: [Size], group: Int, start: Size, count: Size) -> Bool {
  start + count <= group_of.size and every slot in start..start + count { group_of[slot] == group }
}
