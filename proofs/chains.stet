part of chains

// Each link goes up to a greater slot, and the two fields agree about them.
spec fn Links.fit(self, slots: Slots) -> Bool {
  count = slots.group_of.size
  @up.size == count
    and @down.size == count
    and (every low in 0..count {
      if @up[low] is some(high) {
        high < count and @down[high] == low and slots.is_less(low, high)
      }
    })
    and every high in 0..count {
      if @down[high] is some(low) { low < count and @up[low] == high }
    }
}

// Each slot of the path is less than what the next one is linked to.
spec fn Links.can_shift(self, slots: Slots, path: [Size]) -> Bool {
  require @fit(slots)

  (every slot in path { slot < @up.size }) and every j in 1..path.size {
    @up[path[j]] is some(high)
      and slots.is_less(path[j - 1], high)
      and every i in 1..j { path[i] != path[j] }
  }
}

// All that's above a top or a rival has been reached, unless that slot is still waiting its turn.
spec fn is_surveyed(slots: Slots, links: Links, reached: BitSet, waiting: [Size]) -> Bool {
  require links.fit(slots)

  (every slot in waiting { slot < links.up.size }) and every low in 0..links.up.size {
    if links.up[low] is none or (links.up[low] is some(taken) and slots.is_in(taken, reached)) {
      waiting.has(low) or every high in 0..links.up.size {
        if slots.is_less(low, high) { slots.is_in(high, reached) }
      }
    }
  }
}

// The lowest `done` slots are in chains that ascend, and `tops` has the highest so far of each.
spec fn are_tops(slots: Slots, links: Links, chain_of: [Size], tops: [Size], done: Int) -> Bool {
  require links.fit(slots), chain_of.size == slots.group_of.size

  (every chain, top in tops {
    top < chain_of.size
      and top < done
      and chain_of[top] == chain
      and if links.up[top] is some(next) { next >= done }
  })
    and (every slot, chain in chain_of {
      if slot < done {
        chain < tops.size
          and if slot != tops[chain] {
            slots.is_less(slot, tops[chain]) and links.up[slot] is some(next) and next < done
          }
      }
    })
    and every a in 0..chain_of.size {
      every b in 0..chain_of.size {
        if a < b < done and chain_of[a] == chain_of[b] { slots.is_less(a, b) }
      }
    }
}

// Each chain's pick wasn't reached, and the slot after it was, unless the pick is the top so far.
spec fn are_picks(
  slots: Slots,
  links: Links,
  reached: BitSet,
  chain_of: [Size],
  tops: [Size],
  picks: [Size],
  done: Int,
) -> Bool {
  require links.fit(slots), chain_of.size == slots.group_of.size, tops.size == picks.size

  every chain, pick in picks {
    pick < chain_of.size
      and pick < done
      and chain_of[pick] == chain
      and not slots.is_in(pick, reached)
      and (pick == tops[chain] or (links.up[pick] is some(next) and slots.is_in(next, reached)))
  }
}

spec fn Links.has_no_rival_in(self, slots: Slots, step: BitSet) -> Bool {
  every high in 0..@down.size { not slots.is_in(high, step) or @down[high] is none }
}

// The last step holds no rival, unless that's in a slot that has been tried.
spec fn Links.ends_at_bottoms(self, slots: Slots, steps: [BitSet], tried: Tried) -> Bool {
  steps.size > 0 and every high in 0..@down.size {
    if slots.is_in(high, steps[steps.size - 1]) and not tried.has(slots, high) {
      @down[high] is none
    }
  }
}

// The rest is for the proof that the search ends.

spec fn Links.chain_count(self) -> Int { @up.count(next => next is none) }

// How many of the numbers before `end` aren't in the set.
spec fn count_missing(set: BitSet, end: Size) -> Int {
  claim result >= 0

  if end == 0 { 0 } else { count_missing(set, end - 1) + Int(not set.has(end - 1)) }
}

proof fn fewer_missing(before: BitSet, after: BitSet, end: Size) {
  require every n in 0..end {
    if before.has(n) { after.has(n) }
  }

  claim count_missing(after, end) <= count_missing(before, end)
  claim if any n in 0..end { after.has(n) and not before.has(n) } {
    count_missing(after, end) < count_missing(before, end)
  }

  if end > 0 { fewer_missing(before, after, end - 1) }
}

// The tops move at the first step, and after that, the rivals for the slots of the step before.
spec fn Links.moves_at(self, slots: Slots, low: Int, steps: [BitSet], at: Int) -> Bool {
  0 <= low < @up.size
    and 0 <= at <= steps.size
    and if at == 0 {
      @up[low] is none
    } else {
      @up[low] is some(taken) and slots.is_in(taken, steps[at - 1])
    }
}

// Each slot of a step is above one that moves at that step, and is in no other step.
spec fn are_steps(slots: Slots, links: Links, steps: [BitSet]) -> Bool {
  are_apart(steps) and every at in 0..steps.size {
    every high in 0..slots.group_of.size {
      if slots.is_in(high, steps[at]) {
        any low in 0..slots.group_of.size {
          links.moves_at(slots, low, steps, at) and slots.is_less(low, high)
        }
      }
    }
  }
}

spec fn are_apart(steps: [BitSet]) -> Bool {
  every j in 0..steps.size {
    every i in 0..j {
      every group: Int { not (steps[i].has(group) and steps[j].has(group)) }
    }
  }
}

spec fn is_union(set: BitSet, parts: [BitSet]) -> Bool {
  every group: Int {
    set.has(group) == any at in 0..parts.size { parts[at].has(group) }
  }
}

// All that's above this slot in the step has been tried.
spec fn is_spent(slots: Slots, low: Int, step: BitSet, tried: Tried) -> Bool {
  0 <= low < slots.group_of.size and every high in 0..slots.group_of.size {
    if slots.is_less(low, high) and slots.is_in(high, step) { tried.has(slots, high) }
  }
}

// Each slot that was tried has a rival, which has nothing left to try unless it's on the path.
spec fn Links.is_searched(self, slots: Slots, steps: [BitSet], tried: Tried, path: [Size]) -> Bool {
  (every high in 0..@down.size { not tried.has(slots, high) or @down[high] is not none })
    and every at in 1..steps.size {
      every high in 0..@down.size {
        if tried.has(slots, high)
            and slots.is_in(high, steps[at - 1])
            and @down[high] is some(rival) {
          (at < path.size and path[at] == rival) or is_spent(slots, rival, steps[at], tried)
        }
      }
    }
}

spec fn Links.has_no_bottom_in(self, slots: Slots, steps: [BitSet]) -> Bool {
  every at in 0..steps.size {
    every high in 0..@down.size { not slots.is_in(high, steps[at]) or @down[high] is not none }
  }
}

// If every search of a round fails, they've tried all of each step, and none of that was a bottom.
proof fn no_bottom_is_missed(slots: Slots, links: Links, steps: [BitSet], tried: Tried) {
  require links.fit(slots), steps.size > 0, are_steps(slots, links, steps)
  require links.is_searched(slots, steps, tried, [])
  require every top in 0..links.up.size {
    if links.up[top] is none { is_spent(slots, top, steps[0], tried) }
  }

  claim links.has_no_bottom_in(slots, steps)

  prove every at in 0..steps.size {
    every high in 0..links.down.size { not slots.is_in(high, steps[at]) or tried.has(slots, high) }
  } by {
    step_was_tried(slots, links, steps, tried, at)
  }
}

proof fn step_was_tried(slots: Slots, links: Links, steps: [BitSet], tried: Tried, at: Int) {
  require links.fit(slots), 0 <= at < steps.size, are_steps(slots, links, steps)
  require links.is_searched(slots, steps, tried, [])
  require every top in 0..links.up.size {
    if links.up[top] is none { is_spent(slots, top, steps[0], tried) }
  }

  claim every high in 0..links.down.size {
    not slots.is_in(high, steps[at]) or tried.has(slots, high)
  }

  if at > 0 { step_was_tried(slots, links, steps, tried, at - 1) }
}
