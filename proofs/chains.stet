part of chains

// Each link goes up to a greater group, and the three fields agree about them.
spec fn Links.fit(self, relation: Relation) -> Bool {
  count = relation.below.size
  @up.size == count
    and @down.size == count
    and (every low in 0..count {
      if @up[low] is some(high) {
        high < count and @down[high] == low and relation.below[high].has(low)
      }
    })
    and (every high in 0..count {
      if @down[high] is some(low) { low < count and @up[low] == high }
    })
    and every group: Int {
      @bottoms.has(group) == (0 <= group < count and @down[group] is none)
    }
}

// Each group of the path is less than what the next one is linked to.
spec fn Links.can_shift(self, relation: Relation, path: [Size]) -> Bool {
  require @fit(relation)

  (every group in path { group < @up.size }) and every j in 1..path.size {
    @up[path[j]] is some(high)
      and relation.below[high].has(path[j - 1])
      and every i in 1..j { path[i] != path[j] }
  }
}

// All that's above a top or a rival has been reached, unless that group is still waiting its turn.
spec fn is_surveyed(relation: Relation, links: Links, reached: BitSet, waiting: [Size]) -> Bool {
  require links.fit(relation)

  (every group in waiting { group < links.up.size }) and every low in 0..links.up.size {
    if links.up[low] is none or (links.up[low] is some(taken) and reached.has(taken)) {
      waiting.has(low) or every high in 0..links.up.size {
        if relation.above[low].has(high) { reached.has(high) }
      }
    }
  }
}

// The lowest `done` groups are in chains that ascend, and `tops` has the highest so far of each.
spec fn are_tops(
  relation: Relation,
  links: Links,
  chain_of: [Size],
  tops: [Size],
  done: Int,
) -> Bool {
  require links.fit(relation), chain_of.size == relation.below.size

  (every chain, top in tops {
    top < chain_of.size
      and relation.rank(top) < done
      and chain_of[top] == chain
      and if links.up[top] is some(next) { relation.rank(next) >= done }
  })
    and (every group, chain in chain_of {
      if relation.rank(group) < done {
        chain < tops.size
          and if group != tops[chain] {
            relation.below[tops[chain]].has(group)
              and links.up[group] is some(next)
              and relation.rank(next) < done
          }
      }
    })
    and every a in 0..chain_of.size {
      every b in 0..chain_of.size {
        if relation.rank(a) < relation.rank(b) < done and chain_of[a] == chain_of[b] {
          relation.below[b].has(a)
        }
      }
    }
}

// Each chain's pick wasn't reached, and the group after it was, unless the pick is the top so far.
spec fn are_picks(
  relation: Relation,
  links: Links,
  reached: BitSet,
  chain_of: [Size],
  tops: [Size],
  picks: [Size],
  done: Int,
) -> Bool {
  require links.fit(relation), chain_of.size == relation.below.size, tops.size == picks.size

  every chain, pick in picks {
    pick < chain_of.size
      and relation.rank(pick) < done
      and chain_of[pick] == chain
      and not reached.has(pick)
      and (pick == tops[chain] or (links.up[pick] is some(next) and reached.has(next)))
  }
}

// The last step holds no rival, unless that's in a group that has been tried.
spec fn Links.ends_at_bottoms(self, steps: [BitSet], tried: BitSet) -> Bool {
  steps.size > 0 and every high in 0..@down.size {
    if steps[steps.size - 1].has(high) and not tried.has(high) { @down[high] is none }
  }
}

// The rest is for the proof that the search ends.

spec fn Links.chain_count(self) -> Int { @up.count(next => next is none) }

// How many of the numbers before `end` aren't in the set.
spec fn count_missing(set: BitSet, end: Size) -> Int {
  claim result >= 0

  if end == 0 { 0 } else { count_missing(set, end - 1) + Int(not set.has(end - 1)) }
}

proof fn fewer_missing(before: BitSet, after: BitSet, end: Size) {
  require every n in 0..end {
    if before.has(n) { after.has(n) }
  }

  claim count_missing(after, end) <= count_missing(before, end)
  claim if any n in 0..end { after.has(n) and not before.has(n) } {
    count_missing(after, end) < count_missing(before, end)
  }

  if end > 0 { fewer_missing(before, after, end - 1) }
}

// The tops move at the first step, and after that, the rivals for the groups of the step before.
spec fn Links.moves_at(self, low: Int, steps: [BitSet], at: Int) -> Bool {
  0 <= low < @up.size
    and 0 <= at <= steps.size
    and if at == 0 {
      @up[low] is none
    } else {
      @up[low] is some(taken) and steps[at - 1].has(taken)
    }
}

// Each group of a step is above one that moves at that step, and is in no other step.
spec fn are_steps(relation: Relation, links: Links, steps: [BitSet]) -> Bool {
  are_apart(steps) and every at in 0..steps.size {
    every high in 0..relation.above.size {
      if steps[at].has(high) {
        any low in 0..relation.above.size {
          links.moves_at(low, steps, at) and relation.above[low].has(high)
        }
      }
    }
  }
}

spec fn are_apart(steps: [BitSet]) -> Bool {
  every j in 0..steps.size {
    every i in 0..j {
      every group: Int { not (steps[i].has(group) and steps[j].has(group)) }
    }
  }
}

spec fn is_union(set: BitSet, parts: [BitSet]) -> Bool {
  every group: Int {
    set.has(group) == any at in 0..parts.size { parts[at].has(group) }
  }
}

// All that's above this group in the step has been tried.
spec fn is_spent(relation: Relation, low: Int, step: BitSet, tried: BitSet) -> Bool {
  0 <= low < relation.above.size and every high in 0..relation.above.size {
    if relation.above[low].has(high) and step.has(high) { tried.has(high) }
  }
}

// Each group that was tried has a rival, which has nothing left to try unless it's on the path.
spec fn Links.is_searched(
  self,
  relation: Relation,
  steps: [BitSet],
  tried: BitSet,
  path: [Size],
) -> Bool {
  (every high in 0..@down.size { not tried.has(high) or @down[high] is not none })
    and every at in 1..steps.size {
      every high in 0..@down.size {
        if tried.has(high) and steps[at - 1].has(high) and @down[high] is some(rival) {
          (at < path.size and path[at] == rival) or is_spent(relation, rival, steps[at], tried)
        }
      }
    }
}

spec fn Links.has_no_bottom_in(self, steps: [BitSet]) -> Bool {
  every at in 0..steps.size {
    every high in 0..@down.size { not steps[at].has(high) or @down[high] is not none }
  }
}

// If every search of a round fails, they've tried all of each step, and none of that was a bottom.
proof fn no_bottom_is_missed(relation: Relation, links: Links, steps: [BitSet], tried: BitSet) {
  require links.fit(relation), steps.size > 0, are_steps(relation, links, steps)
  require links.is_searched(relation, steps, tried, [])
  require every top in 0..links.up.size {
    if links.up[top] is none { is_spent(relation, top, steps[0], tried) }
  }

  claim links.has_no_bottom_in(steps)

  prove every at in 0..steps.size {
    every high in 0..links.down.size { not steps[at].has(high) or tried.has(high) }
  } by {
    step_was_tried(relation, links, steps, tried, at)
  }
}

proof fn step_was_tried(relation: Relation, links: Links, steps: [BitSet], tried: BitSet, at: Int) {
  require links.fit(relation), 0 <= at < steps.size, are_steps(relation, links, steps)
  require links.is_searched(relation, steps, tried, [])
  require every top in 0..links.up.size {
    if links.up[top] is none { is_spent(relation, top, steps[0], tried) }
  }

  claim every high in 0..links.down.size { not steps[at].has(high) or tried.has(high) }

  if at > 0 { step_was_tried(relation, links, steps, tried, at - 1) }
}
