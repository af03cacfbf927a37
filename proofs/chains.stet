part of chains

// Each link goes up to a greater group, and the three fields agree about them.
spec fn Links.fit(self, relation: Relation) -> Bool {
  count = relation.below.size
  @up.size == count
    and @down.size == count
    and (every low in 0..count {
      if @up[low] is some(high) {
        high < count and @down[high] == low and relation.below[high].has(low)
      }
    })
    and (every high in 0..count {
      if @down[high] is some(low) { low < count and @up[low] == high }
    })
    and every group: Int {
      @bottoms.has(group) == (0 <= group < count and @down[group] is none)
    }
}

// Each group of the path is less than what the next one is linked to.
spec fn Links.can_shift(self, relation: Relation, path: [Size]) -> Bool {
  require @fit(relation)

  (every group in path { group < @up.size }) and every j in 1..path.size {
    @up[path[j]] is some(high)
      and relation.below[high].has(path[j - 1])
      and every i in 1..j { path[i] != path[j] }
  }
}

// All that's above a top or a rival has been reached, unless that group is still waiting its turn.
spec fn is_surveyed(relation: Relation, links: Links, reached: BitSet, waiting: [Size]) -> Bool {
  require links.fit(relation)

  (every group in waiting { group < links.up.size }) and every low in 0..links.up.size {
    if links.up[low] is none or (links.up[low] is some(taken) and reached.has(taken)) {
      waiting.has(low) or every high in 0..links.up.size {
        if relation.above[low].has(high) { reached.has(high) }
      }
    }
  }
}

// The lowest `done` groups are in chains that ascend, and `tops` has the highest so far of each.
spec fn are_tops(
  relation: Relation,
  links: Links,
  chain_of: [Size],
  tops: [Size],
  done: Int,
) -> Bool {
  require links.fit(relation), chain_of.size == relation.below.size

  (every chain, top in tops {
    top < chain_of.size
      and relation.rank(top) < done
      and chain_of[top] == chain
      and if links.up[top] is some(next) { relation.rank(next) >= done }
  })
    and (every group, chain in chain_of {
      if relation.rank(group) < done {
        chain < tops.size
          and if group != tops[chain] {
            relation.below[tops[chain]].has(group)
              and links.up[group] is some(next)
              and relation.rank(next) < done
          }
      }
    })
    and every a in 0..chain_of.size {
      every b in 0..chain_of.size {
        if relation.rank(a) < relation.rank(b) < done and chain_of[a] == chain_of[b] {
          relation.below[b].has(a)
        }
      }
    }
}

// Each chain's pick wasn't reached, and the group after it was, unless the pick is the top so far.
spec fn are_picks(
  relation: Relation,
  links: Links,
  reached: BitSet,
  chain_of: [Size],
  tops: [Size],
  picks: [Size],
  done: Int,
) -> Bool {
  require links.fit(relation), chain_of.size == relation.below.size, tops.size == picks.size

  every chain, pick in picks {
    pick < chain_of.size
      and relation.rank(pick) < done
      and chain_of[pick] == chain
      and not reached.has(pick)
      and (pick == tops[chain] or (links.up[pick] is some(next) and reached.has(next)))
  }
}

// The last step holds no rival, unless that's in a group that has been tried.
spec fn Links.ends_at_bottoms(self, steps: [BitSet], tried: BitSet) -> Bool {
  steps.size > 0 and every high in 0..@down.size {
    if steps[steps.size - 1].has(high) and not tried.has(high) { @down[high] is none }
  }
}
