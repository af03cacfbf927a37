// Finds the groups that are next to a group, with nothing in between.
//
// Each search starts with every group on one side, and strikes out all that's beyond another.
// Going outward from the nearest, only true neighbors are left to do the striking.

import bitset { BitSet }
import ./relation { Relation }

internal fn groups_just_above(relation: Relation, group: Size) -> BitSet {
  proved require group < relation.above.size
  claim every high in 0..relation.below.size {
    result.has(high) == are_neighbors(relation, group, high)
  }

  var nearest = copy relation.above[group]
  for done, other in relation.ascending {
    invariant is_nearest(nearest, relation.above, group, relation.ascending[..done])

    if nearest.has(other) { nearest.remove_all(relation.above[other]) }
  }

  nearest
}

internal fn groups_just_below(relation: Relation, group: Size) -> BitSet {
  proved require group < relation.below.size
  claim every low in 0..relation.below.size {
    result.has(low) == are_neighbors(relation, low, group)
  }

  var nearest = copy relation.below[group]
  for at, other in reverse relation.ascending {
    invariant is_nearest(nearest, relation.below, group, relation.ascending[at..])

    if nearest.has(other) { nearest.remove_all(relation.below[other]) }
  }

  nearest
}

pub spec fn are_neighbors(relation: Relation, low: Int, high: Int) -> Bool {
  opaque

  require 0 <= low < relation.below.size, 0 <= high < relation.below.size

  relation.below[high].has(low) and every between in 0..relation.below.size {
    not (relation.below[between].has(low) and relation.below[high].has(between))
  }
}

// The set has just those of a group's row that none of the `others` comes between.
spec fn is_nearest(set: BitSet, rows: [BitSet], group: Size, others: [Size]) -> Bool {
  require group < rows.size, every other in others { other < rows.size }

  every far in 0..rows.size {
    set.has(far)
      == (rows[group].has(far)
        and every near in others { not (rows[group].has(near) and rows[near].has(far)) })
  }
}
