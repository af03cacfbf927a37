// Finds the groups that are next to a group, with nothing in between.
//
// Each search starts with every group on one side, and strikes out all that's beyond another.
// Going outward from the nearest, only true neighbors are left to do the striking.

import bitset { BitSet }
import ./relation { Relation }

pub fn groups_just_above(relation: Relation, group: Size) -> BitSet {
  var nearest = copy relation.above[group]
  for other in relation.ascending {
    if nearest.has(other) { nearest.remove_all(relation.above[other]) }
  }

  nearest
}

pub fn groups_just_below(relation: Relation, group: Size) -> BitSet {
  var nearest = copy relation.below[group]
  for other in reverse relation.ascending {
    if nearest.has(other) { nearest.remove_all(relation.below[other]) }
  }

  nearest
}
