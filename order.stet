// Lines the items up so that none comes before a lesser one.

import bitset { BitSet }
import ./relation { Relation }

// Returns every item, given each one's group. Each place goes to the earliest item that has no
// lesser one left to place.
pub fn stable_order(relation: Relation, group_of: [Size]) -> List<Size> {
  var members = List.filled(relation.size(), List<Size>())
  for item, group in group_of { members[group].push(item) }

  // For each group, how many of the groups below it still have items to place.
  var blockers = relation.below.map(lesser => lesser.count())
  var unplaced = members.map(items => items.size), ready = BitSet.new(), order = List<Size>()
  for item, group in group_of {
    if blockers[group] == 0 { ready.add(item) }
  }

  while ready.first_from(0) is some(item) {
    ready.remove(item)
    order.push(item)
    group = group_of[item]
    unplaced[group] -= 1
    if unplaced[group] > 0 { continue }

    for higher in relation.above[group].list() {
      blockers[higher] -= 1
      if blockers[higher] == 0 {
        for member in members[higher] { ready.add(member) }
      }
    }
  }

  order
}
