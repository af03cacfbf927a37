// The order among groups of equal items. Groups are numbered from 0 as they're added.

import bitset { BitSet }
import ./comparison { Comparison }

// Both directions are stored, so that an inference either way is one operation on a row of bits.
pub type Relation {
  pub readonly below: List<BitSet> = [],    // For each group, all the groups that are less than it.
  pub readonly above: List<BitSet> = [],    // For each group, all the groups that are greater.
  pub readonly ascending: List<Size> = [],  // Every group, each after all that are less than it.
}

pub fn Relation.new() -> Relation { Relation {} }

pub fn Relation.size(self) -> Size { @below.size }

pub fn Relation.is_less(self, low: Size, high: Size) -> Bool { @below[high].has(low) }

pub fn Relation.compare(self, a: Size, b: Size) -> Comparison {
  Comparison.of(a == b or @is_less(a, b), a == b or @is_less(b, a))
}

// Adds a group, given all the groups that are less than it and all that are greater.
pub fn Relation.add(edit self, take lesser: BitSet, take greater: BitSet) {
  group = @size()
  for low in lesser.list() { @above[low].add(group) }
  for high in greater.list() { @below[high].add(group) }

  at = @ascending.find_where(other => greater.has(other)) else @ascending.size
  @ascending.insert(at, group)
  @below.push(lesser)
  @above.push(greater)
}
