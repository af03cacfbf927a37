// Shows which pairs a call compares.

import poset { Comparison }

// Adds a pair to those that have been compared, and returns the comparison's answer for it.
pub fn noted<T: Owned + Copy, E>(
  edit pairs: List<(T, T)>,
  a: T,
  b: T,
  compare: fn(T, T) -> Comparison fails E,
) -> Comparison {
  pairs.push((a, b))
  compare(a, b)
}

// The pairs that the ordinary sort compares, in their sequence.
pub fn pairs_to_sort<T: Owned + Copy>(items: [T], compare: fn(T, T) -> Comparison) -> List<(T, T)> {
  var pairs = List<(T, T)>()
  _ = poset.sort(items, (a, b) => noted(edit pairs, a, b, compare))
  pairs
}

pub fn comparison_count<T: Owned + Copy>(items: [T], compare: fn(T, T) -> Comparison) -> Int {
  pairs_to_sort(items, compare).size
}
