// This file is only here for its proofs, and the package's users can't import it.

import ./comparison { Comparison }
import ./poset { Poset }

pub data NoAnswer {}

// A generic function is only proved for the closures that it's given. Any comparison that depends
// on just its two items can be written as a table, so this one stands for them all.
pub fn sort_by_table(items: [Size], answers: Map<(Size, Size), Comparison>) -> Poset {
  poset.sort(items, (a, b) => answers.get((a, b)) else fail NoAnswer {})
}
