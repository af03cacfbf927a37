// Boxes for the scripts, and two ways to compare them.

import poset { Comparison }
import random

pub data Carton { width: Int, depth: Int, height: Int }

pub fn is_within(a: Carton, b: Carton) -> Bool {
  a.width <= b.width and a.depth <= b.depth and a.height <= b.height
}

// Boxes of one size are equal.
pub fn by_size(a: Carton, b: Carton) -> Comparison {
  Comparison.of(is_within(a, b), is_within(b, a))
}

pub fn fits_inside(a: Carton, b: Carton) -> Bool {
  a.width < b.width and a.depth < b.depth and a.height < b.height
}

// Boxes of one size are alike, since neither can hold the other.
pub fn by_fit(a: Carton, b: Carton) -> Comparison {
  Comparison.of(fits_inside(a, b), fits_inside(b, a))
}

// Each side is less than `limit`.
pub fn random_boxes(edit rng: random.Rng, count: Size, limit: Int) -> List<Carton> {
  List.filled_by(count, _ => {
    Carton { width: rng.below(limit), depth: rng.below(limit), height: rng.below(limit) }
  })
}
