// Any order among items, as a plain table. Only the claims about what's asked use this.

import ./comparison { Comparison }

// It says whether each item is at most each other. Items past its end are incomparable with all.
pub spec data Order { at_most: List<List<Bool>> }

pub spec fn Order.is_at_most(self, a: Int, b: Int) -> Bool {
  a == b or (0 <= a < @at_most.size and 0 <= b < @at_most[a].size and @at_most[a][b])
}

pub spec fn Order.compare(self, a: Int, b: Int) -> Comparison {
  Comparison.of(@is_at_most(a, b), @is_at_most(b, a))
}

pub spec fn Order.is_consistent(self) -> Bool {
  opaque

  (every row in @at_most { row.size == @at_most.size }) and every a in 0..@at_most.size {
    every b in 0..@at_most.size {
      every c in 0..@at_most.size {
        if @is_at_most(a, b) and @is_at_most(b, c) { @is_at_most(a, c) }
      }
    }
  }
}
