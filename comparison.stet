// How one item stands to another.
pub type Comparison = less | greater | equal | incomparable

// Makes a Comparison of `a` with `b` from a test such as "fits inside" or "is a subset of", tried
// both ways: whether `a` is at most `b`, and whether `a` is at least `b`.
pub table Comparison.of(is_at_most: Bool, is_at_least: Bool) -> Comparison {
  true  | true  => :equal
  true  | false => :less
  false | true  => :greater
  false | false => :incomparable
}

// The claims about consistent comparisons use this table too, so they wouldn't notice a slip in it.
claim every is_at_most: Bool {
  every is_at_least: Bool {
    answer = Comparison.of(is_at_most, is_at_least)
    (answer is :less | :equal) == is_at_most and (answer is :greater | :equal) == is_at_least
  }
}

expect Comparison.of(1 <= 2, 1 >= 2) == :less and Comparison.of(2 <= 1, 2 >= 1) == :greater
expect Comparison.of(true, true) == :equal and Comparison.of(false, false) == :incomparable

// Comparing the items at these two positions gave an answer that the earlier answers rule out.
pub data Inconsistent { first: Size, second: Size, answer: Comparison }

Inconsistent is Shown {
  fn text(self) -> Text {
    "comparing item {@first} with item {@second} gave {@answer.name}, "
      + "which contradicts earlier comparisons"
  }
}

// The comparison answers for any two items, and its answers describe one order: swapping the items
// swaps less with greater, and "at most" carries over from one item to the next. What it says of an
// item and itself doesn't matter, since that's never asked.
pub spec fn is_consistent<T, E>(items: [T], compare: fn(T, T) -> Comparison fails E) -> Bool {
  opaque

  (every a in 0..items.size {
    every b in 0..items.size {
      a == b
        or (compare(items[a], items[b]) returns answer and answer == standing(items, compare, a, b))
    }
  })
    and every a in 0..items.size {
      every b in 0..items.size {
        every c in 0..items.size {
          if is_at_most(items, compare, a, b) and is_at_most(items, compare, b, c) {
            is_at_most(items, compare, a, c)
          }
        }
      }
    }
}

// Whether the item at position `a` is at most the one at `b`.
pub spec fn is_at_most<T, E>(
  items: [T],
  compare: fn(T, T) -> Comparison fails E,
  a: Int,
  b: Int,
) -> Bool {
  opaque

  claim if a == b { result }

  a == b
    or (0 <= a < items.size
      and 0 <= b < items.size
      and compare(items[a], items[b]) returns answer
      and answer is :less | :equal)
}

// The items at these two positions are incomparable, and stand the same way to every other item.
pub spec fn are_alike<T, E>(
  items: [T],
  compare: fn(T, T) -> Comparison fails E,
  a: Int,
  b: Int,
) -> Bool {
  opaque

  not is_at_most(items, compare, a, b)
    and not is_at_most(items, compare, b, a)
    and every other in 0..items.size {
      other == a
        or other == b
        or (is_at_most(items, compare, a, other) == is_at_most(items, compare, b, other)
          and is_at_most(items, compare, other, a) == is_at_most(items, compare, other, b))
    }
}

// The comparison gives this answer for the items at positions `a` and `b`, taken in that order.
pub spec fn says<T, E>(
  items: [T],
  compare: fn(T, T) -> Comparison fails E,
  a: Int,
  b: Int,
  answer: Comparison,
) -> Bool {
  opaque

  0 <= a < items.size
    and 0 <= b < items.size
    and compare(items[a], items[b]) returns given
    and given == answer
}

// How the item at position `a` stands to the one at `b`.
pub spec fn standing<T, E>(
  items: [T],
  compare: fn(T, T) -> Comparison fails E,
  a: Int,
  b: Int,
) -> Comparison {
  Comparison.of(is_at_most(items, compare, a, b), is_at_most(items, compare, b, a))
}
