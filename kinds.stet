// What the caller has said is alike, by giving items kinds.

import ./comparison { Comparison, are_alike }

// Which items share a kind, by their positions.
pub type Kinds {
  // For each item, the first of its kind. An item with no kind is its own first, or is past the
  // end.
  firsts: List<Size>,
}
  claim every item, first in @firsts { first <= item and @firsts[first] == first }

// No item has a kind, however many items there are.
pub fn Kinds.nothing_alike() -> Kinds { Kinds { firsts: [] } }

// Takes each item's kind, or none for an item that has no kind.
pub fn Kinds.of<K: Key + Owned + Copy>(kinds: [K?]) -> Kinds {
  claim result.firsts.size == kinds.size
  claim every a in 0..kinds.size {
    every b in 0..kinds.size {
      a == b or result.are_shared(a, b) == (kinds[a] is not none and kinds[a] == kinds[b])
    }
  }

  var first_of = Map<K, Size>(), firsts = List<Size>()
  for item, kind in kinds {
    invariant every named, first in first_of {
      first < item and kinds[first] == named and firsts[first] == first
    }

    invariant firsts.size == item and every earlier, first in firsts {
      first <= earlier
        and if kinds[earlier] is some(named) {
          first_of.get(named) == first
        } else {
          first == earlier
        }
    }

    firsts.push(if kind is some(named) { first_of.get_or_insert(named, item) } else { item })
  }

  Kinds { firsts }
}

expect Kinds.of([some(7), none, some(3), some(7), none, some(3)]).firsts == [0, 1, 2, 0, 4, 2]

// Returns the first item of this one's kind, if that's an earlier item.
pub fn Kinds.first_before(self, item: Size) -> Size? {
  if @firsts.get(item) is some(first) and first < item { first } else { none }
}

// The items at these two positions have the same kind.
pub spec fn Kinds.are_shared(self, a: Int, b: Int) -> Bool {
  0 <= a < @firsts.size and 0 <= b < @firsts.size and @firsts[a] == @firsts[b]
}

// Each item really is alike to the first of its kind.
pub spec fn Kinds.are_true<T, E>(
  self,
  items: [T],
  compare: fn(T, T) -> Comparison fails E,
) -> Bool {
  every item, first in @firsts { first == item or are_alike(items, compare, item, first) }
}

// The public calls' claims speak of the caller's own `kind_of`, in these terms.

pub spec fn share_a_kind<T, K: Key + Owned + Copy>(
  items: [T],
  kind_of: fn(T) -> K?,
  a: Int,
  b: Int,
) -> Bool {
  0 <= a < items.size
    and 0 <= b < items.size
    and kind_of(items[a]) is not none
    and kind_of(items[a]) == kind_of(items[b])
}

// Any two items of one kind really are alike.
pub spec fn are_true_kinds<T, E, K: Key + Owned + Copy>(
  items: [T],
  compare: fn(T, T) -> Comparison fails E,
  kind_of: fn(T) -> K?,
) -> Bool {
  every a in 0..items.size {
    every b in 0..items.size {
      if a != b and share_a_kind(items, kind_of, a, b) { are_alike(items, compare, a, b) }
    }
  }
}
