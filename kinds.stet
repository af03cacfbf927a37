// Turns the caller's kinds, which say what's alike, into positions.

import ./comparison { Comparison, are_alike }

// Returns for each item the first that has its kind. An item with no kind is its own first.
pub fn first_of_each_kind<K: Key + Owned + Copy>(kinds: [K?]) -> List<Size> {
  claim result.size == kinds.size
  claim every item, first in result { first <= item and result[first] == first }
  claim every a in 0..kinds.size {
    every b in 0..kinds.size {
      a == b or (result[a] == result[b]) == (kinds[a] is not none and kinds[a] == kinds[b])
    }
  }

  var first_of = Map<K, Size>(), firsts = List<Size>()
  for item, kind in kinds {
    invariant every named, first in first_of {
      first < item and kinds[first] == named and firsts[first] == first
    }

    invariant firsts.size == item and every earlier, first in firsts {
      first <= earlier
        and if kinds[earlier] is some(named) {
          first_of.get(named) == first
        } else {
          first == earlier
        }
    }

    firsts.push(if kind is some(named) { first_of.get_or_insert(named, item) } else { item })
  }

  firsts
}

expect first_of_each_kind([some(7), none, some(3), some(7), none, some(3)]) == [0, 1, 2, 0, 4, 2]

pub spec fn share_a_kind<T, K: Key + Owned + Copy>(
  items: [T],
  kind_of: fn(T) -> K?,
  a: Int,
  b: Int,
) -> Bool {
  0 <= a < items.size
    and 0 <= b < items.size
    and kind_of(items[a]) is not none
    and kind_of(items[a]) == kind_of(items[b])
}

// Any two items of one kind really are alike.
pub spec fn are_true_kinds<T, E, K: Key + Owned + Copy>(
  items: [T],
  compare: fn(T, T) -> Comparison fails E,
  kind_of: fn(T) -> K?,
) -> Bool {
  every a in 0..items.size {
    every b in 0..items.size {
      if a != b and share_a_kind(items, kind_of, a, b) { are_alike(items, compare, a, b) }
    }
  }
}
