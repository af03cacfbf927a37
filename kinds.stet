// Turns the caller's kinds, which say what's alike, into positions.

// Returns for each item the first that has its kind. An item with no kind is its own first.
pub fn first_of_each_kind<K: Key + Owned + Copy>(kinds: [K?]) -> List<Size> {
  claim result.size == kinds.size
  claim every item, first in result { first <= item and result[first] == first }
  claim every a in 0..kinds.size {
    every b in 0..kinds.size {
      a == b or (result[a] == result[b]) == (kinds[a] is not none and kinds[a] == kinds[b])
    }
  }

  var first_of = Map<K, Size>(), firsts = List<Size>()
  for item, kind in kinds {
    firsts.push(if kind is some(named) { first_of.get_or_insert(named, item) } else { item })
  }

  firsts
}

expect first_of_each_kind([some(7), none, some(3), some(7), none, some(3)]) == [0, 1, 2, 0, 4, 2]
