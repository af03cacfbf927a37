// The terms that the claims in poset.stet are written in. An importer's claims can use them too.

part of poset

// Four terms say that a result is right for a list. They differ in what they say of the items that
// it has taken as alike, which only matters to a later addition:
// - `has_answers_of` says nothing of them. Use it for a result that you'll only read or remove
//   from.
// - `is_sort_of` says that there are none. Use it if you never give kinds. `sort` and
//   `sort_checked` establish it, and `add`, `add_from` and `remove` keep it.
// - `is_sort_by_kind` says that they share a kind. Use it if you always give kinds. `sort_alike`
//   establishes it, and `add_alike_from` and `remove` keep it.
// - `can_lengthen` says that they're still alike in a longer list. Use it before `add_from` on a
//   result that was given kinds, which then leaves `has_answers_of`.

// The result is for as many items as these, and has the comparison's answer for every two of them.
pub spec fn Poset.has_answers_of<T, E>(
  self,
  items: [T],
  compare: fn(T, T) -> Comparison fails E,
) -> Bool {
  @size() == items.size and every a in 0..items.size {
    every b in 0..items.size {
      a == b or (compare(items[a], items[b]) returns answer and @compare(a, b) == answer)
    }
  }
}

// The result has the comparison's answers, and has taken no items as alike.
pub spec fn Poset.is_sort_of<T, E>(
  self,
  items: [T],
  compare: fn(T, T) -> Comparison fails E,
) -> Bool {
  @has_answers_of(items, compare) and @has_nothing_alike()
}

// The result has the comparison's answers, and has only taken items of one kind as alike.
pub spec fn Poset.is_sort_by_kind<T, E, K: Key + Owned + Copy>(
  self,
  items: [T],
  compare: fn(T, T) -> Comparison fails E,
  kind_of: fn(T) -> K?,
) -> Bool {
  @has_answers_of(items, compare) and every a in 0..@size() {
    every b in 0..@size() {
      if @is_alike(a, b) { share_a_kind(items, kind_of, a, b) }
    }
  }
}

// The result has the comparison's answers for `items`. The comparison is consistent for the
// `longer` list too, and no new item tells apart two that have been taken as alike.
pub spec fn Poset.can_lengthen<T, E>(
  self,
  items: [T],
  longer: [T],
  compare: fn(T, T) -> Comparison fails E,
) -> Bool {
  @has_answers_of(items, compare) and is_consistent(longer, compare) and every a in 0..@size() {
    every b in 0..@size() {
      if @is_alike(a, b) { are_alike(longer, compare, a, b) }
    }
  }
}

pub spec fn Poset.has_nothing_alike(self) -> Bool { @groups.has_nothing_alike() }

// The comparison hasn't failed in this call, and the result agrees with every answer that it gave.
spec fn Poset.keeps_answers(self) -> Bool {
  ask never failed
    and every ask(_, a, b) returned answer { b < a < @size() and @compare(a, b) == answer }
}

// The positions from 0 up to `count` that aren't `removed`, in ascending order.
pub spec fn remaining(count: Int, removed: [Size]) -> [Int] {
  range_list(0, count).filter(position => not order.is_among(removed, position))
}

// The same as `compare(a, b) == :less`.
pub spec fn Poset.is_less(self, a: Int, b: Int) -> Bool { @groups.is_less(a, b) }

// The same as `compare(a, b) is :less | :equal`.
pub spec fn Poset.is_at_most(self, a: Int, b: Int) -> Bool { @groups.is_at_most(a, b) }

// The same as `compare(a, b) == :equal`.
pub spec fn Poset.is_equal(self, a: Int, b: Int) -> Bool { @groups.is_equal(a, b) }

// These are two different items that the result has taken as alike.
pub spec fn Poset.is_alike(self, a: Int, b: Int) -> Bool { @groups.is_alike(a, b) }

// The list has every item once, and none before one that's less than it.
pub spec fn Poset.is_valid_order(self, items: [Size]) -> Bool { is_valid_order(@groups, items) }

// The item is named as urgent, or is less than one that is.
pub spec fn Poset.is_brought_forward(self, urgent: [Size], item: Int) -> Bool {
  urgency.is_called_for(@groups, urgent, item)
}

// Equal items are in the input's order.
pub spec fn Poset.keeps_ties(self, items: [Size]) -> Bool {
  every j in 0..items.size {
    every i in 0..j {
      if @is_equal(items[i], items[j]) { items[i] < items[j] }
    }
  }
}

// Equal items are never in different lists.
pub spec fn Poset.joins_ties(self, lists: [List<Size>]) -> Bool {
  every i, one in lists {
    every j, other in lists {
      every a in one {
        every b in other {
          if @is_equal(a, b) { i == j }
        }
      }
    }
  }
}

// The lists hold every item exactly once, and each of them ascends.
pub spec fn Poset.are_chains(self, lists: [List<Size>]) -> Bool {
  is_partition(lists, @size()) and every list in lists {
    every j in 0..list.size {
      every i in 0..j { @is_at_most(list[i], list[j]) }
    }
  }
}

pub spec fn Poset.are_incomparable(self, items: [Size]) -> Bool {
  (every item in items { item < @size() }) and every i, a in items {
    every j, b in items { i == j or not @is_at_most(a, b) }
  }
}

pub spec fn Poset.is_next(self, low: Int, high: Int) -> Bool {
  opaque

  @is_less(low, high)
    and every between in 0..@size() { not (@is_less(low, between) and @is_less(between, high)) }
}

pub spec fn Poset.is_in_input_order(self, items: [Size]) -> Bool {
  (every item in items { item < @size() })
    and every at in 1..items.size { items[at - 1] < items[at] }
}
