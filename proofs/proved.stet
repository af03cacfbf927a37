part of proved

proof fn sorted_items_are_consistent<T, E>(
  found: Poset,
  items: [T],
  compare: fn(T, T) -> Comparison fails E,
) {
  require found.has_answers_of(items, compare)
  claim is_consistent(items, compare)

  prove every a in 0..items.size {
    every b in 0..items.size {
      comparison.is_at_most(items, compare, a, b) == found.is_at_most(a, b)
    }
  }
}

proof fn same_relations(one: Poset, other: Poset) {
  require stand_the_same(one, other)
  claim every a in 0..one.size() {
    every b in 0..one.size() {
      one.is_less(a, b) == other.is_less(a, b) and one.is_at_most(a, b) == other.is_at_most(a, b)
    }
  }
}

// The same items are free for each place in turn, so the same one is the earliest.
proof fn same_order(one: Poset, other: Poset, end: Size) {
  require stand_the_same(one, other), end <= one.size()
  claim one.order[..end] == other.order[..end]

  if end > 0 {
    same_order(one, other, end - 1)
    same_relations(one, other)
    prove one.order[end - 1] == other.order[end - 1]
  }
}

proof fn same_neighbors(one: Poset, other: Poset, item: Size) {
  require stand_the_same(one, other), item < one.size()
  claim one.just_above(item) == other.just_above(item)
  claim one.just_below(item) == other.just_below(item)

  same_relations(one, other)
  prove every far in 0..one.size() {
    one.is_next(item, far) == other.is_next(item, far)
      and one.is_next(far, item) == other.is_next(far, item)
  }

  same_items(one, one.just_above(item), other.just_above(item))
  same_items(one, one.just_below(item), other.just_below(item))
}

// What's incomparable in one result is so in the other, and needs as many of its chains.
proof fn needs_as_many_chains(
  one: Poset,
  other: Poset,
  chains: [List<Size>],
  incomparable: [Size],
) {
  require stand_the_same(one, other), one.are_chains(chains), other.are_incomparable(incomparable)
  claim incomparable.size <= chains.size

  one_for_each_chain(one, chains, incomparable)
}

proof fn same_items(found: Poset, these: [Size], those: [Size]) {
  require found.is_in_input_order(these), found.is_in_input_order(those)
  require every item in 0..found.size() { these.has(item) == those.has(item) }
  claim these == those

  prove every at in 0..these.size { these.has(these[at]) and those.has(these[at]) }
  prove every at in 0..those.size { those.has(those[at]) and these.has(those[at]) }

  same_members_sorted(these, those, (a, b) => a < b)
}

// What `layers` claims of its result.
spec fn are_layers(found: Poset, layers: [List<Size>]) -> Bool {
  is_partition(layers, found.size())
    and (every layer in layers { not layer.is_empty() and found.is_in_input_order(layer) })
    and (every i, lower in layers {
      every j, upper in layers {
        every a in lower {
          every b in upper {
            if found.is_less(a, b) { i < j }
          }
        }
      }
    })
    and every j in 1..layers.size {
      every b in layers[j] {
        any a in layers[j - 1] { found.is_less(a, b) }
      }
    }
}

proof fn same_layers(found: Poset, other: Poset, these: [List<Size>], those: [List<Size>]) {
  require stand_the_same(found, other), are_layers(found, these), are_layers(other, those)
  claim these == those

  same_relations(found, other)
  prove are_layers(found, those)
  prove every j in 0..these.size { is_no_lower(these, those, j) } by {
    no_lower(found, these, those, j)
  }

  // The same holds the other way round, so each item is in the same layer of both.
  prove every j in 0..those.size { is_no_lower(those, these, j) } by {
    no_lower(found, those, these, j)  // This is the same induction, from the lowest layer up.
  }

  prove every j in 0..these.size {
    every item in these[j] { j < those.size and those[j].has(item) }
  }

  prove every j in 0..those.size {
    every item in those[j] { j < these.size and these[j].has(item) }
  }

  prove every j in 0..these.size { these[j] == those[j] } by {
    same_items(found, these[j], those[j])
  }
}

// No item of this layer is in a lower one of `those`.
spec fn is_no_lower(these: [List<Size>], those: [List<Size>], layer: Int) -> Bool {
  require 0 <= layer < these.size

  every item in these[layer] {
    every j, other in those {
      if other.has(item) { j >= layer }
    }
  }
}

proof fn no_lower(found: Poset, these: [List<Size>], those: [List<Size>], layer: Size) {
  require are_layers(found, these), are_layers(found, those), layer < these.size
  claim is_no_lower(these, those, layer)

  if layer > 0 { no_lower(found, these, those, layer - 1) }
}
