import ./samples { SmallSet, every_order, is_less, many_sets, positions, sorted }

test "equal items share their neighbors, and aren't each other's" {
  found = sorted([0b111, 0b011, 0b001, 0b011, 0b100])
  expect found.just_below(0) == [1, 3, 4]
  expect found.just_above(2) == [1, 3]
  expect found.just_above(1) == [0] and found.just_above(3) == [0]
  expect found.just_above(0) == [] and found.just_below(2) == []
}

fn is_next(sets: [Int], low: Int, high: Int) -> Bool {
  is_less(low, high) and not sets.any(between => is_less(low, between) and is_less(between, high))
}

fn check_neighbors(sets: [Int]) {
  found = sorted(sets)
  everything = positions(sets.size)
  for item, set in sets {
    expect found.just_above(item) == everything.filter(other => is_next(sets, set, sets[other]))
    expect found.just_below(item) == everything.filter(other => is_next(sets, sets[other], set))
  }
}

test "neighbors are the items with nothing in between" (sets: List<SmallSet>) {
  check_neighbors(sets.map(set => Int(set)))
}

test "the same holds of every order of four items, and of longer lists" {
  for sets in every_order(4) + [many_sets(1), many_sets(2)] { check_neighbors(sets) }
}
