import ./samples { SmallSet, every_order, is_less, many_sets, positions, sorted }

expect sorted([]).layers() == []

// The last set has nothing below it, so it's in the lowest layer though it has nothing above it.
expect sorted([0b0111, 0b0001, 0b0011, 0b0001, 0b1000]).layers() == [[1, 3, 4], [2], [0]]

// Takes away all the items that have nothing less than them, again and again.
fn peeled(sets: [Int]) -> List<List<Size>> {
  var left = positions(sets.size), layers = List<List<Size>>()
  while not left.is_empty() {
    lowest = left.filter(high => not left.any(low => is_less(sets[low], sets[high])))
    left.retain(item => not lowest.has(item))
    layers.push(lowest)
  }

  layers
}

test "layers are what peeling off the least items gives" (small_sets: List<SmallSet>) {
  sets = small_sets.map(set => Int(set))
  expect sorted(sets).layers() == peeled(sets)
}

test "the same holds of every order of four items, and of longer lists" {
  for sets in every_order(4) + [many_sets(1), many_sets(2)] {
    expect sorted(sets).layers() == peeled(sets)
  }
}
