import ./samples { SmallSet, every_order, is_less, many_sets, positions, sorted }

expect sorted([]).order == []
expect sorted([0b111, 0b011, 0b001]).order == [2, 1, 0]

// Only the big set has to move, and equal sets aren't pulled together.
expect sorted([0b011, 0b100, 0b001]).order == [1, 2, 0]
expect sorted([0b01, 0b10, 0b01]).order == [0, 1, 2]

fn check_order(sets: [Int]) {
  order = sorted(sets).order
  var left = positions(sets.size)
  for item in order {
    expect left.first_where(high => not left.any(low => is_less(sets[low], sets[high]))) == item
    left.retain(other => other != item)
  }

  expect left == []
  expect sorted(order.map(item => sets[item])).order == positions(sets.size)
}

test "each place goes to the earliest item that's free, and sorting again changes nothing" (
  sets: List<SmallSet>,
) {
  check_order(sets.map(set => Int(set)))
}

test "the same holds of every order of four items, and of longer lists" {
  for sets in every_order(4) + [many_sets(1), many_sets(2)] { check_order(sets) }
}
