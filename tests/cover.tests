import poset { Comparison, Cover }
import random
import ./samples {
  SmallSet, by_inclusion, check_cover_of, every_order, many_sets, positions, sorted, sparse_order,
}

expect sorted([]).cover() == Cover { chains: [], incomparable: [] }

// Equal items share a chain, in the input's order, and only the first can be picked.
expect sorted([0b1, 0b1, 0b1]).cover() == Cover { chains: [[0, 1, 2]], incomparable: [0] }

test "a first choice of chain is undone if it would strand an item" {
  // The third set can follow either of the first two, but the last can only follow the second.
  expect sorted([0b001, 0b010, 0b011, 0b110]).cover().chains == [[0, 2], [1, 3]]
}

test "the subsets of eight things need as many chains as there are subsets of four" {
  expect sorted(positions(256).map(set => Int(set))).cover().chains.size == 70
}

fn check_cover(sets: [Int]) { check_cover_of(sorted(sets), sets, by_inclusion) }

test "the chains hold everything, and are as many as the incomparable items" (
  sets: List<SmallSet>,
) {
  check_cover(sets.map(set => Int(set)))
}

test "the same holds of every order of four items" {
  for sets in every_order(4) { check_cover(sets) }
}

test "the same holds of longer lists" { check_cover(many_sets(u64(each(0..10)))) }

test "the same holds of sparse orders" (seed: u64) { check_cover(sparse_order(seed)) }

test "a zigzag pairs off, though that means moving links all along it" {
  var numbers = positions(400), rng = random.new(u64(each(0..5)))
  rng.shuffle(edit numbers)

  // Each odd number is above the two even ones beside it.
  found = poset.sort(numbers, (a, b) => {
    if (a - b).abs() == 1 { Comparison.of(a % 2 == 0, a % 2 == 1) } else { :incomparable }
  })

  chains = found.cover().chains.map(chain => chain.map(item => Int(numbers[item])))
  expect chains.sorted() == List.filled_by(200, pair => [2 * pair, 2 * pair + 1].list())
}
