// Bringing urgent items forward in the order.

import poset
import random
import ./counting { noted }
import ./results { SortedNumbers, by_divisibility, expect_same, the_six }
import ./samples {
  SmallSet, by_inclusion, every_order, is_less, many_sets, positions, sorted, sparse_order,
}

test "an urgent item comes first, with no comparison and no change to the result" {
  numbers: List<Int> = [12, 2, 9, 3, 4, 6]
  var pairs = List<(Int, Int)>()
  found = poset.sort(numbers, (a, b) => noted(edit pairs, a, b, by_divisibility))

  six = SortedNumbers { numbers, found }
  to_sort = pairs.size
  expect six.order_with_urgent([3]) == [3, 2, 9, 4, 6, 12]
  expect pairs.size == to_sort
  expect six.order() == [2, 3, 9, 4, 6, 12]
  expect_same(six, the_six())
}

test "a position counts where it's first named, and nothing is remembered" {
  primes = SortedNumbers.new([5, 7, 2, 3, 11])
  expect primes.order_with_urgent([4, 2, 4]) == [11, 2, 5, 7, 3]
  expect primes.order_with_urgent([1]) == [7, 5, 2, 3, 11]
}

test "the other items keep the order's sequence, and aren't sorted again" {
  few = SortedNumbers.new([4, 3, 2])
  expect few.order() == [3, 2, 4]
  expect few.order_with_urgent([2]) == [2, 3, 4]
}

test "an urgent item passes those equal to it" {
  expect SortedNumbers.new([6, 5, 6, 7]).found.order_with_urgent([2]) == [2, 0, 1, 3]
}

test "naming nothing gives the order" {
  expect the_six().order_with_urgent([]) == [2, 3, 9, 4, 6, 12]
  expect SortedNumbers.new([]).order_with_urgent([]) == []
}

test "a changed result takes the current positions" {
  var six = the_six()
  six.add([5, 7])
  six.remove([0])
  expect six.order_with_urgent([6]) == [7, 2, 3, 9, 4, 6, 5]
}

test "whatever is less than an urgent item comes forward with it" {
  expect the_six().order_with_urgent([5]) == [2, 3, 6, 9, 4, 12]
  expect the_six().order_with_urgent([0]) == [2, 3, 4, 6, 12, 9]

  // Both of the 2s are less than the 4, though only one of the 4s is named.
  expect SortedNumbers.new([3, 2, 4, 2, 4]).found.order_with_urgent([4]) == [1, 3, 4, 0, 2]
}

test "an urgent item that's less than a more urgent one is as early as it can be there" {
  expect the_six().order_with_urgent([0, 3]) == [3, 2, 4, 6, 12, 9]
  expect the_six().order_with_urgent([0, 5]) == [2, 3, 6, 4, 12, 9]
  expect the_six().order_with_urgent([0, 5, 3]) == [3, 2, 6, 4, 12, 9]
}

test "what one urgent item needs doesn't hold up another that's ahead of it" {
  // The 9 needs the 3, but has to follow the 12 anyway. So the 4 needn't wait for the 3.
  expect the_six().order_with_urgent([0, 2, 4]) == [2, 4, 3, 6, 12, 9]
}

// Every list of all the items that has none before a lesser one, and begins with `start`.
fn valid_orders(sets: [Int], start: [Size]) -> List<List<Size>> {
  left = positions(sets.size).filter(item => not start.has(item))
  if left.is_empty() { return [copy start] }

  free = left.filter(high => not left.any(low => is_less(sets[low], sets[high])))
  free.flat_map(item => valid_orders(sets, start + [item]))
}

// Tries every valid order, and gives each urgent item its pick of them in turn. The rest of the
// items then pick, as they come in the order.
fn check_is_best(sets: [Int], urgent: [Size]) {
  found = sorted(sets)
  picks = urgent + found.order
  best = valid_orders(sets, []).min_by(order => picks.map(item => order.find(item) else -1))
  expect best == found.order_with_urgent(urgent)
}

test "no valid order of four items has three urgent ones earlier" {
  urgent: List<Size> = [each(0..4), each(0..4), each(0..4)]
  for sets in every_order(4) { check_is_best(sets, urgent) }
}

test "nor has any of up to six items, however many are named" (
  sets: List<SmallSet>,
  picks: List<u8>,
) {
  few = sets.first_items(6).map(set => Int(set))
  check_is_best(few, if few.is_empty() { [] } else { picks.map(at => Int(at) % few.size) })
}

// The most urgent of the items goes just after those that are less than it, and each side of it is
// then arranged in the same way.
fn plain_order(sets: [Int], items: [Size], urgent: [Size]) -> List<Size> {
  first = urgent.first_where(item => items.has(item)) else return copy items
  lesser = items.filter(item => is_less(sets[item], sets[first]))
  rest = items.filter(item => item != first and not lesser.has(item))
  plain_order(sets, lesser, urgent) + [first] + plain_order(sets, rest, urgent)
}

test "longer lists match a plain model, whether they're fresh or changed" {
  seed = u64(each(0..4))
  var sets = each(many_sets(seed), many_sets(seed).map(set => set % 8), sparse_order(seed))
  var found = sorted(sets), rng = random.new(seed)
  for count in [1, 2, 5, 20, 100, 400] {
    urgent: List<Size> = List.filled_by(count, _ => rng.below(sets.size))
    expect found.order_with_urgent(urgent) == plain_order(sets, sorted(sets).order, urgent)

    added = sets[..7].reversed()
    found.remove(edit sets, List.filled_by(7, _ => rng.below(sets.size)))
    found.add(edit sets, added, by_inclusion)
  }
}

test "naming a whole valid order gives that order" {
  sets = each(every_order(4))
  for order in valid_orders(sets, []) { expect sorted(sets).order_with_urgent(order) == order }
}
