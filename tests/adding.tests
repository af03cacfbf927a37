// Adding items to a sorted result.

import poset { Comparison, Inconsistent }
import ./counting { noted }
import ./results { SortedNumbers, by_divisibility, expect_fresh, expect_same, the_six }
import ./samples { SmallSet, by_inclusion, every_order, many_sets, positions }

test "18 and 1 join the six, and every new comparison starts with one of them" {
  var six = the_six(), pairs = List<(Int, Int)>()
  six.found.add(edit six.numbers, [18, 1], (a, b) => noted(edit pairs, a, b, by_divisibility))
  expect six.numbers == [12, 2, 9, 3, 4, 6, 18, 1]
  expect Set.of(pairs.map(pair => pair.0)) == Set.of([18, 1])
  expect six.order() == [1, 2, 3, 9, 4, 6, 12, 18]
  expect six.layers() == [[1], [2, 3], [9, 4, 6], [12, 18]]
  expect six.just_below(6) == [9, 6]
  expect six.found.cover().chains.size == 3
}

// Sorts the first `count` sets and adds the rest, `batch` at a time. Returns the pairs compared.
fn pairs_compared(sets: [Int], count: Size, batch: Size) -> List<(Size, Size)> {
  var pairs = List<(Size, Size)>(), items = positions(count)
  var found = poset.sort(items, (a, b) => noted_at(edit pairs, sets, a, b))
  for added in positions(sets.size)[count..].chunks(batch) {
    found.add(edit items, added, (a, b) => noted_at(edit pairs, sets, a, b))
  }

  expect items == positions(sets.size)
  expect_fresh(found, sets)
  pairs
}

fn noted_at(edit pairs: List<(Size, Size)>, sets: [Int], a: Size, b: Size) -> Comparison {
  noted(edit pairs, a, b, (first, second) => by_inclusion(sets[first], sets[second]))
}

test "sorting part of a list and adding the rest asks just what sorting it whole does" (
  first: List<SmallSet>,
  rest: List<SmallSet>,
) {
  sets = (first + rest).map(set => Int(set))
  expect pairs_compared(sets, first.size, each(1, 3, 1000)) == pairs_compared(sets, sets.size, 1)
}

test "the same holds of every order of four items, and of longer lists" {
  for sets in every_order(4) + [many_sets(1)] {
    whole = pairs_compared(sets, sets.size, 1)
    for count in 0..4 {
      expect pairs_compared(sets, count * sets.size / 4, 2) == whole
    }
  }
}

test "adding nothing changes nothing" {
  var six = the_six()
  six.found.add(edit six.numbers, [], (_, _) => panic("nothing should be compared"))
  expect_same(six, the_six())
}

test "a copy from before an addition answers for its own list, and can be added to" {
  var six = the_six()
  var kept = copy six
  six.add([24])
  expect_same(kept, the_six())

  kept.add([1])
  expect six.order() == [2, 3, 9, 4, 6, 12, 24]
  expect kept.order() == [1, 2, 3, 9, 4, 6, 12]
}

data Unlucky {}

fn unless_seven(a: Int, b: Int) -> Comparison {
  if a == 7 or b == 7 { fail Unlucky {} }
  by_divisibility(a, b)
}

test "an addition that fails adds none of its items, and the next one works" {
  var six = the_six()
  expect six.found.add(edit six.numbers, [18, 7], unless_seven) fails Unlucky {}
  expect six.order() == [2, 3, 9, 4, 6, 12]
  expect_same(six, the_six())

  six.found.add(edit six.numbers, [18], unless_seven)
  expect six.numbers.find(18) == 6
  expect six.order() == [2, 3, 9, 4, 6, 12, 18]
}

// Adds three new numbers and an equal one, and fails once `limit` pairs are compared.
fn add_within(edit six: SortedNumbers, limit: Int, edit pairs: List<(Int, Int)>) {
  six.found.add(edit six.numbers, [18, 4, 1, 5], (a, b) => {
    pairs.push((a, b))
    if pairs.size > limit { fail Unlucky {} }
    by_divisibility(a, b)
  })
}

test "a failure at any question stops the addition, and its answers are forgotten" {
  var whole = the_six(), all_pairs = List<(Int, Int)>()
  add_within(edit whole, 100, edit all_pairs)

  stop = each(0..all_pairs.size)
  var six = the_six(), pairs = List<(Int, Int)>()
  expect add_within(edit six, stop, edit pairs) fails Unlucky {}
  expect pairs == all_pairs[..stop + 1]
  expect_same(six, the_six())

  pairs.clear()
  add_within(edit six, 100, edit pairs)
  expect pairs == all_pairs
  expect_same(six, whole)
}

test "a contradiction of the first sort is reported by positions in the lengthened list" {
  // 5 is beside 4, so it can't be below 2.
  var few = SortedNumbers.new([2, 4])
  expect few.found.add(edit few.numbers, [4, 5], (a, b) => {
    if (a, b) == (5, 2) { :less } else { by_divisibility(a, b) }
  }) fails Inconsistent { first: 3, second: 0, answer: :less }

  expect_same(few, SortedNumbers.new([2, 4]))
}
