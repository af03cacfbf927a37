// Removing items from a sorted result.

import poset
import ./counting { noted }
import ./results { SortedNumbers, by_divisibility, expect_fresh, expect_same, the_six }
import ./samples { by_inclusion, every_order, positions, sorted }

test "what was learned through 4 and 6 stays known, and a copy still has them" {
  var six = the_six()
  kept = copy six
  six.remove([5, 4, 5])

  expect six.numbers == [12, 2, 9, 3]
  expect six.order() == [2, 3, 12, 9]
  expect six.layers() == [[2, 3], [12, 9]]
  expect six.just_below(0) == [2, 3]
  expect six.found.cover().chains.size == 2

  expect kept.found.size() == 6
  expect kept.just_below(0) == [4, 6]
}

test "an item stops waiting for one that's removed, and waits again when it's back" {
  var few = SortedNumbers.new([4, 3, 2])
  expect few.order() == [3, 2, 4]

  few.remove([2])
  expect few.order() == [4, 3]
  expect few.layers() == [[4, 3]]

  few.add([2])
  expect few.order() == [3, 2, 4]
}

// It can't be copied, which shows that changing a list only moves its items.
unique type Labeled { label: Text, number: Int }

fn by_number(edit seen: Set<Text>, a: Labeled, b: Labeled) -> poset.Comparison {
  seen.extend([a.label, b.label])
  by_divisibility(a.number, b.number)
}

test "the first of several equal items isn't compared once it's removed" {
  var items = List<Labeled>(), seen = Set<Text>()
  for at, number in [6, 5, 6, 3] { items.push(Labeled { label: "item {at}", number }) }
  var found = poset.sort(items, (a, b) => by_number(edit seen, a, b))

  found.remove(edit items, [0])
  expect found.order == [0, 2, 1]

  seen.clear()
  added: List<Labeled> = [Labeled { label: "new", number: 6 }]
  found.add(edit items, added, (a, b) => by_number(edit seen, a, b))
  expect seen.has("item 2") and not seen.has("item 0")
  expect found.compare(3, 1) == :equal
  expect found.order == [0, 2, 1, 3]
  expect found.cover().chains.sorted() == [[0], [2, 1, 3]]
}

test "a result that's been emptied can be added to" {
  var six = the_six(), pairs = List<(Int, Int)>()
  six.remove(positions(6))
  expect six.numbers == [] and six.found.size() == 0
  expect six.order() == [] and six.layers() == [] and six.found.cover().chains == []

  six.found.add(edit six.numbers, [4, 2], (a, b) => noted(edit pairs, a, b, by_divisibility))
  expect pairs.size == 1
  expect six.order() == [2, 4]
}

test "removing nothing changes nothing" {
  var six = the_six()
  six.remove([])
  expect_same(six, the_six())
}

test "any removal from any order of four items leaves what a fresh sort would give" {
  chosen = each(0..16)
  gone = positions(4).filter(at => (chosen >> at) & 1 == 1)
  for sets in every_order(4) {
    var items = copy sets, found = sorted(sets)
    found.remove(edit items, gone)
    expect items == positions(4).filter(at => not gone.has(at)).map(at => sets[at])
    expect_fresh(found, items)
  }
}

test "items that have gone don't keep a total order from being searched by halves" {
  // Each of the 30 rungs has a twin that's beside it. They come in pairs, the twin first every
  // other time, so the rungs are spread over two runs.
  var sets = List<Int>(), twins = List<Size>()
  for rung in 0..30 {
    below = (1 << (2 * rung)) - 1
    twins.push(sets.size + rung % 2)
    sets.extend([below | (1 << (2 * rung)), below | (2 << (2 * rung))])
  }

  var found = sorted(sets), pairs = List<(Int, Int)>()
  found.remove(edit sets, twins)
  found.add(
    edit sets,
    [(1 << (2 * each(0..=30))) - 1],
    (a, b) => noted(edit pairs, a, b, by_inclusion),
  )
  expect pairs.size <= 5
}
