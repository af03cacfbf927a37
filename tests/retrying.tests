// Adding in the way that leaves the items with the caller if it fails.

import poset { Comparison, Inconsistent }
import ./counting { noted }
import ./results { SortedNumbers, by_divisibility, expect_same, the_six }

// It can't be copied, so a caller can't keep a spare.
unique type Parcel { number: Int }

data Unweighed { number: Int }

fn by_number(a: Parcel, b: Parcel) -> Comparison { by_divisibility(a.number, b.number) }

fn unless_seven(a: Parcel, b: Parcel) -> Comparison {
  if a.number == 7 or b.number == 7 { fail Unweighed { number: 7 } }
  by_number(a, b)
}

fn parcels(numbers: [Int]) -> List<Parcel> { numbers.map(number => Parcel { number }) }

fn numbers_of(items: [Parcel]) -> List<Int> { items.map(parcel => parcel.number) }

test "parcels that couldn't be added are still the caller's, to try again" {
  var items = parcels([2]), waiting = parcels([4, 7])
  var found = poset.sort(items, by_number)
  expect found.add_from(edit items, edit waiting, unless_seven) fails Unweighed { number: 7 }
  expect numbers_of(waiting) == [4, 7]
  expect numbers_of(items) == [2] and found.order == [0]

  found.add_from(edit items, edit waiting, by_number)
  expect waiting.is_empty()
  expect found.order.map(at => items[at].number) == [2, 4, 7]
}

test "they're left with the caller after a contradiction too" {
  // 5 is beside 4, so it can't be below 2.
  var items = parcels([2, 4]), waiting = parcels([4, 5, 8])
  var found = poset.sort(items, by_number)
  expect found.add_from(edit items, edit waiting, (a, b) => {
    if (a.number, b.number) == (5, 2) { :less } else { by_number(a, b) }
  }) fails Inconsistent { first: 3, second: 0, answer: :less }

  expect numbers_of(waiting) == [4, 5, 8] and numbers_of(items) == [2, 4]
}

test "a failure at any question changes nothing, and with none it's the same as `add`" {
  var added = the_six(), pairs = List<(Int, Int)>()
  added.found.add(
    edit added.numbers,
    [18, 4, 1, 5],
    (a, b) => noted(edit pairs, a, b, by_divisibility),
  )

  stop = each(0..pairs.size)
  var six = the_six(), waiting: List<Int> = [18, 4, 1, 5]
  expect six.found.add_from(edit six.numbers, edit waiting, (a, b) => {
    if (a, b) == pairs[stop] { fail Unweighed { number: stop } }
    by_divisibility(a, b)
  }) fails Unweighed { number: stop }

  expect waiting == [18, 4, 1, 5]
  expect_same(six, the_six())

  six.found.add_from(edit six.numbers, edit waiting, by_divisibility)
  expect waiting == []
  expect_same(six, added)
}

test "parcels that are said to be alike come back too" {
  var items = parcels([2]), waiting = parcels([2, 4, 4, 7])
  var found = poset.sort(items, by_number)
  expect found.add_alike_from(
    edit items,
    edit waiting,
    unless_seven,
    parcel => parcel.number,
  ) fails Unweighed { number: 7 }

  expect numbers_of(waiting) == [2, 4, 4, 7]
  expect numbers_of(items) == [2] and found.cover().chains == [[0]]
}
