// Adding in the way that leaves the items with the caller if it fails.

import poset { Comparison }
import ./stock { by_divisibility }

// It can't be copied, so a caller can't keep a spare.
unique type Parcel { number: Int }

data Unweighed { number: Int }

fn by_number(a: Parcel, b: Parcel) -> Comparison { by_divisibility(a.number, b.number) }

fn unless_seven(a: Parcel, b: Parcel) -> Comparison {
  if a.number == 7 or b.number == 7 { fail Unweighed { number: 7 } }
  by_number(a, b)
}

fn parcels(numbers: [Int]) -> List<Parcel> { numbers.map(number => Parcel { number }) }

fn numbers_of(items: [Parcel]) -> List<Int> { items.map(parcel => parcel.number) }

test "parcels that couldn't be added are still the caller's, to try again" {
  var items = parcels([2]), waiting = parcels([4, 7])
  var found = poset.sort(items, by_number)
  expect found.add_from(edit items, edit waiting, unless_seven) fails Unweighed { number: 7 }
  expect numbers_of(waiting) == [4, 7]
  expect numbers_of(items) == [2] and found.order == [0]

  found.add_from(edit items, edit waiting, by_number)
  expect waiting.is_empty()
  expect found.order.map(at => items[at].number) == [2, 4, 7]
}
