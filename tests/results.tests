// Helpers for the tests that change a result, or hold one against another.

import poset { Comparison, Poset }
import ./samples { by_inclusion, check_cover_of, sorted }

pub fn by_divisibility(a: Int, b: Int) -> Comparison { Comparison.of(b % a == 0, a % b == 0) }

// Numbers that are sorted by divisibility. Its methods answer in numbers, and not in positions.
pub data SortedNumbers { numbers: List<Int>, found: Poset }

pub fn SortedNumbers.new(numbers: [Int]) -> SortedNumbers {
  SortedNumbers { numbers, found: poset.sort(numbers, by_divisibility) }
}

pub fn the_six() -> SortedNumbers { SortedNumbers.new([12, 2, 9, 3, 4, 6]) }

pub fn SortedNumbers.add(edit self, added: [Int]) {
  @found.add(edit @numbers, added, by_divisibility)
}

pub fn SortedNumbers.remove(edit self, positions: [Size]) {
  @found.remove(edit @numbers, positions)
}

pub fn SortedNumbers.order(self) -> List<Int> { @at(@found.order) }

pub fn SortedNumbers.order_with_urgent(self, urgent: [Size]) -> List<Int> {
  @at(@found.order_with_urgent(urgent))
}

pub fn SortedNumbers.layers(self) -> List<List<Int>> { @found.layers().map(layer => @at(layer)) }

pub fn SortedNumbers.just_below(self, position: Size) -> List<Int> {
  @at(@found.just_below(position))
}

fn SortedNumbers.at(self, positions: [Size]) -> List<Int> { positions.map(at => @numbers[at]) }

// The lists are the same, and so is every answer, down to which chains are chosen.
pub fn expect_same(one: SortedNumbers, other: SortedNumbers) {
  expect one.numbers == other.numbers
  expect_same_except_cover(one.found, other.found)
  expect one.found.cover() == other.found.cover()
}

// The result answers as a fresh sort of these sets would, though its chains may be other ones.
pub fn expect_fresh(found: Poset, sets: [Int]) {
  expect_same_except_cover(found, sorted(sets))
  check_cover_of(found, sets, by_inclusion)
}

// The order, the layers, the neighbors and the standing of every pair are the same.
pub fn expect_same_except_cover(found: Poset, other: Poset) {
  expect found.size() == other.size()
  expect found.order == other.order
  expect found.layers() == other.layers()
  for a in 0..found.size() {
    expect found.just_above(a) == other.just_above(a)
    expect found.just_below(a) == other.just_below(a)
    for b in 0..found.size() { expect found.compare(a, b) == other.compare(a, b) }
  }
}
