// Helpers for the tests of adding, removing and bringing forward.

import poset { Comparison, Poset }
import ./samples { by_inclusion, check_cover_of, sorted }

pub fn by_divisibility(a: Int, b: Int) -> Comparison { Comparison.of(b % a == 0, a % b == 0) }

// Numbers that are sorted by divisibility. Its methods answer in numbers, and not in positions.
pub data Stock { numbers: List<Int>, found: Poset }

pub fn Stock.new(numbers: [Int]) -> Stock {
  Stock { numbers, found: poset.sort(numbers, by_divisibility) }
}

pub fn the_six() -> Stock { Stock.new([12, 2, 9, 3, 4, 6]) }

pub fn Stock.add(edit self, added: [Int]) { @found.add(edit @numbers, added, by_divisibility) }

pub fn Stock.remove(edit self, positions: [Size]) { @found.remove(edit @numbers, positions) }

pub fn Stock.order(self) -> List<Int> { @at(@found.order) }

pub fn Stock.order_with_urgent(self, urgent: [Size]) -> List<Int> {
  @at(@found.order_with_urgent(urgent))
}

pub fn Stock.layers(self) -> List<List<Int>> { @found.layers().map(layer => @at(layer)) }

pub fn Stock.just_below(self, position: Size) -> List<Int> { @at(@found.just_below(position)) }

fn Stock.at(self, positions: [Size]) -> List<Int> { positions.map(at => @numbers[at]) }

// The lists are the same, and so is every answer, down to which chains are chosen.
pub fn expect_same(stock: Stock, other: Stock) {
  expect stock.numbers == other.numbers
  expect_same_order(stock.found, other.found)
  expect stock.found.cover() == other.found.cover()
}

// The result answers as a fresh sort of these sets would, though its chains may be other ones.
pub fn expect_fresh(found: Poset, sets: [Int]) {
  expect_same_order(found, sorted(sets))
  check_cover_of(found, sets, by_inclusion)
}

pub fn expect_same_order(found: Poset, other: Poset) {
  expect found.size() == other.size()
  expect found.order == other.order
  expect found.layers() == other.layers()
  for a in 0..found.size() {
    expect found.just_above(a) == other.just_above(a)
    expect found.just_below(a) == other.just_below(a)
    for b in 0..found.size() { expect found.compare(a, b) == other.compare(a, b) }
  }
}
