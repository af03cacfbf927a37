// Inputs for the other tests. An item is a set, held as the bits of a number, and sets are ordered
// by inclusion. Any order among n items can be written that way with n bits.

import poset { Comparison, Cover, Poset }
import random

// With so few sets to choose from, generated lists have ties, chains and incomparable pairs.
pub type SmallSet = Int where 0 <= it < 32

pub fn by_inclusion(a: Int, b: Int) -> Comparison { Comparison.of(a & b == a, a & b == b) }

pub fn is_less(a: Int, b: Int) -> Bool { a != b and a & b == a }

// Item 2 is beside item 1, so it can't be below item 0, which is below item 1.
pub table contradictory(a: Size, b: Size) -> Comparison {
  1 | 0 => :greater
  2 | 1 => :incomparable
  _ | _ => :less
}

pub fn sorted(sets: [Int]) -> Poset { poset.sort(sets, by_inclusion) }

pub fn positions(count: Size) -> List<Size> { List.filled_by(count, at => at) }

// Every way to order `count` items, with or without ties. Each item is the set of the items that
// are at most it.
pub fn every_order(count: Size) -> List<List<Int>> {
  var orders = List<List<Int>>()
  for table in 0..1 << (count * count) {
    sets = List.filled_by(count, at => (table >> (at * count)) & ((1 << count) - 1))
    is_order = positions(count).all(high => {
      positions(count).all(low => ((sets[high] >> low) & 1 == 1) == (sets[low] & ~sets[high] == 0))
    })

    if is_order { orders.push(sets) }
  }

  orders
}

expect every_order(3).size == 29 and every_order(4).size == 355

// More and larger sets than a generated list would have, so that rows of bits take several words.
pub fn many_sets(seed: u64) -> List<Int> {
  var rng = random.new(seed)
  List.filled_by(150, _ => rng.below(512))
}

// A random order of 60 items, in which each is directly above a few others. Such orders are wide,
// and their chains take many rounds to find.
pub fn sparse_order(seed: u64) -> List<Int> {
  var rng = random.new(seed), sets = List<Int>()
  for item in 0..60 {
    var set = 1 << item
    for _ in 0..rng.below(min(item + 1, 4)) { set |= sets[rng.below(item)] }
    sets.push(set)
  }

  rng.shuffle(edit sets)
  sets
}

// Valid chains and a valid set of the same size are both best, so no search is needed to check
// them.
pub fn check_cover_of<T>(found: Poset, items: [T], compare: fn(T, T) -> Comparison) {
  Cover { chains, incomparable } = found.cover()
  expect chains.flat_map(chain => chain).sorted() == positions(items.size)
  expect chains.size == incomparable.size

  for number, chain in chains {
    pick = incomparable[number]
    expect chain.has(pick)
    expect not items[..pick].any(earlier => compare(earlier, items[pick]) == :equal)
    for item in chain {
      expect chain.count(other => compare(items[other], items[item]) == :equal)
        == items.count(other => compare(other, items[item]) == :equal)
    }

    for at in 1..chain.size {
      step = compare(items[chain[at - 1]], items[chain[at]])
      expect step == :less or (step == :equal and chain[at - 1] < chain[at])
    }

    for other in incomparable[..number] {
      expect compare(items[other], items[pick]) == :incomparable
    }
  }
}
