// Items that are alike: they stand the same way to every other item, but are incomparable.

import poset { Comparison, Inconsistent, Poset }
import random
import ./samples { SmallSet, by_inclusion, every_order, many_sets, positions, sparse_order }
import ./stock { expect_same_order }

fn by_side(a: Int, b: Int) -> Comparison { Comparison.of(a < b, b < a) }

test "cubes of one size are incomparable, and never share a chain" {
  found = poset.sort_alike([2, 1, 2, 1, 3, 2], by_side, side => side)
  expect found.order == [1, 3, 0, 2, 5, 4]
  expect found.layers() == [[1, 3], [0, 2, 5], [4]]
  expect found.compare(0, 2) == :incomparable and found.compare(2, 2) == :equal
  expect found.just_below(4) == [0, 2, 5]
  expect found.cover().chains.size == 3 and found.cover().incomparable.sorted() == [0, 2, 5]
  expect found.order_with_urgent([5]) == [1, 3, 5, 0, 2, 4]
}

test "an item can't be equal to one and alike to another, whichever is said first" {
  expect poset.sort_alike([10, 11, 20], (_, _) => :equal, n => n / 10) fails Inconsistent {
    first: 2,
    second: 0,
    answer: :equal,
  }

  expect poset.sort_alike([10, 20, 21], (_, _) => :equal, n => n / 10) fails Inconsistent {
    first: 2,
    second: 1,
    answer: :incomparable,
  }
}

data Carton { width: Int, depth: Int, height: Int }

fn fits_inside(a: Carton, b: Carton) -> Bool {
  a.width < b.width and a.depth < b.depth and a.height < b.height
}

test "40,500 boxes of 27 sizes take under a million comparisons" {
  boxes = List.filled_by(27 * 1500, at => {
    Carton { width: 1 + at / 9 % 3, depth: 1 + at / 3 % 3, height: 1 + at % 3 }
  })

  var comparisons = 0
  found = poset.sort_alike(
    boxes,
    (a, b) => {
      comparisons += 1
      expect comparisons < 1_000_000
      Comparison.of(fits_inside(a, b), fits_inside(b, a))
    },
    box => box,
  )

  expect found.cover().chains.size == 28_500
  expect found.layers().map(layer => layer.size) == [28_500, 10_500, 1500]
}

// Sets that are ordered by inclusion, except that the copies of a rigid one are alike and not
// equal.
data Piece { set: Int, is_rigid: Bool }

fn by_nesting(a: Piece, b: Piece) -> Comparison {
  if a == b and a.is_rigid { :incomparable } else { by_inclusion(a.set, b.set) }
}

fn rigid_set(piece: Piece) -> Int? {
  if piece.is_rigid { piece.set } else { none }
}

// The bits of `rigid` say which sets are.
fn pieces(sets: [Int], rigid: u64) -> List<Piece> {
  sets.map(set => Piece { set, is_rigid: (rigid >> (set % 61)) & 1 == 1 })
}

// The result answers as a sort that isn't told what's alike, though its chains may be other ones.
fn expect_as_untold(found: Poset, items: [Piece]) {
  untold = poset.sort(items, by_nesting)
  expect_same_order(found, untold)

  urgent = positions(items.size).filter(at => at % 3 == 2).reversed()
  expect found.order_with_urgent(urgent) == untold.order_with_urgent(urgent)

  cover = found.cover()
  expect cover.chains.size == untold.cover().chains.size
  expect cover.chains.size == cover.incomparable.size
  expect cover.chains.flat_map(chain => chain).sorted() == positions(items.size)
  for number, chain in cover.chains {
    pick = cover.incomparable[number]
    expect chain.has(pick)
    for at in 1..chain.size {
      expect by_nesting(items[chain[at - 1]], items[chain[at]]) is :less | :equal
    }

    for other in cover.incomparable[..number] {
      expect by_nesting(items[other], items[pick]) == :incomparable
    }
  }
}

fn check_sort(items: [Piece]) {
  var comparisons = 0, without_copies = 0
  found = poset.sort_alike(items, (a, b) => {
    comparisons += 1
    by_nesting(a, b)
  }, rigid_set)

  expect_as_untold(found, items)

  firsts = positions(items.size).filter(at => not items[at].is_rigid or items.find(items[at]) == at)
  _ = poset.sort(firsts, (a, b) => {
    without_copies += 1
    by_nesting(items[a], items[b])
  })

  expect comparisons == without_copies
}

test "alike items cost no comparisons, and change no answer" (sets: List<SmallSet>, rigid: u64) {
  check_sort(pieces(sets.map(set => Int(set)), each(rigid, ~rigid)))
}

test "the same holds of every order of four items, each repeated up to three times" {
  var rng = random.new(u64(each(0..3)))
  for sets in every_order(4) {
    var repeated = sets.flat_map(set => List.filled(1 + rng.below(3), set))
    rng.shuffle(edit repeated)
    check_sort(pieces(repeated, u64(rng.below(1 << 16))))
  }
}

test "the same holds of longer lists, with some items repeated far more than others" {
  seed = u64(each(0..6))
  var rng = random.new(seed)
  pool = each(many_sets(seed), sparse_order(seed))
  sets = List.filled_by(200, _ => pool[rng.below(1 + rng.below(pool.size))])
  check_sort(pieces(sets, each(u64.max_value(), u64(rng.below(1 << 61)))))
}
