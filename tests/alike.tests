// Items that are alike: they stand the same way to every other item, but are incomparable.

import poset { Comparison, Inconsistent, Poset }
import random
import ./counting { comparison_count, noted, pairs_to_sort }
import ./results { by_divisibility, expect_same_except_cover }
import ./samples {
  SmallSet, by_inclusion, check_cover_of, every_order, many_sets, positions, sparse_order,
}

fn by_side(a: Int, b: Int) -> Comparison { Comparison.of(a < b, b < a) }

test "cubes of one size are incomparable, and never share a chain" {
  found = poset.sort_alike([2, 1, 2, 1, 3, 2], by_side, side => side)
  expect found.order == [1, 3, 0, 2, 5, 4]
  expect found.layers() == [[1, 3], [0, 2, 5], [4]]
  expect found.compare(0, 2) == :incomparable and found.compare(2, 2) == :equal
  expect found.just_below(4) == [0, 2, 5]
  expect found.cover().chains.size == 3 and found.cover().incomparable.sorted() == [0, 2, 5]
  expect found.order_with_urgent([5]) == [1, 3, 5, 0, 2, 4]
}

test "they stay apart as cubes come and go" {
  var sides: List<Int> = [2, 1, 2, 1, 3, 2], waiting: List<Int> = [1, 1]
  var found = poset.sort_alike(sides, by_side, side => side)
  found.add_alike_from(edit sides, edit waiting, (_, _) => panic("these are known"), side => side)
  expect found.order == [1, 3, 6, 7, 0, 2, 5, 4]
  expect found.cover().chains.size == 4

  found.remove(edit sides, [1, 3, 6])
  expect sides == [2, 2, 3, 2, 1]
  expect found.order == [4, 0, 1, 3, 2]
  expect found.cover().chains.size == 3
}

test "a cube that's added to a checked sort stands as the first of its kind does" {
  var sides: List<Int> = [2, 2, 1], waiting: List<Int> = [2], pairs = List<(Int, Int)>()
  var found = poset.sort_checked(sides, (a, b) => noted(edit pairs, a, b, by_side))
  expect pairs.size == 3

  found.add_alike_from(edit sides, edit waiting, (_, _) => panic("it's known"), side => side)
  expect found.order == [2, 0, 1, 3]
  expect found.just_above(2) == [0, 1, 3]
  expect found.cover().chains.size == 3
}

test "a kind is still known once its first cube has gone" {
  var sides: List<Int> = [2, 1, 2], waiting: List<Int> = [2]
  var found = poset.sort_alike(sides, by_side, side => side)
  found.remove(edit sides, [0])
  found.add_alike_from(edit sides, edit waiting, (_, _) => panic("it's known"), side => side)
  expect found.layers() == [[0], [1, 2]]
  expect found.cover().chains.size == 2
  expect found.order_with_urgent([2]) == [0, 2, 1]
}

data Unmeasured {}

fn unless_seven(a: Int, b: Int) -> Comparison {
  if a == 7 or b == 7 { fail Unmeasured {} }
  by_side(a, b)
}

test "the comparison's own failure is passed on, and nothing more is asked" {
  var pairs = List<(Int, Int)>()
  expect poset.sort_alike(
    [2, 2, 7, 4],
    (a, b) => noted(edit pairs, a, b, unless_seven),
    side => side,
  ) fails Unmeasured {}
  expect pairs.size == 1
}

fn no_kind(_number: Int) -> Int? { none }

test "with no kinds, it asks and answers just as the ordinary sort does" {
  numbers: List<Int> = [12, 2, 9, 3, 4, 6]
  var pairs = List<(Int, Int)>()
  found = poset.sort_alike(numbers, (a, b) => noted(edit pairs, a, b, by_divisibility), no_kind)
  expect pairs.size == 13 and pairs == pairs_to_sort(numbers, by_divisibility)
  expect found.order.map(at => numbers[at]) == [2, 3, 9, 4, 6, 12]
  expect found.cover() == poset.sort(numbers, by_divisibility).cover()
}

test "a wrong kind is taken on trust" {
  numbers: List<Int> = [2, 4, 3]
  var pairs = List<(Int, Int)>()
  found = poset.sort_alike(
    numbers,
    (a, b) => noted(edit pairs, a, b, by_divisibility),
    number => if number == 4 { none } else { some("prime") },
  )

  expect pairs.size == 1
  expect found.compare(2, 1) == :less
  expect found.order.map(at => numbers[at]) == [2, 3, 4]
  expect found.cover().chains.size == 2
}

test "an item can't be equal to one and alike to another, whichever is said first" {
  expect poset.sort_alike([10, 11, 20], (_, _) => :equal, n => n / 10) fails Inconsistent {
    first: 2,
    second: 0,
    answer: :equal,
  }

  expect poset.sort_alike([10, 20, 21], (_, _) => :equal, n => n / 10) fails Inconsistent {
    first: 2,
    second: 1,
    answer: :incomparable,
  }
}

test "the last of some alike items can be equal to a new one, and the other way round" {
  var items: List<Int> = [10, 11], waiting: List<Int> = [20]
  var found = poset.sort_alike(items, (_, _) => :equal, n => n / 10)
  expect found.add_from(edit items, edit waiting, (_, _) => :equal) fails Inconsistent { .. }

  found.remove(edit items, [0])
  found.add_from(edit items, edit waiting, (_, _) => :equal)
  expect items == [11, 20] and found.compare(0, 1) == :equal

  waiting = [21]
  expect found.add_alike_from(
    edit items,
    edit waiting,
    (_, _) => :equal,
    n => n / 10,
  ) fails Inconsistent { first: 2, second: 1, answer: :incomparable }

  found.remove(edit items, [0])
  found.add_alike_from(edit items, edit waiting, (_, _) => :equal, n => n / 10)
  expect items == [20, 21] and found.compare(0, 1) == :incomparable
}

// `stet add` copies these tests to an importer, but not test/helpers, so they can't use its Carton.
fn fits_inside(a: [Int; 3], b: [Int; 3]) -> Bool { a[0] < b[0] and a[1] < b[1] and a[2] < b[2] }

test "40,500 boxes of 27 sizes take under a million comparisons" {
  boxes = List.filled_by(27 * 1500, at => [1 + at / 9 % 3, 1 + at / 3 % 3, 1 + at % 3])

  // It counts as it goes, so that a slip stops the test long before 750 million comparisons.
  var comparisons = 0
  found = poset.sort_alike(
    boxes,
    (a, b) => {
      comparisons += 1
      expect comparisons < 1_000_000
      Comparison.of(fits_inside(a, b), fits_inside(b, a))
    },
    box => box,
  )

  expect found.cover().chains.size == 28_500
  expect found.layers().map(layer => layer.size) == [28_500, 10_500, 1500]
}

// Sets that are ordered by inclusion, except that the copies of a rigid one are alike and not
// equal.
data Piece { set: Int, is_rigid: Bool }

fn by_nesting(a: Piece, b: Piece) -> Comparison {
  if a == b and a.is_rigid { :incomparable } else { by_inclusion(a.set, b.set) }
}

fn rigid_set(piece: Piece) -> Int? {
  if piece.is_rigid { piece.set } else { none }
}

// The bits of `rigid` say which sets are.
fn pieces(sets: [Int], rigid: u64) -> List<Piece> {
  sets.map(set => Piece { set, is_rigid: (rigid >> (set % 61)) & 1 == 1 })
}

// The result answers as a sort that isn't told what's alike, though its chains may be other ones.
fn expect_as_untold(found: Poset, items: [Piece]) {
  untold = poset.sort(items, by_nesting)
  expect_same_except_cover(found, untold)

  urgent = positions(items.size).filter(at => at % 3 == 2).reversed()
  expect found.order_with_urgent(urgent) == untold.order_with_urgent(urgent)

  expect found.cover().chains.size == untold.cover().chains.size
  check_cover_of(found, items, by_nesting)
}

fn check_sort(items: [Piece]) {
  var pairs = List<(Piece, Piece)>()
  found = poset.sort_alike(items, (a, b) => noted(edit pairs, a, b, by_nesting), rigid_set)
  expect_as_untold(found, items)

  firsts = positions(items.size).filter(at => not items[at].is_rigid or items.find(items[at]) == at)
  expect pairs.size == comparison_count(firsts.map(at => items[at]), by_nesting)
}

test "alike items cost no comparisons, and change no answer" (sets: List<SmallSet>, rigid: u64) {
  check_sort(pieces(sets.map(set => Int(set)), each(rigid, ~rigid)))
}

test "the same holds of every order of four items, each repeated up to three times" {
  var rng = random.new(u64(each(0..3)))
  for sets in every_order(4) {
    var repeated = sets.flat_map(set => List.filled(1 + rng.below(3), set))
    rng.shuffle(edit repeated)
    check_sort(pieces(repeated, u64(rng.below(1 << 16))))
  }
}

test "the same holds of longer lists, with some items repeated far more than others" {
  seed = u64(each(0..6))
  var rng = random.new(seed)
  pool = each(many_sets(seed), sparse_order(seed))
  sets = List.filled_by(200, _ => pool[rng.below(1 + rng.below(pool.size))])
  check_sort(pieces(sets, each(u64.max_value(), u64(rng.below(1 << 61)))))
}

// `add_untold` doesn't say what's alike. The positions to remove are taken modulo the list's size.
type Change = add(List<SmallSet>) | add_untold(List<SmallSet>) | remove(List<u8>)

fn make_change(edit found: Poset, edit items: List<Piece>, change: Change, rigid: u64) {
  match change {
    :add(sets) => {
      var waiting = pieces(sets.first_items(8).map(set => set % 12), rigid)
      found.add_alike_from(edit items, edit waiting, by_nesting, rigid_set)
    }
    :add_untold(sets) =>
      found.add(edit items, pieces(sets.first_items(3).map(set => set % 12), rigid), by_nesting)
    :remove(picks) => {
      count = items.size
      found.remove(edit items, if count == 0 { [] } else { picks.map(at => Int(at) % count) })
    }
  }
}

test "nor do they change an answer after any changes" (changes: List<Change>, bits: u64) {
  rigid = each(bits, ~bits)
  var items = List<Piece>(), found = poset.sort_alike(items, by_nesting, rigid_set)
  for change in changes {
    make_change(edit found, edit items, change, rigid)
    expect_as_untold(found, items)
  }
}

test "as longer lists shrink and grow, an addition asks just what a fresh sort would" {
  seed = u64(each(0..3))
  var rng = random.new(seed)
  pool = pieces(each(many_sets(seed), sparse_order(seed)), u64(rng.below(1 << 61)))
  var items = pool + pool[..30], found = poset.sort_alike(items, by_nesting, rigid_set)
  for batch in [1, 5, 70, 2, 200, 20] {
    found.remove(edit items, List.filled_by(batch, _ => rng.below(items.size)))

    var waiting = List.filled_by(min(batch, 80), _ => pool[rng.below(pool.size)])
    var pairs = List<(Piece, Piece)>(), fresh_pairs = List<(Piece, Piece)>()
    known = items.size
    found.add_alike_from(
      edit items,
      edit waiting,
      (a, b) => noted(edit pairs, a, b, by_nesting),
      rigid_set,
    )

    _ = poset.sort_alike(
      positions(items.size),
      (a, b) => {
        if a >= known { fresh_pairs.push((items[a], items[b])) }
        by_nesting(items[a], items[b])
      },
      at => rigid_set(items[at]),
    )

    expect pairs == fresh_pairs
    expect_as_untold(found, items)
  }
}

test "any kinds and answers give Inconsistent, or a result that keeps to both" (seed: u64) {
  var rng = random.new(seed), answers = Map<(Size, Size), Comparison>()
  kinds: List<Int?> = List.filled_by(9, _ => if rng.below(4) == 0 { none } else { rng.below(4) })
  everything = positions(kinds.size)
  found = poset.sort_alike(
    everything,
    (a, b) => {
      answer = Comparison.all[rng.below(4)]
      expect b < a and not answers.has((a, b))
      answers[(a, b)] = answer
      answer
    },
    at => kinds[at],
  ) catch Inconsistent { .. } {
    return
  }

  for (a, b), answer in answers { expect found.compare(a, b) == answer }

  chains = found.cover().chains
  expect chains.flat_map(chain => chain).sorted() == everything
  for chain in chains {
    named = chain.filter_map(at => kinds[at])
    expect Set.of(named).size == named.size
  }
}
