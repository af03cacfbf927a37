// This file is only here for its proofs, and the package's users can't import it.

part proofs/proved

import ./buckets { is_partition }
import ./comparison { Comparison, Inconsistent, are_alike, is_consistent }
import ./kinds { are_true_kinds }
import ./order { is_among, is_first_free, is_free }
import ./poset { Cover, Poset }
import ./questions

pub data NoAnswer {}

// A generic function is only proved for the closures that it's given. Any comparison that depends
// on just its two items can be written as a table, so this one stands for them all.
pub fn sort_by_table(items: [Size], answers: Map<(Size, Size), Comparison>) -> Poset {
  // The one recursion halves a list at each level, so it's never more than 50 deep.
  claim never panics except ["deep recursion"]
  claim terminates

  poset.sort(items, (a, b) => answers.get((a, b)) else fail NoAnswer {})
}

pub fn sort_checked_by_table(items: [Size], answers: Map<(Size, Size), Comparison>) -> Poset {
  claim never panics
  claim terminates

  poset.sort_checked(items, (a, b) => answers.get((a, b)) else fail NoAnswer {})
}

pub fn add_by_table(
  edit found: Poset,
  edit items: List<Size>,
  take added: List<Size>,
  answers: Map<(Size, Size), Comparison>,
) {
  require items.size == found.size()
  claim never panics except ["deep recursion"]
  claim terminates

  found.add(edit items, added, (a, b) => answers.get((a, b)) else fail NoAnswer {})
}

pub fn add_from_by_table(
  edit found: Poset,
  edit items: List<Size>,
  edit waiting: List<Size>,
  answers: Map<(Size, Size), Comparison>,
) {
  require items.size == found.size()
  claim never panics except ["deep recursion"]
  claim terminates

  found.add_from(edit items, edit waiting, (a, b) => answers.get((a, b)) else fail NoAnswer {})
}

pub fn sort_alike_by_table(
  items: [Size],
  answers: Map<(Size, Size), Comparison>,
  kinds: Map<Size, Int>,
) -> Poset {
  claim never panics except ["deep recursion"]
  claim terminates

  poset.sort_alike(items, (a, b) => answers.get((a, b)) else fail NoAnswer {}, a => kinds.get(a))
}

pub fn add_alike_by_table(
  edit found: Poset,
  edit items: List<Size>,
  edit waiting: List<Size>,
  answers: Map<(Size, Size), Comparison>,
  kinds: Map<Size, Int>,
) {
  require items.size == found.size()
  claim never panics except ["deep recursion"]
  claim terminates

  found.add_alike_from(
    edit items,
    edit waiting,
    (a, b) => answers.get((a, b)) else fail NoAnswer {},
    a => kinds.get(a),
  )
}

pub fn remove_in_range(edit found: Poset, edit items: List<Size>, positions: [Size]) {
  require items.size == found.size(), every position in positions { position < items.size }
  claim never panics

  found.remove(edit items, positions)
}

pub fn bring_forward_in_range(found: Poset, urgent: [Size]) -> List<Size> {
  require every position in urgent { position < found.size() }
  claim never panics

  found.order_with_urgent(urgent)
}

// The claims about what's compared only see the calls of `ask`. This shows that there's no way
// round that function, and that each call of it compares only once.
claim before watched(_, _, _) inside questions.ask { watched never called }

// It's an export because a rule that says `inside` is only proved of an export or a main.
export fn sort_watched(
  take items: List<Size>,
  take added: List<Size>,
  take waiting: List<Size>,
  answers: Map<(Size, Size), Comparison>,
) fails NoAnswer | Inconsistent {
  var found = poset.sort(items, (a, b) => watched(answers, a, b))
  found.add(edit items, added, (a, b) => watched(answers, a, b))
  _ = poset.sort_checked(items, (a, b) => watched(answers, a, b))
  found = poset.sort_alike(items, (a, b) => watched(answers, a, b), a => Int(a))
  found.add_alike_from(edit items, edit waiting, (a, b) => watched(answers, a, b), a => Int(a))
}

fn watched(answers: Map<(Size, Size), Comparison>, a: Size, b: Size) -> Comparison {
  answers.get((a, b)) else fail NoAnswer {}
}

// `sort` and `add` claim that their result has a consistent comparison's answer for every two
// items. Removing keeps that, so it holds after any changes.
pub fn remove_from_sort<T, E>(
  edit found: Poset,
  edit items: List<T>,
  positions: [Size],
  compare: fn(T, T) -> Comparison fails E,
) {
  claim if (old found).is_sort_of(old items, compare) { found.is_sort_of(items, compare) }
  claim if (old found).has_answers_of(old items, compare) { found.has_answers_of(items, compare) }

  found.remove(edit items, positions)
}

// And then a fresh sort of the current list succeeds, and gives the same answers, though it isn't
// told what's alike.
pub fn sort_afresh<T, E>(
  changed: Poset,
  items: [T],
  compare: fn(T, T) -> Comparison fails E,
) -> Poset {
  claim if changed.has_answers_of(items, compare) { succeeds and stand_the_same(changed, result) }

  proof if changed.has_answers_of(items, compare) {
    sorted_items_are_consistent(changed, items, compare)
  }

  poset.sort(items, compare)
}

pub proof fn give_same_answers(one: Poset, other: Poset) {
  require stand_the_same(one, other)
  claim one.order == other.order
  claim one.layers() == other.layers()
  claim every item in 0..one.size() {
    one.just_above(item) == other.just_above(item)
      and one.just_below(item) == other.just_below(item)
  } by {
    same_neighbors(one, other, item)
  }

  claim one.cover().chains.size == other.cover().chains.size

  same_order(one, other, one.size())
  same_layers(one, other, one.layers(), other.layers())
  needs_as_many_chains(one, other, one.cover().chains, other.cover().incomparable)
  needs_as_many_chains(other, one, other.cover().chains, one.cover().incomparable)
}

pub spec fn stand_the_same(one: Poset, other: Poset) -> Bool {
  one.size() == other.size() and every a in 0..one.size() {
    every b in 0..one.size() { one.compare(a, b) == other.compare(a, b) }
  }
}

// No other chains that hold everything are fewer, and no other incomparable set is larger.
pub fn best_cover(found: Poset, chains: [List<Size>], incomparable: [Size]) -> Cover {
  claim if found.are_chains(chains) { result.chains.size <= chains.size }
  claim if found.are_incomparable(incomparable) { result.incomparable.size >= incomparable.size }

  cover = found.cover()
  proof {
    if found.are_chains(chains) { one_for_each_chain(found, chains, cover.incomparable) }
    if found.are_incomparable(incomparable) {
      one_for_each_chain(found, cover.chains, incomparable)
    }
  }

  cover
}

// No chain can hold two incomparable items.
proof fn one_for_each_chain(found: Poset, chains: [List<Size>], incomparable: [Size]) {
  require found.are_chains(chains), found.are_incomparable(incomparable)
  claim incomparable.size <= chains.size

  pigeonhole_in_range(incomparable, item => chain_with(chains, item), 0, chains.size)
}

spec fn chain_with(chains: [List<Size>], item: Size) -> Int {
  chains.find_where(chain => chain.has(item)) else -1
}

// The claims about consistent comparisons aren't empty: inclusion of sets, held as bits, is one.
pub fn sort_sets(sets: [u8]) -> Poset {
  claim is_consistent(sets, by_inclusion) and succeeds

  poset.sort(sets, by_inclusion)
}

// Nor are those about changes, since each call leaves what the next one needs.
pub fn change_sets(edit sets: List<u8>, positions: [Size], take added: List<u8>) -> Poset {
  claim succeeds and result.is_sort_of(sets, by_inclusion)

  var found = poset.sort(sets, by_inclusion)
  prove found.is_sort_of(sets, by_inclusion)
  found.remove(edit sets, positions)
  prove found.is_sort_of(sets, by_inclusion)
  prove is_consistent(sets + added, by_inclusion)
  found.add(edit sets, added, by_inclusion)
  found
}

fn by_inclusion(a: u8, b: u8) -> Comparison { Comparison.of(a & b == a, a & b == b) }

// And nor are those about alike items: cubes of one size are, through a removal and an addition.
pub fn change_cubes(edit sides: List<u8>, positions: [Size], edit waiting: List<u8>) -> Poset {
  claim succeeds and result.has_answers_of(sides, by_side)

  prove is_consistent(sides, by_side) and are_true_kinds(sides, by_side, own_side)
  var found = poset.sort_alike(sides, by_side, own_side)
  prove found.is_sort_by_kind(sides, by_side, own_side)
  found.remove(edit sides, positions)
  prove found.is_sort_by_kind(sides, by_side, own_side)
  prove is_consistent(sides + waiting, by_side)
  prove are_true_kinds(sides + waiting, by_side, own_side)
  found.add_alike_from(edit sides, edit waiting, by_side, own_side)
  found
}

fn by_side(a: u8, b: u8) -> Comparison { Comparison.of(a < b, b < a) }

fn own_side(side: u8) -> u8? { side }

// Items that are truly alike never share a chain, whether or not that was said.
pub fn cover_apart<T, E>(
  found: Poset,
  items: [T],
  compare: fn(T, T) -> Comparison fails E,
) -> Cover {
  claim if found.has_answers_of(items, compare) {
    every chain in result.chains {
      every a in chain {
        every b in chain { not are_alike(items, compare, a, b) }
      }
    }
  }

  found.cover()
}

// Equal items have the same neighbors, and aren't each other's.
pub proof fn ties_share_neighbors(found: Poset, a: Size, b: Size) {
  require found.is_equal(a, b)
  claim not found.is_next(a, b)
  claim every other in 0..found.size() {
    found.is_next(a, other) == found.is_next(b, other)
      and found.is_next(other, a) == found.is_next(other, b)
  }
}
