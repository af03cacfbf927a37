// This file is only here for its proofs, and the package's users can't import it.

import ./comparison { Comparison, is_consistent }
import ./discovery { Inconsistent }
import ./poset { Cover, Poset }

pub data NoAnswer {}

// A generic function is only proved for the closures that it's given. Any comparison that depends
// on just its two items can be written as a table, so this one stands for them all.
pub fn sort_by_table(items: [Size], answers: Map<(Size, Size), Comparison>) -> Poset {
  // The one recursion halves a list at each level, so it's never more than 50 deep.
  claim never panics except ["deep recursion"]
  claim terminates

  poset.sort(items, (a, b) => answers.get((a, b)) else fail NoAnswer {})
}

pub fn add_by_table(
  edit found: Poset,
  edit items: List<Size>,
  take added: List<Size>,
  answers: Map<(Size, Size), Comparison>,
) {
  require items.size == found.size()
  claim never panics except ["deep recursion"]
  claim terminates

  found.add(edit items, added, (a, b) => answers.get((a, b)) else fail NoAnswer {})
}

// The claims about what's compared only see the calls of `ask`. This shows that there's no way
// round that function, and that each call of it compares only once.
claim before watched(_, _, _) inside discovery.ask { watched never called }

// It's an export because a rule that says `inside` is only proved of an export or a main.
export fn sort_watched(
  take items: List<Size>,
  take added: List<Size>,
  answers: Map<(Size, Size), Comparison>,
) fails NoAnswer | Inconsistent {
  var found = poset.sort(items, (a, b) => watched(answers, a, b))
  found.add(edit items, added, (a, b) => watched(answers, a, b))
}

fn watched(answers: Map<(Size, Size), Comparison>, a: Size, b: Size) -> Comparison {
  answers.get((a, b)) else fail NoAnswer {}
}

// No other chains that hold everything are fewer, and no other incomparable set is larger.
pub fn best_cover(found: Poset, chains: [List<Size>], incomparable: [Size]) -> Cover {
  claim if found.are_chains(chains) { result.chains.size <= chains.size }
  claim if found.are_incomparable(incomparable) { result.incomparable.size >= incomparable.size }

  cover = found.cover()
  proof {
    if found.are_chains(chains) { one_for_each_chain(found, chains, cover.incomparable) }
    if found.are_incomparable(incomparable) {
      one_for_each_chain(found, cover.chains, incomparable)
    }
  }

  cover
}

// No chain can hold two incomparable items.
proof fn one_for_each_chain(found: Poset, chains: [List<Size>], incomparable: [Size]) {
  require found.are_chains(chains), found.are_incomparable(incomparable)
  claim incomparable.size <= chains.size

  pigeonhole_in_range(incomparable, item => chain_with(chains, item), 0, chains.size)
}

spec fn chain_with(chains: [List<Size>], item: Size) -> Int {
  chains.find_where(chain => chain.has(item)) else -1
}

// The claims about consistent comparisons aren't empty: inclusion of sets, held as bits, is one.
pub fn sort_sets(sets: [u8]) -> Poset {
  claim is_consistent(sets, by_inclusion) and succeeds

  poset.sort(sets, by_inclusion)
}

fn by_inclusion(a: u8, b: u8) -> Comparison { Comparison.of(a & b == a, a & b == b) }

// Equal items have the same neighbors, and aren't each other's.
pub proof fn ties_share_neighbors(found: Poset, a: Size, b: Size) {
  require found.is_equal(a, b)
  claim not found.is_next(a, b)
  claim every other in 0..found.size() {
    found.is_next(a, other) == found.is_next(b, other)
      and found.is_next(other, a) == found.is_next(other, b)
  }
}
