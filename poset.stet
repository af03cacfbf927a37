// Sorts items under a comparison that may find two of them incomparable, such as boxes that fit
// inside one another or sets that contain one another.
//
// Results name each item by its position in the list that was sorted, so items are never copied.
// As items come and go, `Poset.add` and `Poset.remove` change that list and its result together.
//
// Every sort and addition makes the same four claims about what it asks, whatever the comparison
// is:
// - No pair is compared twice (`is_new_pair`).
// - None is compared that's settled (`leaves_open`). `sort_checked` alone asks every pair instead.
// - A result agrees with every answer, and there's none after a failure (`keeps_answers`).
// - Every answer is the comparison's own, so none is for a swapped pair or stands in for a failure
//   (`says`).
//
// terms.stet has the terms for an importer's claims, and says which to use when.

pub module

part covering, positions, terms, proofs/poset

import bitset { BitSet }
import ./buckets { are_buckets, is_partition, positions_by_label }
import ./chains { SlotChains, fewest_chains }
import ./comparison { are_alike, is_consistent, says }
import ./discovery
import ./groups { Groups, follows_longer_list, knows_every_pair }
import ./kinds { Kinds, are_true_kinds, share_a_kind }
import ./layers { layer_numbers }
import ./neighbors { are_neighbors, groups_just_above, groups_just_below }
import ./order { are_members, is_first_free, is_valid_order, stable_order }
import ./questions { ask, has_asked_all_below, is_new_pair, leaves_open }
import ./slots { Slots }
import ./urgency { bring_forward, is_no_later, place_in }

pub type Comparison = comparison.Comparison
pub type Inconsistent = comparison.Inconsistent

// A partially ordered set: all that there is to know about how some items stand to one another.
// It doesn't keep the comparison. Only the three methods that add items are given it again.
pub type Poset {
  // Every item, with none before one that's less than it. Each place goes to the earliest item of
  // the input that can have it, so input that's already in order stays as it is.
  pub readonly order: List<Size>,
  groups: Groups,
  members: List<List<Size>>,  // Each group's items.
}
  claim are_members(@groups, @members)
  claim is_valid_order(@groups, @order)
  claim every place, item in @order { is_first_free(@groups, @order[..place], item) }
  claim @keeps_ties(@order)

// The fewest chains that hold every item, and a largest set of mutually incomparable items. They're
// the same size, which shows that both are best, since no chain can hold two items of the set.
pub data Cover {
  chains: List<List<Size>>,  // Each item of a chain is less than the next, or equal to it.
  incomparable: List<Size>,  // One item from each chain, in the same order as the chains.
}

// Sorts items by `compare`, which says how its first argument stands to its second. No pair is
// compared twice, and none is compared if the earlier answers settle it.
//
// It fails with the first failure of `compare`, or with Inconsistent if an answer contradicts the
// earlier ones. A contradiction in a pair that's skipped can't be noticed, except by
// `sort_checked`.
pub fn sort<T, E>(items: [T], compare: fn(T, T) -> Comparison fails E) -> Poset
    fails E | Inconsistent {
  claim if succeeds { result.size() == items.size and result.has_nothing_alike() }

  claim before ask(_, later, earlier) { is_new_pair(0, later, earlier) }
  claim before ask(_, later, earlier) { leaves_open(Groups.new(), later, earlier) }
  claim if succeeds { result.keeps_answers() }
  claim if succeeds {
    every ask(_, a, b) returned answer { says(items, compare, a, b, answer) }
  }

  // With a consistent comparison it succeeds, and knows what that would say of any two items.
  claim if is_consistent(items, compare) {
    succeeds and every a in 0..items.size {
      every b in 0..items.size {
        a == b or (compare(items[a], items[b]) returns answer and result.compare(a, b) == answer)
      }
    }
  }

  // And then no item comes before one that it would call less.
  claim if is_consistent(items, compare) {
    succeeds and every later in 0..items.size {
      every earlier in 0..later {
        compare(items[result.order[later]], items[result.order[earlier]]) returns answer
          and answer != :less
      }
    }
  }

  groups = discovery.discover(Groups.new(), items, compare, Kinds.nothing_alike())
  proof if is_consistent(items, compare) { knows_every_pair(groups, items, compare) }
  Poset.of(groups)
}

// Sorts as `sort` does, but compares every pair once, even those that are settled. So it only
// succeeds if one consistent order gives all the answers, and the result is then that of `sort`.
//
// It fails with the first failure of `compare`, or with Inconsistent at the first answer that the
// earlier ones rule out.
pub fn sort_checked<T, E>(items: [T], compare: fn(T, T) -> Comparison fails E) -> Poset
    fails E | Inconsistent {
  claim if succeeds { result.size() == items.size }

  claim before ask(_, later, earlier) { is_new_pair(0, later, earlier) }
  claim if succeeds { has_asked_all_below(items.size) }
  claim if succeeds { result.keeps_answers() }
  claim if succeeds {
    every ask(_, a, b) returned answer { says(items, compare, a, b, answer) }
  }

  // So the order never goes against the comparison, even one that isn't known to be consistent.
  claim if succeeds {
    every later in 0..items.size {
      every earlier in 0..later {
        (a, b) = (result.order[later], result.order[earlier])
        if a > b {
          compare(items[a], items[b]) returns answer and answer != :less
        } else {
          compare(items[b], items[a]) returns answer and answer != :greater
        }
      }
    }
  }

  // A consistent comparison is never refused.
  claim if is_consistent(items, compare) { succeeds and result.is_sort_of(items, compare) }

  groups = discovery.discover_checked(items, compare)
  prove every a in 0..items.size {
    every b in 0..a {
      compare(items[a], items[b]) returns answer and answer == groups.compare(a, b)
    }
  }

  proof if is_consistent(items, compare) { knows_every_pair(groups, items, compare) }
  Poset.of(groups)
}

// Sorts as `sort` does, given that items of one kind are alike: they stand the same way to every
// other item, but are incomparable with one another. That's taken on trust, and only the first item
// of each kind is compared. An item whose kind is none isn't said to be alike to any.
//
// It fails as `sort` does. An item that's alike to another can't be equal to any, so that's
// Inconsistent too, and sharing a kind then counts as the answer `:incomparable`.
pub fn sort_alike<T, E, K: Key + Owned + Copy>(
  items: [T],
  compare: fn(T, T) -> Comparison fails E,
  kind_of: fn(T) -> K?,
) -> Poset fails E | Inconsistent {
  spec is_right = is_consistent(items, compare) and are_true_kinds(items, compare, kind_of)

  claim if succeeds { result.size() == items.size }

  claim before ask(_, later, earlier) { is_new_pair(0, later, earlier) }
  claim before ask(_, later, earlier) { leaves_open(Groups.new(), later, earlier) }
  claim if succeeds { result.keeps_answers() }
  claim if succeeds {
    every ask(_, a, b) returned answer { says(items, compare, a, b, answer) }
  }

  // If what's said is true, it succeeds, and knows what the comparison would say of any two items.
  claim if is_right { succeeds and result.is_sort_by_kind(items, compare, kind_of) }

  kinds = Kinds.of(items.map(item => kind_of(item)))
  groups = discovery.discover(Groups.new(), items, compare, kinds)
  proof if is_right { knows_every_pair(groups, items, compare) }
  Poset.of(groups)
}

// Puts the `added` items at the end of `items`, and sorts them into the result. `items` has to be
// the list that the result is for, and `compare` the comparison that it was sorted by. Only pairs
// with a new item are compared, and none that the earlier answers settle.
//
// It fails as `sort` does, naming positions in the lengthened list. The result and `items` are then
// as they were, and the `added` items are dropped. `add_from` gives them back.
pub fn Poset.add<T, E>(
  edit self,
  edit items: List<T>,
  take added: List<T>,
  compare: fn(T, T) -> Comparison fails E,
) fails E | Inconsistent {
  spec lengthened = old items + old added
  spec was_right = (old self).is_sort_of(old items, compare) and is_consistent(lengthened, compare)

  require items.size == @size()
  claim if succeeds { identical(items, lengthened) and @size() == items.size }
  claim if fails or (old added).is_empty() {
    identical(self, old self) and identical(items, old items)
  }

  claim @groups.extends(old @groups)  // The earlier items stand as they did.

  claim before ask(_, later, earlier) { is_new_pair(old @size(), later, earlier) }
  claim before ask(_, later, earlier) { leaves_open(old @groups, later, earlier) }
  claim if succeeds { @keeps_answers() }
  claim if succeeds {
    every ask(_, a, b) returned answer { says(items, compare, a, b, answer) }
  }

  // With a consistent comparison it succeeds, and knows what that would say of any two items.
  // `add_from` has the wider claim, for a result that has taken some items as alike.
  claim if was_right { succeeds and @is_sort_of(items, compare) }

  @add_from(edit items, edit added, compare)
}

// Adds the `waiting` items as `add` does, which leaves that list empty. If it fails they're all
// still waiting, in the same order, so items that can't be copied can be tried again.
pub fn Poset.add_from<T, E>(
  edit self,
  edit items: List<T>,
  edit waiting: List<T>,
  compare: fn(T, T) -> Comparison fails E,
) fails E | Inconsistent {
  spec lengthened = old items + old waiting

  require items.size == @size()

  // However it ends, no item is lost, repeated or moved past another.
  claim identical(items + waiting, lengthened)
  claim if succeeds { waiting.is_empty() and @size() == items.size }
  claim if fails or (old waiting).is_empty() {
    identical(self, old self) and identical(items, old items) and identical(waiting, old waiting)
  }

  claim @groups.extends(old @groups)  // The earlier items stand as they did.

  claim before ask(_, later, earlier) { is_new_pair(old @size(), later, earlier) }
  claim before ask(_, later, earlier) { leaves_open(old @groups, later, earlier) }
  claim if succeeds { @keeps_answers() }
  claim if succeeds {
    every ask(_, a, b) returned answer { says(items, compare, a, b, answer) }
  }

  // Like `add`, it gives a consistent comparison's answers, even where some items were said to be
  // alike, so long as those still are.
  claim if (old self).can_lengthen(old items, lengthened, compare) {
    succeeds and @has_answers_of(items, compare)
  }

  claim if (old self).has_nothing_alike() { @has_nothing_alike() }

  @lengthen(edit items, edit waiting, compare, Kinds.nothing_alike())
}

// Adds the `waiting` items as `add_from` does, given that items of one kind are alike, as in
// `sort_alike`. A new item isn't compared if there's an earlier one of its kind.
pub fn Poset.add_alike_from<T, E, K: Key + Owned + Copy>(
  edit self,
  edit items: List<T>,
  edit waiting: List<T>,
  compare: fn(T, T) -> Comparison fails E,
  kind_of: fn(T) -> K?,
) fails E | Inconsistent {
  spec lengthened = old items + old waiting
  spec was_right = (old self).is_sort_by_kind(old items, compare, kind_of)
    and is_consistent(lengthened, compare)
    and are_true_kinds(lengthened, compare, kind_of)

  require items.size == @size()

  // However it ends, no item is lost, repeated or moved past another.
  claim identical(items + waiting, lengthened)
  claim if succeeds { waiting.is_empty() and @size() == items.size }
  claim if fails or (old waiting).is_empty() {
    identical(self, old self) and identical(items, old items) and identical(waiting, old waiting)
  }

  claim @groups.extends(old @groups)  // The earlier items stand as they did.

  claim before ask(_, later, earlier) { is_new_pair(old @size(), later, earlier) }
  claim before ask(_, later, earlier) { leaves_open(old @groups, later, earlier) }
  claim if succeeds { @keeps_answers() }
  claim if succeeds {
    every ask(_, a, b) returned answer { says(items, compare, a, b, answer) }
  }

  // If what's said is true, it succeeds, and knows what the comparison would say of any two items.
  claim if was_right { succeeds and @is_sort_by_kind(items, compare, kind_of) }

  kinds = Kinds.of(items.map(item => kind_of(item)) + waiting.map(item => kind_of(item)))

  // Two items share one of these just if `kind_of` gives them the same kind.
  prove every a in 0..lengthened.size {
    every b in 0..lengthened.size {
      a == b or kinds.are_shared(a, b) == share_a_kind(lengthened, kind_of, a, b)
    }
  }

  // So that's true of the items that were taken as alike, and `lengthen` keeps it true.
  prove if was_right { @groups.keeps_to(kinds) }
  @lengthen(edit items, edit waiting, compare, kinds)
}

// Removes the items at these positions from `items` and from the result, without comparing
// anything. The rest close up. `items` has to be the list that the result is for. The positions are
// all as they are before the call, and may be in any order or repeated. It panics if one of them
// isn't an item's.
pub fn Poset.remove<T>(edit self, edit items: List<T>, positions: [Size]) {
  spec left = remaining(old @size(), positions)

  require items.size == @size()
  claim terminates
  claim every position in positions { position < old @size() }
  claim items.size == left.size and @size() == left.size
  claim every position, from in left { identical(items[position], (old items)[from]) }
  claim if positions.is_empty() { identical(self, old self) }

  // The items that are left stand as they did, even where that was learned through one that went.
  claim every a, old_a in left {
    every b, old_b in left {
      @is_at_most(a, b) == (old self).is_at_most(old_a, old_b)
        and @is_alike(a, b) == (old self).is_alike(old_a, old_b)
    }
  }

  // This follows from that, but an importer's proof of `is_sort_of` is much quicker with it.
  claim if (old self).has_nothing_alike() { @has_nothing_alike() }

  // As a `require`, this would give every caller a warning about a slow guard.
  if positions.any(position => position >= @size()) { panic("there's no item at that position") }

  kept = positions_left(@size(), positions)
  if positions.is_empty() { return }

  self = Poset.of(@groups.keeping(kept))
  close_up(edit items, kept)
}

// The number of items.
pub fn Poset.size(self) -> Size { @groups.group_of.size }

// How the item at position `a` stands to the one at `b`, whether that was asked or inferred.
pub fn Poset.compare(self, a: Size, b: Size) -> Comparison {
  require a < @size(), b < @size()
  claim never panics
  claim terminates
  claim (result == :less) == @is_less(a, b) and (result == :greater) == @is_less(b, a)
  claim (result == :equal) == @is_equal(a, b)
  claim (result is :less | :equal) == @is_at_most(a, b)
  claim (result == :incomparable) == (not @is_at_most(a, b) and not @is_at_most(b, a))

  (one, other) = (@groups.group_of[a], @groups.group_of[b])
  if one == other and a != b and @groups.bonds[one] == :alike { return :incomparable }
  @groups.relation.compare(one, other)
}

// The order, with the items at the `urgent` positions brought forward. Each comes as early as it
// can, which is still after all that are less than it, and one that's named earlier has first pick.
// The items that aren't brought forward follow, as they are in the order. A position that's named
// twice counts where it's first named. It panics if one of them isn't an item's.
pub fn Poset.order_with_urgent(self, urgent: [Size]) -> List<Size> {
  claim terminates
  claim every position in urgent { position < @size() }
  claim @is_valid_order(result)

  // The named items pick their places in turn, and then the others do, as they come in the order.
  claim every other: List<Size> {
    if @is_valid_order(other) { is_no_later(result, other, urgent + @order) }
  }

  // After an item that isn't brought forward there are only others like it, as in the order.
  claim every later, second in result {
    every first in result[..later] {
      if not @is_brought_forward(urgent, first) {
        not @is_brought_forward(urgent, second)
          and place_in(@order, first) < place_in(@order, second)
      }
    }
  }

  claim if urgent.is_empty() { result == @order }

  // As in `remove`, a `require` would give every caller a warning about a slow guard.
  if urgent.any(position => position >= @size()) { panic("there's no item at that position") }

  placed = bring_forward(@groups, @order, urgent)
  prove every other: List<Size> {
    if @is_valid_order(other) { is_no_later(placed, other, urgent + @order) }
  } by {
    urgency.none_is_earlier(@groups, urgent + @order, placed, other)
  }

  proof urgency.the_rest_follow(@groups, @order, urgent, placed)
  placed
}

// The items in layers, lowest first. An item is in the first layer that's above everything less
// than it, so no item is less than another in its layer. Each layer is in the input's order.
pub fn Poset.layers(self) -> List<List<Size>> {
  claim never panics
  claim terminates
  claim is_partition(result, @size()) and @joins_ties(result)
  claim every layer in result { not layer.is_empty() and @is_in_input_order(layer) }

  // Whatever is less than an item is in a lower layer.
  claim every i, lower in result {
    every j, upper in result {
      every a in lower {
        every b in upper {
          if @is_less(a, b) { i < j }
        }
      }
    }
  }

  // No item could be in a lower layer than it is.
  claim every j in 1..result.size {
    every b in result[j] {
      any a in result[j - 1] { @is_less(a, b) }
    }
  }

  layer_of = layer_numbers(@groups.relation)
  count = if layer_of.max() is some(highest) { highest + 1 } else { 0 }
  layers = positions_by_label(@groups.group_of.map(group => layer_of[group]), count)
  prove every group, leader in @groups.leaders { layers[layer_of[group]].has(leader) }
  prove every j in 0..layers.size {
    any group in 0..layer_of.size { layer_of[group] == j }
  }

  prove every j in 1..layers.size {
    every b in layers[j] {
      any low in 0..layer_of.size {
        layer_of[low] == j - 1 and @groups.relation.below[@groups.group_of[b]].has(low)
      }
    }
  }

  layers
}

// The items that are greater than `item` with nothing in between, in the input's order.
pub fn Poset.just_above(self, item: Size) -> List<Size> {
  require item < @size()
  claim never panics
  claim terminates
  claim every other in 0..@size() { result.has(other) == @is_next(item, other) }
  claim @is_in_input_order(result)

  proof neighbors_follow_groups(self)
  @items_in(groups_just_above(@groups.relation, @groups.group_of[item]))
}

// The items that are less than `item` with nothing in between, in the input's order.
pub fn Poset.just_below(self, item: Size) -> List<Size> {
  require item < @size()
  claim never panics
  claim terminates
  claim every other in 0..@size() { result.has(other) == @is_next(other, item) }
  claim @is_in_input_order(result)

  proof neighbors_follow_groups(self)
  @items_in(groups_just_below(@groups.relation, @groups.group_of[item]))
}

// Splits the items into the fewest chains, and finds a largest set of mutually incomparable items.
pub fn Poset.cover(self) -> Cover {
  claim never panics
  claim terminates
  claim @are_chains(result.chains) and @are_incomparable(result.incomparable)
  claim result.chains.size == result.incomparable.size
  claim every number, chain in result.chains { chain.has(result.incomparable[number]) }

  // Equal items share a chain, in the input's order, and only the first of them can be picked.
  claim @joins_ties(result.chains) and every chain in result.chains { @keeps_ties(chain) }
  claim every pick in result.incomparable {
    every earlier in 0..pick { not @is_equal(earlier, pick) }
  }

  slots = @slots()
  found = fewest_chains(slots)
  labels = @order.map(item => found.chain_of[@slot_of(slots, item)])
  places = positions_by_label(labels, found.picks.size)
  chains = places.map(chain => chain.map(place => @order[place]))
  incomparable = found.picks.map(slot => @first_in(slots, slot))
  proof {
    chains_follow_slots(self, slots, found, labels)
    chains_follow_order(self, labels, places, chains)
    picks_follow_slots(self, slots, found, labels, incomparable)
  }

  Cover { chains, incomparable }
}

// Every addition is made here. `kinds` says what's alike in the lengthened list.
fn Poset.lengthen<T, E>(
  edit self,
  edit items: List<T>,
  edit waiting: List<T>,
  compare: fn(T, T) -> Comparison fails E,
  kinds: Kinds,
) fails E | Inconsistent {
  spec lengthened = old items + old waiting
  spec was_right =
    (old self).can_lengthen(old items, lengthened, compare) and kinds.are_true(lengthened, compare)

  proved require items.size == @size()
  claim if succeeds { identical(items, lengthened) and waiting.is_empty() }
  claim if was_right { succeeds and @has_answers_of(items, compare) }
  claim if (old @groups).keeps_to(kinds) { @groups.keeps_to(kinds) }

  if waiting.is_empty() { return }

  items.append(replace(edit waiting, []))
  proof if was_right { follows_longer_list(@groups, old items, items, compare) }

  groups = discovery.discover(@groups, items, compare, kinds) catch failure {
    waiting = items.split_off(@size())
    fail failure
  }

  proof if was_right { knows_every_pair(groups, items, compare) }
  self = Poset.of(groups)
}

fn Poset.of(take groups: Groups) -> Poset {
  claim identical(result.groups, old groups)

  members = positions_by_label(groups.group_of, groups.relation.size())
  Poset { order: stable_order(groups, members), groups, members }
}

fn Poset.items_in(self, chosen: BitSet) -> List<Size> {
  claim every item, group in @groups.group_of { result.has(item) == chosen.has(group) }
  claim @is_in_input_order(result)

  var items = List<Size>()
  for group, members in @members {
    invariant every item, its_group in @groups.group_of {
      items.has(item) == (its_group < group and chosen.has(its_group))
    }

    invariant (every item in items { item < @size() }) and items.all_distinct(item => item)

    if chosen.has(group) { items.extend(members) }
  }

  items.sort_by_int(item => item)
  items
}
