// Works out the order among items by asking the caller's comparison.
//
// Items are taken one at a time, and each is compared with the groups found so far. Those are kept
// in ascending runs, so that one answer from the middle of a run settles much of it.

part checking, proofs/discovery

import bitset { BitSet }
import ./comparison {
  Comparison, Inconsistent, are_alike, is_at_most, is_consistent, says, standing,
}
import ./kinds { Kinds }
import ./placement { Placement, can_stand }
import ./possible { Order }
import ./relation { Relation }
import ./renumbering { Renumbering }
import ./runs { form_runs, is_in_a_run, join_run }

// Why a group's items are together, and so how any two of them stand. Either way they stand the
// same to every other item. No item can be equal to one and alike to another, which would then be
// equal.
pub table Bond | standing: Comparison {
  equal        | :equal
  alike        | :incomparable
}

// The items, in groups of equal ones or alike ones, and the order among those groups.
pub type Groups {
  pub readonly relation: Relation = Relation.new(),
  pub readonly group_of: List<Size> = [],  // Each item's group.
  pub readonly leaders: List<Size> = [],  // Each group's first item, which stands for the rest.
  pub readonly bonds: List<Bond?> = [],  // Each group's bond, or none while it has only one item.
  runs: List<List<Size>> = [],  // Every group, in lists that ascend. They needn't be the fewest.
}
  claim @leaders.size == @relation.below.size
  claim every group in @group_of { group < @leaders.size }
  claim every group, leader in @leaders { leader < @group_of.size and @group_of[leader] == group }
  claim every item, group in @group_of { @leaders[group] <= item }
  claim every group in 0..@leaders.size { is_in_a_run(@runs, group) }
  claim are_bonds(@bonds, @group_of, @leaders)

pub fn Groups.new() -> Groups { Groups {} }

// Groups the items, and finds the order among the groups, given what's `known` of the first items.
// It works on a copy of that, so a failure leaves nothing to undo.
internal fn discover<T, E>(
  known: Groups,
  items: [T],
  compare: fn(T, T) -> Comparison fails E,
  kinds: Kinds,
) -> Groups {
  spec was_right = is_consistent(items, compare)
    and known.follows(items, compare)
    and kinds.are_true(items, compare)

  proved require known.group_of.size <= items.size
  claim if succeeds { result.group_of.size == items.size }
  claim if was_right { succeeds and result.follows(items, compare) }
  claim if succeeds { result.has_answers() and result.extends(known) }
  claim if succeeds and known.keeps_to(kinds) { result.keeps_to(kinds) }
  claim if succeeds {
    every ask(_, a, b) returned answer { says(items, compare, a, b, answer) }
  }

  // Only a new item is compared, always with an earlier one, and no pair is compared twice.
  claim before ask(_, later, earlier) {
    earlier < later
      and later >= known.group_of.size
      and ask(first: later, second: earlier) never called
  }

  claim before ask(_, later, earlier) { known.leaves_open(later, earlier) }
  claim if succeeds { ask never failed }

  var groups = copy known
  for item in known.group_of.size..items.size {
    invariant groups.group_of.size == item
    invariant groups.has_answers() and groups.extends(known) and ask never failed

    // The items so far are fully worked out before the next one is looked at.
    invariant if was_right { groups.follows(items, compare) }

    invariant if known.keeps_to(kinds) { groups.keeps_to(kinds) }

    if kinds.first_before(item) is some(first) {
      spec before = groups
      proof if was_right { true_bond_fits(groups, first, :alike, items, compare) }
      groups.join(first, :alike)
      proof if was_right {
        joining_follows(before, groups, first, :alike, items, compare)
      }
    } else {
      groups.add_item(items, compare)
    }
  }

  groups
}

fn Groups.add_item<T, E>(edit self, items: [T], compare: fn(T, T) -> Comparison fails E) {
  spec was_right = is_consistent(items, compare) and (old self).follows(items, compare)
  spec truth = (old self).standings(items, compare)

  proved require @group_of.size < items.size
  claim if succeeds { @group_of.size == old @group_of.size + 1 }
  claim if succeeds {
    @has_answers() and @extends(old self) and @has_same_alike(old self)
  }

  claim if succeeds {
    every ask(_, a, b) returned answer { says(items, compare, a, b, answer) }
  }

  claim if was_right { succeeds and @follows(items, compare) }
  claim before ask(_, later, earlier) {
    earlier < later and later == old @group_of.size and ask(second: earlier) never called
  }

  claim before ask(_, later, earlier) { (old self).leaves_open(later, earlier) }

  claim if succeeds {
    ask never failed and every ask(_, later) returned _ { later == old @group_of.size }
  }

  proof if was_right { next_item_can_stand(self, items, compare) }
  var placement = Placement.new(@relation)
  for done, run in @runs {
    invariant placement.fits(@relation)
    invariant ask never failed and every ask(_, later, earlier) returned _ {
      later == @group_of.size and not @may_ask(earlier, placement)
    }

    invariant @holds_answers(placement)
    invariant every ask(_, a, b) returned answer { says(items, compare, a, b, answer) }
    invariant if was_right { placement.is_true(truth, @relation) }
    invariant every earlier in 0..done {
      every group in @runs[earlier] { not placement.is_open(group) }
    }

    if @search(run, edit placement, items, compare) is some(group) {
      leader = @leaders[group]
      proof if was_right { true_bond_fits(self, leader, :equal, items, compare) }
      proof equal_item_agrees(@relation, placement, group)
      @join(leader, :equal)
      proof if was_right {
        joining_follows(old self, self, leader, :equal, items, compare)
      }

      return
    }
  }

  prove every group in 0..@leaders.size { not placement.is_open(group) }
  @add_group(placement)
  proof if was_right { new_group_follows(old self, self, placement, items, compare) }
}

// Settles how the next item stands to each group of a run, unless it finds a group that the item is
// equal to, which it returns. Starting from the middle makes this a binary search, since the groups
// that an answer has settled aren't asked about.
fn Groups.search<T, E>(
  self,
  run: [Size],
  edit placement: Placement,
  items: [T],
  compare: fn(T, T) -> Comparison fails E,
) -> Size? {
  spec truth = @standings(items, compare)

  proved require @group_of.size < items.size, placement.fits(@relation)
  claim placement.fits(@relation)
  claim if succeeds and result is some(group) { group < @leaders.size }
  claim placement.keeps(old placement)
  claim if succeeds {
    every ask(_, a, b) returned answer { says(items, compare, a, b, answer) }
  }

  claim if succeeds and result is none { @holds_answers(placement) }
  claim if succeeds and result is some(group) {
    placement.allows(group, :equal) and every ask(_, _, earlier) returned answer {
      @holds(placement, earlier, answer) or (earlier == @leaders[group] and answer == :equal)
    }
  }

  claim if succeeds and result is none {
    every group in run { not placement.is_open(group) }
  }

  claim if is_consistent(items, compare) and (old placement).is_true(truth, @relation) {
    succeeds
      and placement.is_true(truth, @relation)
      and if result is some(group) { truth[group] == :equal }
  }

  claim before ask(_, later, earlier) {
    later == @group_of.size
      and @may_ask(earlier, old placement)
      and ask(second: earlier) never called
  }

  claim if succeeds {
    ask never failed and every ask(_, later) returned _ { later == @group_of.size }
  }

  claim if succeeds and result is none {
    every ask(_, _, earlier) returned _ { not @may_ask(earlier, placement) }
  }

  claim before ask(_, later, earlier) { @leaves_open_with(old placement, later, earlier) }

  decreases run.size

  if run.is_empty() { return none }
  middle = run.size / 2
  group = run[middle]
  if placement.is_open(group) and @ask_about(group, edit placement, items, compare) == :equal {
    return group
  }

  @search(run[..middle], edit placement, items, compare)
    else @search(run[middle + 1..], edit placement, items, compare)
}

// Compares the next item with an open group, and returns the answer.
fn Groups.ask_about<T, E>(
  self,
  group: Size,
  edit placement: Placement,
  items: [T],
  compare: fn(T, T) -> Comparison fails E,
) -> Comparison {
  spec truth = @standings(items, compare)

  proved require @group_of.size < items.size, placement.fits(@relation), placement.is_open(group)
  claim placement.fits(@relation)
  claim placement.keeps(old placement)
  claim if succeeds {
    if result == :equal { placement.allows(group, :equal) } else { placement.knows(group, result) }
  }

  claim if is_consistent(items, compare) and (old placement).is_true(truth, @relation) {
    succeeds and placement.is_true(truth, @relation) and result == truth[group]
  }

  claim before ask(_, later, earlier) { @leaves_open_with(old placement, later, earlier) }

  (first, second) = (@group_of.size, @leaders[group])
  spec comparable: Comparison = if placement.allows(group, :less) { :less } else { :greater }
  proof {
    if is_consistent(items, compare) { answers_truly(items, compare, first, second) }
    could_answer(self, placement, group, :incomparable)
    could_answer(self, placement, group, comparable)
  }

  answer = ask(items, first, second, compare)
  if not placement.allows(group, answer) { fail Inconsistent { first, second, answer } }

  match answer {
    :less => placement.put_below(@relation, group)
    :greater => placement.put_above(@relation, group)
    :incomparable => placement.put_beside(@relation, group)
    :equal => {}  // The item joins the group, whose place is already known.
  }

  answer
}

// Every comparison has to go through here, since the claims about what's asked only see these
// calls. A rule in proved.stet holds the package to that.
fn ask<T, E>(
  items: [T],
  first: Size,
  second: Size,
  compare: fn(T, T) -> Comparison fails E,
) -> Comparison {
  claim if compare(items[first], items[second]) returns answer { succeeds and result == answer }
  claim if succeeds { says(items, compare, first, second, result) }

  compare(items[first], items[second])
}

// Puts the next item in the group of an earlier one, unless that group has the other bond.
fn Groups.join(edit self, earlier: Size, bond: Bond) {
  proved require earlier < @group_of.size
  claim succeeds == (old self).may_join(earlier, bond)
  claim if succeeds { @is_joined(old self, earlier, bond) and @extends(old self) }
  claim if succeeds and bond == :equal {
    @has_same_alike(old self) and every other, group in old @group_of {
      @compare(old @group_of.size, other) == @relation.compare(@group_of[earlier], group)
    }
  }

  group = @group_of[earlier]
  if @bonds[group] is some(held) and held != bond {
    fail Inconsistent { first: @group_of.size, second: earlier, answer: bond.standing }
  }

  @bonds[group] = bond
  @group_of.push(group)
}

// Starts a group for the next item.
fn Groups.add_group(edit self, placement: Placement) {
  proved require placement.fits(@relation)
  claim @leaders == old @leaders + [old @group_of.size]
  claim @group_of == old @group_of + [old @leaders.size]
  claim @bonds == old @bonds + [none]
  claim @relation.extends(old @relation, placement.lesser, placement.greater)
  claim @extends(old self) and @has_same_alike(old self)
  claim every other, group in old @group_of {
    @compare(old @group_of.size, other)
      == Comparison.of(placement.greater.has(group), placement.lesser.has(group))
  }

  group = @relation.size()
  join_run(edit @runs, group, placement)
  @relation.add(placement.lesser, placement.greater)
  @leaders.push(@group_of.size)
  @bonds.push(none)
  @group_of.push(group)
}

// The groups of just the items at the `kept` positions, which close up. The leaders and the runs
// are those that a fresh sort would have, so what's asked later doesn't depend on the items that
// went.
internal fn Groups.keeping(self, kept: [Size]) -> Groups {
  proved require (every item in kept { item < @group_of.size }) and kept.all_distinct(item => item)
  claim result.group_of.size == kept.size
  claim every a, old_a in kept {
    every b, old_b in kept {
      result.is_at_most(a, b) == @is_at_most(old_a, old_b)
        and result.is_alike(a, b) == @is_alike(old_a, old_b)
    }
  }

  old_groups = kept.map(item => @group_of[item])
  numbers = Renumbering.new(@relation.size(), BitSet.of(old_groups))
  relation = @relation.renumbered(numbers)
  group_of =
    old_groups.map(group => numbers.new_of[group] else panic("a kept item's group is kept"))

  prove every group in 0..relation.below.size {
    any other in group_of { other == group }
  }

  leaders = find_leaders(group_of, relation.size())
  var by_leader: List<Size> = List.filled_by(leaders.size, group => group)
  by_leader.sort_by_int(group => leaders[group])
  runs = form_runs(relation, by_leader)

  // A group that's down to one item loses its bond.
  var bonds: List<Bond?> = List.filled(leaders.size, none)
  for item, group in group_of {
    if item != leaders[group] { bonds[group] = @bonds[old_groups[item]] }
  }

  Groups { relation, group_of, leaders, bonds, runs }
}

// Returns the first item of each group.
fn find_leaders(group_of: [Size], count: Size) -> List<Size> {
  proved require every group in group_of { group < count }
  claim result.size == count
  claim every item, group in group_of { result[group] <= item and group_of[result[group]] == group }

  var leaders: List<Size> = List.filled(count, 0)
  for item, group in reverse group_of { leaders[group] = item }

  leaders
}

// A group has a bond just if it has an item besides its leader.
spec fn are_bonds(bonds: [Bond?], group_of: [Size], leaders: [Size]) -> Bool {
  bonds.size == leaders.size and every group, leader in leaders {
    (bonds[group] is not none)
      == any item in 0..group_of.size { group_of[item] == group and item != leader }
  }
}

// Each item is equal or alike to its group's leader, as the bond says, and the leaders compare as
// their groups do.
pub spec fn Groups.follows<T, E>(
  self,
  items: [T],
  compare: fn(T, T) -> Comparison fails E,
) -> Bool {
  opaque

  (every item, group in @group_of {
    if @is_alike(item, @leaders[group]) {
      are_alike(items, compare, item, @leaders[group])
    } else {
      is_at_most(items, compare, item, @leaders[group])
        and is_at_most(items, compare, @leaders[group], item)
    }
  })
    and every high in 0..@leaders.size {
      every low in 0..@leaders.size {
        @relation.below[high].has(low)
          == (low != high and is_at_most(items, compare, @leaders[low], @leaders[high]))
      }
    }
}

// The item leads a group that's still open.
spec fn Groups.may_ask(self, item: Size, placement: Placement) -> Bool {
  item < @group_of.size and @leaders[@group_of[item]] == item and placement.is_open(@group_of[item])
}

// How one item stands to another.
pub spec fn Groups.compare(self, a: Int, b: Int) -> Comparison {
  Comparison.of(@is_at_most(a, b), @is_at_most(b, a))
}

pub spec fn Groups.is_at_most(self, a: Int, b: Int) -> Bool {
  0 <= a < @group_of.size
    and 0 <= b < @group_of.size
    and ((@group_of[a] == @group_of[b] and not @is_alike(a, b))
      or @relation.below[@group_of[b]].has(@group_of[a]))
}

// These are two different items that have been taken as alike.
pub spec fn Groups.is_alike(self, a: Int, b: Int) -> Bool {
  0 <= a < @group_of.size
    and 0 <= b < @group_of.size
    and a != b
    and @group_of[a] == @group_of[b]
    and @bonds[@group_of[a]] == :alike
}

pub spec fn Groups.has_same_alike(self, before: Groups) -> Bool {
  every a in 0..@group_of.size {
    every b in 0..@group_of.size { @is_alike(a, b) == before.is_alike(a, b) }
  }
}

pub spec fn Groups.has_nothing_alike(self) -> Bool {
  every a in 0..@group_of.size {
    every b in 0..@group_of.size { not @is_alike(a, b) }
  }
}

// The only items that have been taken as alike are those that share a kind.
pub spec fn Groups.keeps_to(self, kinds: Kinds) -> Bool {
  every a in 0..@group_of.size {
    every b in 0..@group_of.size {
      if @is_alike(a, b) { kinds.are_shared(a, b) }
    }
  }
}

// The items that were there before stand to one another as they did.
pub spec fn Groups.extends(self, before: Groups) -> Bool {
  every a in 0..before.group_of.size {
    every b in 0..before.group_of.size { @is_at_most(a, b) == before.is_at_most(a, b) }
  }
}

// The groups agree with every answer so far.
pub spec fn Groups.has_answers(self) -> Bool {
  every ask(_, a, b) returned answer { b < a < @group_of.size and @compare(a, b) == answer }
}

// The answers so far don't settle this pair, since it could still be comparable or incomparable.
pub spec fn is_unsettled(a: Size, b: Size) -> Bool {
  (any order: Order { is_possible(order) and order.compare(a, b) == :incomparable })
    and any order: Order { is_possible(order) and order.compare(a, b) != :incomparable }
}

// The same, given also how these groups' items stand. A call's claims only see its own questions,
// so this is how they speak of the earlier ones.
pub spec fn Groups.leaves_open(self, a: Size, b: Size) -> Bool {
  (any order: Order {
    is_possible(order) and @agrees_with(order) and order.compare(a, b) == :incomparable
  })
    and any order: Order {
      is_possible(order) and @agrees_with(order) and order.compare(a, b) != :incomparable
    }
}

// The order has the items so far standing as the groups do.
spec fn Groups.agrees_with(self, order: Order) -> Bool {
  every a in 0..@group_of.size {
    every b in 0..@group_of.size { order.is_at_most(a, b) == @is_at_most(a, b) }
  }
}

// A consistent comparison could have this order, and would have given every answer so far.
spec fn is_possible(order: Order) -> Bool {
  order.is_consistent() and every ask(_, a, b) returned answer { order.compare(a, b) == answer }
}
