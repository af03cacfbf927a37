// Holds the items in groups of equal or alike ones, with the order among those groups. Nothing here
// calls the comparison: discovery.stet asks it, and says where each item goes.

part removal, proofs/groups

import bitset { BitSet }
import ./comparison { Comparison, Inconsistent, are_alike, is_at_most, is_consistent, standing }
import ./kinds { Kinds }
import ./placement { Placement, can_stand }
import ./relation { Relation }
import ./renumbering { Renumbering }
import ./runs { form_runs, is_in_a_run, join_run }

// Why a group's items are together, and so how any two of them stand. Either way they stand the
// same to every other item. No item can be equal to one and alike to another, which would then be
// equal.
pub table Bond | standing: Comparison {
  equal        | :equal
  alike        | :incomparable
}

// The items, in groups of equal ones or alike ones, and the order among those groups.
pub type Groups {
  pub readonly relation: Relation = Relation.new(),
  pub readonly group_of: List<Size> = [],  // Each item's group.
  pub readonly leaders: List<Size> = [],  // Each group's first item, which stands for the rest.
  pub readonly bonds: List<Bond?> = [],  // Each group's bond, or none while it has only one item.
  pub readonly runs: List<List<Size>> = [],  // Every group, in lists that ascend.
}
  claim @leaders.size == @relation.below.size
  claim every group in @group_of { group < @leaders.size }
  claim every group, leader in @leaders { leader < @group_of.size and @group_of[leader] == group }
  claim every item, group in @group_of { @leaders[group] <= item }
  claim every group in 0..@leaders.size { is_in_a_run(@runs, group) }
  claim are_bonds(@bonds, @group_of, @leaders)

pub fn Groups.new() -> Groups { Groups {} }

// Puts the next item in the group of an earlier one, unless that group has the other bond. Only
// the proof uses `items` and `compare`.
internal fn Groups.join<T, E>(
  edit self,
  earlier: Size,
  bond: Bond,
  items: [T],
  compare: fn(T, T) -> Comparison fails E,
) {
  spec is_true = (old self).is_true_bond(earlier, bond, items, compare)

  proved require earlier < @group_of.size
  claim if is_true { succeeds and @follows(items, compare) }
  claim succeeds == (old self).may_join(earlier, bond)
  claim if succeeds { @is_joined(old self, earlier, bond) and @extends(old self) }
  claim if succeeds and bond == :equal {
    @has_same_alike(old self) and every other, group in old @group_of {
      @compare(old @group_of.size, other) == @relation.compare(@group_of[earlier], group)
    }
  }

  proof if is_true { true_bond_fits(self, earlier, bond, items, compare) }
  group = @group_of[earlier]
  if @bonds[group] is some(held) and held != bond {
    fail Inconsistent { first: @group_of.size, second: earlier, answer: bond.standing }
  }

  @bonds[group] = bond
  @group_of.push(group)

  // As a lemma of its own, this is steadier when an importer proves it again for their types.
  proof if is_true {
    joining_follows(old self, self, earlier, bond, items, compare)
  }
}

// Starts a group for the next item. Only the proof uses `items` and `compare`.
internal fn Groups.add_group<T, E>(
  edit self,
  placement: Placement,
  items: [T],
  compare: fn(T, T) -> Comparison fails E,
) {
  spec is_true = (old self).is_true_place(placement, items, compare)

  proved require placement.fits(@relation)
  claim if is_true { @follows(items, compare) }
  claim @leaders == old @leaders + [old @group_of.size]
  claim @group_of == old @group_of + [old @leaders.size]
  claim @bonds == old @bonds + [none]
  claim @relation.extends(old @relation, placement.lesser, placement.greater)
  claim @extends(old self) and @has_same_alike(old self)
  claim every other, group in old @group_of {
    @compare(old @group_of.size, other)
      == Comparison.of(placement.greater.has(group), placement.lesser.has(group))
  }

  group = @relation.size()
  join_run(edit @runs, group, placement)
  @relation.add(placement.lesser, placement.greater)
  @leaders.push(@group_of.size)
  @bonds.push(none)
  @group_of.push(group)
  proof if is_true { new_group_follows(old self, self, placement, items, compare) }
}

// A group has a bond just if it has an item besides its leader.
spec fn are_bonds(bonds: [Bond?], group_of: [Size], leaders: [Size]) -> Bool {
  bonds.size == leaders.size and every group, leader in leaders {
    (bonds[group] is not none)
      == any item in 0..group_of.size { group_of[item] == group and item != leader }
  }
}

// How one item stands to another.
pub spec fn Groups.compare(self, a: Int, b: Int) -> Comparison {
  Comparison.of(@is_at_most(a, b), @is_at_most(b, a))
}

pub spec fn Groups.is_at_most(self, a: Int, b: Int) -> Bool { @is_equal(a, b) or @is_less(a, b) }

pub spec fn Groups.is_less(self, a: Int, b: Int) -> Bool {
  0 <= a < @group_of.size
    and 0 <= b < @group_of.size
    and @relation.below[@group_of[b]].has(@group_of[a])
}

pub spec fn Groups.is_equal(self, a: Int, b: Int) -> Bool {
  0 <= a < @group_of.size
    and 0 <= b < @group_of.size
    and @group_of[a] == @group_of[b]
    and not @is_alike(a, b)
}

// These are two different items that have been taken as alike.
pub spec fn Groups.is_alike(self, a: Int, b: Int) -> Bool {
  0 <= a < @group_of.size
    and 0 <= b < @group_of.size
    and a != b
    and @group_of[a] == @group_of[b]
    and @bonds[@group_of[a]] == :alike
}

pub spec fn Groups.has_same_alike(self, before: Groups) -> Bool {
  every a in 0..@group_of.size {
    every b in 0..@group_of.size { @is_alike(a, b) == before.is_alike(a, b) }
  }
}

pub spec fn Groups.has_nothing_alike(self) -> Bool {
  every a in 0..@group_of.size {
    every b in 0..@group_of.size { not @is_alike(a, b) }
  }
}

// The only items that have been taken as alike are those that share a kind.
pub spec fn Groups.keeps_to(self, kinds: Kinds) -> Bool {
  every a in 0..@group_of.size {
    every b in 0..@group_of.size {
      if @is_alike(a, b) { kinds.are_shared(a, b) }
    }
  }
}

// The items that were there before stand to one another as they did.
pub spec fn Groups.extends(self, before: Groups) -> Bool {
  every a in 0..before.group_of.size {
    every b in 0..before.group_of.size { @is_at_most(a, b) == before.is_at_most(a, b) }
  }
}

// Each item is equal or alike to its group's leader, as the bond says, and the leaders compare as
// their groups do.
pub spec fn Groups.follows<T, E>(
  self,
  items: [T],
  compare: fn(T, T) -> Comparison fails E,
) -> Bool {
  opaque

  (every item, group in @group_of {
    if @is_alike(item, @leaders[group]) {
      are_alike(items, compare, item, @leaders[group])
    } else {
      is_at_most(items, compare, item, @leaders[group])
        and is_at_most(items, compare, @leaders[group], item)
    }
  })
    and every high in 0..@leaders.size {
      every low in 0..@leaders.size {
        @relation.below[high].has(low)
          == (low != high and is_at_most(items, compare, @leaders[low], @leaders[high]))
      }
    }
}
