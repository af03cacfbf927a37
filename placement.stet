// What's known so far about where a new item belongs among the groups of a Relation.
//
// Each answer settles other groups as well, and this draws every such conclusion. So a group is
// open only if there's still more than one way that the item could stand to it.

import bitset { BitSet }
import ./comparison { Comparison }
import ./relation { Relation, is_closed }

pub type Placement {
  pub readonly lesser: BitSet,   // The groups that are known to be less than the item.
  pub readonly greater: BitSet,  // Those that are known to be greater.
  maybe_lesser: BitSet,          // Those that could be less than the item or equal to it.
  maybe_greater: BitSet,         // Those that could be greater or equal.
}

pub fn Placement.new(relation: Relation) -> Placement {
  claim result.fits(relation)
  claim every truth: List<Comparison> {
    if can_stand(truth, relation) { result.is_true(truth, relation) }
  }

  everything = BitSet.new().complement(relation.size())
  Placement {
    lesser: BitSet.new(),
    greater: BitSet.new(),
    maybe_lesser: everything,
    maybe_greater: everything,
  }
}

// Whether it takes a comparison to tell how the item stands to this group.
pub fn Placement.is_open(self, group: Size) -> Bool {
  (@maybe_lesser.has(group) and not @lesser.has(group))
    or (@maybe_greater.has(group) and not @greater.has(group))
}

// Whether the item could stand to an open group in this way, given the earlier answers.
pub fn Placement.allows(self, group: Size, answer: Comparison) -> Bool {
  match answer {
    :less => @maybe_greater.has(group)
    :greater => @maybe_lesser.has(group)
    :equal => @maybe_lesser.has(group) and @maybe_greater.has(group)
    :incomparable => true
  }
}

// Records that the item is less than a group.
internal fn Placement.put_below(edit self, relation: Relation, group: Size) {
  proved require @fits(relation), @is_open(group), @allows(group, :less)
  claim @fits(relation)
  claim @is_step_from(old self, relation, group, :less)

  @greater.add(group)
  @greater.add_all(relation.above[group])
  @maybe_lesser.retain_all(relation.below[group])
}

// Records that the item is greater than a group.
internal fn Placement.put_above(edit self, relation: Relation, group: Size) {
  proved require @fits(relation), @is_open(group), @allows(group, :greater)
  claim @fits(relation)
  claim @is_step_from(old self, relation, group, :greater)

  @lesser.add(group)
  @lesser.add_all(relation.below[group])
  @maybe_greater.retain_all(relation.above[group])
}

// Records that the item is incomparable with a group. It can't then be above anything that's above
// the group, or below anything that's below it.
internal fn Placement.put_beside(edit self, relation: Relation, group: Size) {
  proved require @fits(relation), @is_open(group)
  claim @fits(relation)
  claim @is_step_from(old self, relation, group, :incomparable)

  @maybe_lesser.remove(group)
  @maybe_lesser.remove_all(relation.above[group])
  @maybe_greater.remove(group)
  @maybe_greater.remove_all(relation.below[group])
}

// Nothing that's known, or still thought possible, would break the order.
pub spec fn Placement.fits(self, relation: Relation) -> Bool {
  is_closed(@lesser, relation.below)
    and is_closed(@maybe_lesser, relation.below)
    and is_closed(@greater, relation.above)
    and is_closed(@maybe_greater, relation.above)
    and (every group: Int {
      if @lesser.has(group) { @maybe_lesser.has(group) }
    })
    and (every group: Int {
      if @greater.has(group) { @maybe_greater.has(group) }
    })
    and relation.is_all_less(@lesser, @maybe_greater)
    and relation.is_all_less(@maybe_lesser, @greater)
}

// An item could stand to the groups as `truth` says, and the order would still be transitive.
pub spec fn can_stand(truth: [Comparison], relation: Relation) -> Bool {
  truth.size == relation.below.size and every high in 0..truth.size {
    every low in 0..truth.size {
      if relation.below[high].has(low) {
        (truth[high] is :less | :incomparable or truth[low] == :greater)
          and (truth[low] is :greater | :incomparable or truth[high] == :less)
      } else {
        low == high
          or truth[low] is :less | :incomparable
          or truth[high] is :greater | :incomparable
      }
    }
  }
}

// Nothing that's been concluded is wrong, if the item really stands to each group as `truth` says.
pub spec fn Placement.is_true(self, truth: [Comparison], relation: Relation) -> Bool {
  can_stand(truth, relation) and every group, answer in truth {
    @allows(group, answer)
      and (not @lesser.has(group) or answer == :greater)
      and (not @greater.has(group) or answer == :less)
  }
}

// The group is settled, and this is how the item stands to it.
pub spec fn Placement.knows(self, group: Size, answer: Comparison) -> Bool {
  not @is_open(group) and answer == Comparison.of(@greater.has(group), @lesser.has(group))
}

// Whatever was settled before is still settled, and in the same way.
pub spec fn Placement.keeps(self, before: Placement) -> Bool {
  every group: Size {
    if not before.is_open(group) {
      not @is_open(group)
        and @lesser.has(group) == before.lesser.has(group)
        and @greater.has(group) == before.greater.has(group)
    }
  }
}

// An answer settles its group, unsettles no other, and leads to nothing false if it's true itself.
pub spec fn Placement.is_step_from(
  self,
  before: Placement,
  relation: Relation,
  group: Size,
  answer: Comparison,
) -> Bool {
  @knows(group, answer) and @keeps(before) and every truth: List<Comparison> {
    if before.is_true(truth, relation) and truth.get(group) == answer { @is_true(truth, relation) }
  }
}
