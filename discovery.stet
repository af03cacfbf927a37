// Works out the order among items by asking the caller's comparison.
//
// Items are taken one at a time, and each is compared with the groups found so far. Those are kept
// in ascending runs, so that one answer from the middle of a run settles much of it.

import ./comparison { Comparison }
import ./placement { Placement }
import ./relation { Relation }

// Comparing the items at these two positions gave an answer that the earlier answers rule out.
pub data Inconsistent { first: Size, second: Size, answer: Comparison }

Inconsistent is Shown {
  fn text(self) -> Text {
    "comparing item {@first} with item {@second} gave {@answer.name}, "
      + "which contradicts earlier comparisons"
  }
}

// The items, in groups of equal ones, and the order among those groups.
pub type Groups {
  pub readonly relation: Relation = Relation.new(),
  pub readonly group_of: List<Size> = [],  // Each item's group.
  pub readonly leaders: List<Size> = [],  // Each group's first item, which stands for the rest.
  runs: List<List<Size>> = [],  // Every group, in lists that ascend. They needn't be the fewest.
}
  claim @leaders.size == @relation.below.size
  claim every group in @group_of { group < @leaders.size }
  claim every group, leader in @leaders { leader < @group_of.size and @group_of[leader] == group }

// Finds the order among the items at the positions from 0 up to `count`.
pub fn discover<E>(count: Size, compare: fn(Size, Size) -> Comparison fails E) -> Groups {
  var groups = Groups {}
  for _ in 0..count { groups.add_item(compare) }
  groups
}

fn Groups.add_item<E>(edit self, compare: fn(Size, Size) -> Comparison fails E) {
  var placement = Placement.new(@relation)
  for run in @runs {
    invariant placement.fits(@relation)

    if @search(run, edit placement, compare) is some(group) {
      @group_of.push(group)
      return
    }
  }

  @add_group(placement)
}

// Settles how the next item stands to each group of a run, unless it finds a group that the item is
// equal to, which it returns. Starting from the middle makes this a binary search, since the groups
// that an answer has settled aren't asked about.
fn Groups.search<E>(
  self,
  run: [Size],
  edit placement: Placement,
  compare: fn(Size, Size) -> Comparison fails E,
) -> Size? {
  proved require placement.fits(@relation)
  claim placement.fits(@relation)
  claim if succeeds and result is some(group) { group < @leaders.size }
  decreases run.size

  if run.is_empty() { return none }
  middle = run.size / 2
  group = run[middle]
  if placement.is_open(group) and @settle(group, edit placement, compare) == :equal { return group }

  @search(run[..middle], edit placement, compare)
    else @search(run[middle + 1..], edit placement, compare)
}

// Compares the next item with an open group, and returns the answer.
fn Groups.settle<E>(
  self,
  group: Size,
  edit placement: Placement,
  compare: fn(Size, Size) -> Comparison fails E,
) -> Comparison {
  proved require placement.fits(@relation), placement.is_open(group)
  claim placement.fits(@relation)

  (first, second) = (@group_of.size, @leaders[group])
  answer = compare(first, second)
  if not placement.allows(group, answer) { fail Inconsistent { first, second, answer } }

  match answer {
    :less => placement.put_below(@relation, group)
    :greater => placement.put_above(@relation, group)
    :incomparable => placement.put_beside(@relation, group)
    :equal => {}  // The item joins the group, whose place is already known.
  }

  answer
}

// Starts a group for the next item.
fn Groups.add_group(edit self, placement: Placement) {
  proved require placement.fits(@relation)

  group = @relation.size()
  join_run(edit @runs, group, placement)
  @relation.add(placement.lesser, placement.greater)
  @leaders.push(@group_of.size)
  @group_of.push(group)
}

// Puts a new group in the first run that still ascends with it, or else in a run of its own.
fn join_run(edit runs: List<List<Size>>, group: Size, placement: Placement) {
  for edit run in runs {
    at = run.partition_point(other => placement.lesser.has(other))
    if at == run.size or placement.greater.has(run[at]) {
      run.insert(at, group)
      return
    }
  }

  runs.push([group])
}
