// Works out the order among items by asking the caller's comparison.
//
// Items are taken one at a time, and each is compared with the groups found so far. Those are kept
// in ascending runs, so that one answer from the middle of a run settles much of it.

part checking, proofs/discovery

import ./comparison { Comparison, Inconsistent, is_consistent, says, standing }
import ./groups { Groups, next_item_can_stand }
import ./kinds { Kinds }
import ./placement { Placement }
import ./possible { Order }
import ./questions {
  agrees_with, ask, has_answers, has_asked_all_below, is_new_pair, is_unsettled, leaves_open,
  places_next_item,
}
import ./relation { Relation }

// Groups the items, and finds the order among the groups, given what's `known` of the first items.
// It works on a copy of that, so a failure leaves nothing to undo.
internal fn discover<T, E>(
  known: Groups,
  items: [T],
  compare: fn(T, T) -> Comparison fails E,
  kinds: Kinds,
) -> Groups {
  spec was_right = is_consistent(items, compare)
    and known.follows(items, compare)
    and kinds.are_true(items, compare)

  proved require known.group_of.size <= items.size
  claim if succeeds { result.group_of.size == items.size }
  claim if was_right { succeeds and result.follows(items, compare) }
  claim if succeeds { has_answers(result) and result.extends(known) }
  claim if succeeds and known.keeps_to(kinds) { result.keeps_to(kinds) }
  claim if succeeds {
    every ask(_, a, b) returned answer { says(items, compare, a, b, answer) }
  }

  claim before ask(_, later, earlier) { is_new_pair(known.group_of.size, later, earlier) }
  claim before ask(_, later, earlier) { leaves_open(known, later, earlier) }
  claim if succeeds { ask never failed }

  var groups = copy known
  for item in known.group_of.size..items.size {
    invariant groups.group_of.size == item
    invariant has_answers(groups) and groups.extends(known) and ask never failed

    // The items so far are fully worked out before the next one is looked at.
    invariant if was_right { groups.follows(items, compare) }

    invariant if known.keeps_to(kinds) { groups.keeps_to(kinds) }

    if kinds.first_before(item) is some(first) {
      groups.join(first, :alike, items, compare)
    } else {
      add_item(edit groups, items, compare)
    }
  }

  groups
}

fn add_item<T, E>(edit groups: Groups, items: [T], compare: fn(T, T) -> Comparison fails E) {
  spec was_right = is_consistent(items, compare) and (old groups).follows(items, compare)
  spec truth = (old groups).standings(items, compare)

  proved require groups.group_of.size < items.size
  claim if succeeds { groups.group_of.size == old groups.group_of.size + 1 }
  claim if succeeds {
    has_answers(groups) and groups.extends(old groups) and groups.has_same_alike(old groups)
  }

  claim if succeeds {
    every ask(_, a, b) returned answer { says(items, compare, a, b, answer) }
  }

  claim if was_right { succeeds and groups.follows(items, compare) }
  claim before ask(_, later, earlier) {
    earlier < later and later == old groups.group_of.size and ask(second: earlier) never called
  }

  claim before ask(_, later, earlier) { leaves_open(old groups, later, earlier) }

  claim if succeeds {
    ask never failed and every ask(_, later) returned _ { later == old groups.group_of.size }
  }

  proof if was_right { next_item_can_stand(groups, items, compare) }
  var placement = Placement.new(groups.relation)
  for done, run in groups.runs {
    invariant placement.fits(groups.relation)
    invariant ask never failed and every ask(_, later, earlier) returned _ {
      later == groups.group_of.size and not may_ask(groups, earlier, placement)
    }

    invariant holds_answers(groups, placement)
    invariant every ask(_, a, b) returned answer { says(items, compare, a, b, answer) }
    invariant if was_right { placement.is_true(truth, groups.relation) }
    invariant every earlier in 0..done {
      every group in groups.runs[earlier] { not placement.is_open(group) }
    }

    if search(groups, run, edit placement, items, compare) is some(group) {
      proof equal_item_agrees(groups.relation, placement, group)
      groups.join(groups.leaders[group], :equal, items, compare)
      return
    }
  }

  prove every group in 0..groups.leaders.size { not placement.is_open(group) }
  groups.add_group(placement, items, compare)
}

// Settles how the next item stands to each group of a run, unless it finds a group that the item is
// equal to, which it returns. Starting from the middle makes this a binary search, since the groups
// that an answer has settled aren't asked about.
fn search<T, E>(
  groups: Groups,
  run: [Size],
  edit placement: Placement,
  items: [T],
  compare: fn(T, T) -> Comparison fails E,
) -> Size? {
  spec truth = groups.standings(items, compare)

  proved require groups.group_of.size < items.size, placement.fits(groups.relation)
  claim placement.fits(groups.relation)
  claim if succeeds and result is some(group) { group < groups.leaders.size }
  claim placement.keeps(old placement)
  claim if succeeds {
    every ask(_, a, b) returned answer { says(items, compare, a, b, answer) }
  }

  claim if succeeds and result is none { holds_answers(groups, placement) }
  claim if succeeds and result is some(group) {
    placement.allows(group, :equal) and every ask(_, _, earlier) returned answer {
      holds(groups, placement, earlier, answer)
        or (earlier == groups.leaders[group] and answer == :equal)
    }
  }

  claim if succeeds and result is none {
    every group in run { not placement.is_open(group) }
  }

  claim if is_consistent(items, compare) and (old placement).is_true(truth, groups.relation) {
    succeeds
      and placement.is_true(truth, groups.relation)
      and if result is some(group) { truth[group] == :equal }
  }

  claim before ask(_, later, earlier) {
    later == groups.group_of.size
      and may_ask(groups, earlier, old placement)
      and ask(second: earlier) never called
  }

  claim if succeeds {
    ask never failed and every ask(_, later) returned _ { later == groups.group_of.size }
  }

  claim if succeeds and result is none {
    every ask(_, _, earlier) returned _ { not may_ask(groups, earlier, placement) }
  }

  claim before ask(_, later, earlier) { is_unsettled(groups, old placement, later, earlier) }

  decreases run.size

  if run.is_empty() { return none }
  middle = run.size / 2
  group = run[middle]
  if placement.is_open(group)
      and ask_about(groups, group, edit placement, items, compare) == :equal {
    return group
  }

  search(groups, run[..middle], edit placement, items, compare)
    else search(groups, run[middle + 1..], edit placement, items, compare)
}

// Compares the next item with an open group, and returns the answer.
fn ask_about<T, E>(
  groups: Groups,
  group: Size,
  edit placement: Placement,
  items: [T],
  compare: fn(T, T) -> Comparison fails E,
) -> Comparison {
  spec truth = groups.standings(items, compare)

  proved require groups.group_of.size < items.size,
    placement.fits(groups.relation),
    placement.is_open(group)
  claim placement.fits(groups.relation)
  claim placement.keeps(old placement)
  claim if succeeds {
    if result == :equal { placement.allows(group, :equal) } else { placement.knows(group, result) }
  }

  claim if is_consistent(items, compare) and (old placement).is_true(truth, groups.relation) {
    succeeds and placement.is_true(truth, groups.relation) and result == truth[group]
  }

  claim before ask(_, later, earlier) { is_unsettled(groups, old placement, later, earlier) }

  (first, second) = (groups.group_of.size, groups.leaders[group])
  spec comparable: Comparison = if placement.allows(group, :less) { :less } else { :greater }
  proof {
    if is_consistent(items, compare) { answers_truly(items, compare, first, second) }
    could_answer(groups, placement, group, :incomparable)
    could_answer(groups, placement, group, comparable)
  }

  answer = ask(items, first, second, compare)
  if not placement.allows(group, answer) { fail Inconsistent { first, second, answer } }

  match answer {
    :less => placement.put_below(groups.relation, group)
    :greater => placement.put_above(groups.relation, group)
    :incomparable => placement.put_beside(groups.relation, group)
    :equal => {}  // The item joins the group, whose place is already known.
  }

  answer
}
