// Brings urgent items forward in the order.
//
// Each item has a turn: the urgent ones first, and then the rest as they are in the order. On its
// turn an item is placed, but it first waits while the lesser items take their own turns early.

part proofs/urgency

import bitset { BitSet }
import ./groups { Groups }
import ./order { are_items, is_among, is_ready, is_valid_order, is_valid_start }
import ./relation { has_full_size }

// Returns every item of `order`, with each `urgent` one as early as the more urgent ones leave it
// room to be.
internal fn bring_forward(groups: Groups, order: [Size], urgent: [Size]) -> List<Size> {
  proved require is_valid_order(groups, order), are_items(groups, urgent)
  claim is_valid_order(groups, result) and follows_turns(groups, urgent + order, result)

  named = first_mentions(urgent)
  proof turns_are_ready(groups, order, named)
  placed = take_turns(groups, named + order, named.size)
  proof repeats_are_ignored(groups, order, urgent, named, placed)
  placed
}

fn take_turns(groups: Groups, turns: [Size], named_count: Size) -> List<Size> {
  proved require are_turns(groups, turns, named_count)
  claim terminates
  claim is_valid_order(groups, result) and follows_turns(groups, turns, result)

  var placed = List<Size>(), is_placed = BitSet.new(), turn: Size = 0

  // The turns of the items that are waiting, each of which is less than the one before.
  var waiting = List<Size>()

  // The groups with nothing less left to place. Their items needn't wait, so the turns are searched
  // once for each group that's named, and not once for each item.
  var free_groups = BitSet.new()

  loop {
    invariant every item: Int { is_placed.has(item) == is_among(placed, item) }
    invariant every item, group in groups.group_of {
      if free_groups.has(group) { is_ready(groups, placed, item) }
    }

    invariant is_valid_start(groups, placed)
    invariant is_at_turn(groups, turns, placed, waiting, turn)
    invariant keeps_turns(groups, turns, placed, waiting, turn)
    decreases (groups.group_of.size - placed.size, turns.size - turn)

    proof pigeonhole_in_range(placed, item => item, 0, groups.group_of.size)
    spec waiting_before = waiting
    needed = next_needed(groups, turns, turn, is_placed, waiting.last())
    spec end = needed else turns.size
    proof skipping(groups, turns, placed, waiting, turn, end)
    if needed is some(next)
        and next < named_count
        and not free_groups.has(groups.group_of[turns[next]]) {
      proof holding(groups, turns, placed, waiting, next)
      waiting.push(next)
      turn = next + 1
    } else {
      due = needed else waiting.pop() else break
      proof {
        if needed is none {
          resuming(groups, turns, placed, waiting_before)
        } else {
          earlier_turns_are_done(groups, turns, placed, waiting, due)
          holding(groups, turns, placed, waiting, due)
        }

        placing(groups, turns, placed, waiting, due)
      }

      placed.push(turns[due])
      is_placed.add(turns[due])
      free_groups.add(groups.group_of[turns[due]])
      turn = due + 1
    }
  }

  proof has_full_size(placed, groups.group_of.size)
  placed
}

// Returns the first turn from `start` whose item is still to be placed, and is less than the one
// that's `held` waiting, if there is one.
fn next_needed(
  groups: Groups,
  turns: [Size],
  start: Size,
  is_placed: BitSet,
  held: Size?,
) -> Size? {
  proved require are_items(groups, turns), held is not some(high) or high < turns.size
  claim if result is some(turn) {
    start <= turn < turns.size
      and not is_placed.has(turns[turn])
      and is_under(groups, turns, held, turn)
  }

  claim every turn in start..(result else turns.size) {
    is_placed.has(turns[turn]) or not is_under(groups, turns, held, turn)
  }

  for turn in start..turns.size {
    item = turns[turn]
    if held is some(high)
        and not groups.relation.is_less(groups.group_of[item], groups.group_of[turns[high]]) {
      continue
    }

    if not is_placed.has(item) { return turn }
  }

  none
}

fn first_mentions(items: [Size]) -> List<Size> {
  claim are_in_step(result, items)

  var seen = BitSet.new(), firsts = List<Size>()
  for done, item in items {
    invariant every other: Int { seen.has(other) == (place_in(items, other) < done) }

    if seen.add(item) { firsts.push(item) }
  }

  firsts
}

// Where an item first is in a list, or the list's size if it isn't there.
pub spec fn place_in(items: [Size], item: Int) -> Int {
  opaque

  claim 0 <= result <= items.size and (result == items.size or items[result] == item)
  claim every at in 0..result { items[at] != item }

  items.find_where(other => other == item) else items.size
}

// The item is one of these, or is less than one.
pub spec fn is_called_for(groups: Groups, items: [Size], item: Int) -> Bool {
  opaque

  any other in items { other == item or groups.is_less(item, other) }
}

// The first of the `turns` that has different places in the two lists is earlier in `placed`.
pub spec fn is_no_later(placed: [Size], other: [Size], turns: [Size]) -> Bool {
  opaque

  every turn, item in turns {
    if agree_before(placed, other, turns, turn) { place_in(placed, item) <= place_in(other, item) }
  }
}

pub spec fn agree_before(placed: [Size], other: [Size], turns: [Size], end: Int) -> Bool {
  require end <= turns.size

  every turn in 0..end {
    place_in(placed, turns[turn]) == place_in(other, turns[turn])
  }
}

// Each item only comes after those that are less than it, and those that had to make way for an
// item with an earlier turn.
pub spec fn follows_turns(groups: Groups, turns: [Size], placed: [Size]) -> Bool {
  every place, item in placed { is_prompt(groups, turns, placed, place, item) }
}

// Of the first `end` that are placed, all are less than the item, back to one with an earlier turn.
pub spec fn is_prompt(groups: Groups, turns: [Size], placed: [Size], end: Int, item: Int) -> Bool {
  opaque

  require 0 <= end <= placed.size

  every at in 0..end {
    groups.is_less(placed[at], item)
      or any later in at..end { place_in(turns, placed[later]) < place_in(turns, item) }
  }
}
