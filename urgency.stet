// Brings urgent items forward in the order.
//
// Each item has a turn: the urgent ones first, and then the rest as they are in the order. On its
// turn an item is placed, but it first waits while the lesser items take their own turns early.

import bitset { BitSet }
import ./relation { Relation }

// Returns every item of `order`, with each `urgent` one as early as the more urgent ones leave it
// room to be.
internal fn bring_forward(
  relation: Relation,
  group_of: [Size],
  order: [Size],
  urgent: [Size],
) -> List<Size> {
  named = first_mentions(urgent)
  turns = named + order
  var placed = List<Size>(), is_placed = BitSet.new(), turn: Size = 0

  // The turns of the items that are waiting, each of which is less than the one before.
  var waiting = List<Size>()

  // The groups with nothing less left to place. Their items needn't wait, so the turns are searched
  // once for each group that's named, and not once for each item.
  var free_groups = BitSet.new()

  while placed.size < order.size {
    needed = next_needed(relation, group_of, turns, turn, is_placed, waiting.last())
    if needed is some(next) and next < named.size and not free_groups.has(group_of[turns[next]]) {
      waiting.push(next)
      turn = next + 1
    } else {
      due = needed else waiting.pop() else panic("an item has no turn")
      placed.push(turns[due])
      is_placed.add(turns[due])
      free_groups.add(group_of[turns[due]])
      turn = due + 1
    }
  }

  placed
}

// Returns the first turn from `start` whose item is still to be placed, and is less than the one
// that's `held` waiting, if there is one.
fn next_needed(
  relation: Relation,
  group_of: [Size],
  turns: [Size],
  start: Size,
  is_placed: BitSet,
  held: Size?,
) -> Size? {
  for turn in start..turns.size {
    item = turns[turn]
    if held is some(high) and not relation.is_less(group_of[item], group_of[turns[high]]) {
      continue
    }

    if not is_placed.has(item) { return turn }
  }

  none
}

fn first_mentions(items: [Size]) -> List<Size> {
  var seen = BitSet.new(), firsts = List<Size>()
  for item in items {
    if seen.add(item) { firsts.push(item) }
  }

  firsts
}
