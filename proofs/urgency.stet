part of urgency

// The lists have the same items, and `firsts` has them in the sequence of their first mentions.
spec fn are_in_step(firsts: [Size], items: [Size]) -> Bool {
  (every item: Int { is_among(firsts, item) == is_among(items, item) })
    and every j in 0..firsts.size {
      every i in 0..j { place_in(items, firsts[i]) < place_in(items, firsts[j]) }
    }
}

// Every item has a turn, and once the named ones are past, no turn comes before a lesser item's.
spec fn are_turns(groups: Groups, turns: [Size], named_count: Int) -> Bool {
  named_count >= 0
    and are_items(groups, turns)
    and (every item in 0..groups.group_of.size { place_in(turns, item) < turns.size })
    and every turn in named_count..turns.size {
      every item in 0..groups.group_of.size {
        if groups.is_less(item, turns[turn]) { place_in(turns, item) < turn }
      }
    }
}

spec fn is_under(groups: Groups, turns: [Size], held: Size?, turn: Int) -> Bool {
  0 <= turn < turns.size
    and (held is not some(high) or (high < turns.size and groups.is_less(turns[turn], turns[high])))
}

// The waiting items descend, and each item whose turn has passed is placed or put off.
spec fn is_at_turn(
  groups: Groups,
  turns: [Size],
  placed: [Size],
  waiting: [Size],
  turn: Int,
) -> Bool {
  0 <= turn <= turns.size
    and (every held in waiting { held < turn and not is_among(placed, turns[held]) })
    and (every j in 0..waiting.size {
      every i in 0..j {
        waiting[i] < waiting[j] and groups.is_less(turns[waiting[j]], turns[waiting[i]])
      }
    })
    and every past in 0..turn {
      is_among(placed, turns[past]) or is_put_off(groups, turns, waiting, past)
    }
}

// An item was waiting when this turn came, and didn't need the turn's item.
spec fn is_put_off(groups: Groups, turns: [Size], waiting: [Size], turn: Int) -> Bool {
  opaque

  require 0 <= turn < turns.size

  any held in waiting {
    held <= turn and not groups.is_less(turns[turn], turns[held])
  }
}

// No item that's placed or waiting has been held up for nothing.
spec fn keeps_turns(
  groups: Groups,
  turns: [Size],
  placed: [Size],
  waiting: [Size],
  turn: Int,
) -> Bool {
  follows_turns(groups, turns, placed)
    and (every held in waiting {
      held < turns.size and is_prompt(groups, turns, placed, placed.size, turns[held])
    })
    and (placed.is_empty() or place_in(turns, placed[placed.size - 1]) < turn)
}

proof fn place_in_joined(front: [Size], back: [Size], item: Int) {
  claim place_in(front + back, item)
    == if is_among(front, item) { place_in(front, item) } else { front.size + place_in(back, item) }
}

proof fn none_is_less_than_itself(groups: Groups) {
  claim every item, group in groups.group_of { not groups.is_less(item, item) } by {
    prove groups.relation.ascending[groups.relation.rank(group)] == group
  }
}

proof fn places_match(groups: Groups, order: [Size]) {
  require is_valid_order(groups, order)
  claim every place, item in order { place_in(order, item) == place }
  claim every item in 0..groups.group_of.size { place_in(order, item) < order.size }
}

proof fn lesser_items_are_earlier(groups: Groups, order: [Size]) {
  require is_valid_order(groups, order)
  claim every low in 0..groups.group_of.size {
    every high in 0..groups.group_of.size {
      if groups.is_less(low, high) { place_in(order, low) < place_in(order, high) }
    }
  }

  none_is_less_than_itself(groups)
}

proof fn turns_are_ready(groups: Groups, order: [Size], named: [Size]) {
  require is_valid_order(groups, order), are_items(groups, named)
  claim are_turns(groups, named + order, named.size)

  lesser_items_are_earlier(groups, order)
}

// Dropping the repeats moves the turns up, but leaves them in the same sequence.
proof fn repeats_are_ignored(
  groups: Groups,
  order: [Size],
  urgent: [Size],
  named: [Size],
  placed: [Size],
) {
  require are_in_step(named, urgent), follows_turns(groups, named + order, placed)
  claim follows_turns(groups, urgent + order, placed)
}

// The search can pass over items that are placed, or that the last one waiting doesn't need.
proof fn skipping(
  groups: Groups,
  turns: [Size],
  placed: [Size],
  waiting: [Size],
  turn: Int,
  end: Int,
) {
  require is_at_turn(groups, turns, placed, waiting, turn), turn <= end <= turns.size
  require keeps_turns(groups, turns, placed, waiting, turn)
  require every past in turn..end {
    is_among(placed, turns[past]) or not is_under(groups, turns, waiting.last(), past)
  }

  claim is_at_turn(groups, turns, placed, waiting, end)
  claim keeps_turns(groups, turns, placed, waiting, end)
}

// The item on this turn is still to be placed, and is less than all that are waiting.
spec fn is_needed(
  groups: Groups,
  turns: [Size],
  placed: [Size],
  waiting: [Size],
  turn: Int,
) -> Bool {
  0 <= turn < turns.size
    and not is_among(placed, turns[turn])
    and every held in waiting { held < turn and groups.is_less(turns[turn], turns[held]) }
}

// Any lesser item that had an earlier turn would have been needed then. So would this one.
proof fn earlier_turns_are_done(
  groups: Groups,
  turns: [Size],
  placed: [Size],
  waiting: [Size],
  turn: Size,
) {
  require is_at_turn(groups, turns, placed, waiting, turn),
    is_needed(groups, turns, placed, waiting, turn)
  claim place_in(turns, turns[turn]) == turn
  claim every past in 0..turn {
    if groups.is_less(turns[past], turns[turn]) { is_among(placed, turns[past]) }
  }
}

proof fn holding(groups: Groups, turns: [Size], placed: [Size], waiting: [Size], turn: Size) {
  require is_at_turn(groups, turns, placed, waiting, turn),
    is_needed(groups, turns, placed, waiting, turn)
  require keeps_turns(groups, turns, placed, waiting, turn)
  claim is_at_turn(groups, turns, placed, waiting + [turn], turn + 1)
  claim keeps_turns(groups, turns, placed, waiting + [turn], turn + 1)

  none_is_less_than_itself(groups)
}

// Once the turns have run out, the last item waiting has nothing left to wait for.
proof fn resuming(groups: Groups, turns: [Size], placed: [Size], waiting: [Size]) {
  spec due = waiting[waiting.size - 1]
  spec others = waiting[..waiting.size - 1]

  require not waiting.is_empty(), is_at_turn(groups, turns, placed, waiting, turns.size)
  require every item in 0..groups.group_of.size { place_in(turns, item) < turns.size }

  claim is_at_turn(groups, turns, placed, others, due)
    and is_needed(groups, turns, placed, others, due)
  claim is_ready(groups, placed, turns[due])
}

proof fn placing(groups: Groups, turns: [Size], placed: [Size], waiting: [Size], turn: Size) {
  require are_items(groups, turns), is_valid_start(groups, placed)
  require is_at_turn(groups, turns, placed, waiting, turn),
    is_needed(groups, turns, placed, waiting, turn)
  require is_ready(groups, placed, turns[turn])
  require follows_turns(groups, turns, placed),
    is_prompt(groups, turns, placed, placed.size, turns[turn])
  require every held in waiting { is_prompt(groups, turns, placed, placed.size, turns[held]) }
  claim is_valid_start(groups, placed + [turns[turn]])
  claim is_at_turn(groups, turns, placed + [turns[turn]], waiting, turn + 1)
  claim keeps_turns(groups, turns, placed + [turns[turn]], waiting, turn + 1)
}

// No valid order has an item earlier without moving one that has an earlier turn.
pub proof fn none_is_earlier(groups: Groups, turns: [Size], placed: [Size], other: [Size]) {
  require is_valid_order(groups, placed), is_valid_order(groups, other)
  require are_items(groups, turns), follows_turns(groups, turns, placed)
  claim is_no_later(placed, other, turns)

  prove every turn, item in turns {
    if agree_before(placed, other, turns, turn) { place_in(placed, item) <= place_in(other, item) }
  } by {
    has_same_ahead(groups, turns, placed, other, turn)
    needs_room(groups, placed, other, place_in(placed, item), place_in(other, item))
  }
}

// The first `count` items of `placed` all come before this place in `other`.
spec fn are_ahead(placed: [Size], other: [Size], count: Int, place: Int) -> Bool {
  require count <= placed.size

  every at in 0..count { place_in(other, placed[at]) < place }
}

proof fn needs_room(groups: Groups, placed: [Size], other: [Size], count: Int, place: Int) {
  require is_valid_order(groups, placed), 0 <= count <= placed.size, 0 <= place <= other.size
  require are_ahead(placed, other, count, place)
  claim count <= place
  claim if count == place {
    every at in count..placed.size { place_in(other, placed[at]) >= place }
  }

  pigeonhole_in_range(placed[..count], item => place_in(other, item), 0, place)
}

// Whatever comes before this turn's item in `placed` has to come before it in `other` too.
proof fn has_same_ahead(groups: Groups, turns: [Size], placed: [Size], other: [Size], turn: Int) {
  spec item = turns[turn]

  require is_valid_order(groups, placed), is_valid_order(groups, other), 0 <= turn < turns.size
  require are_items(groups, turns), follows_turns(groups, turns, placed)
  require agree_before(placed, other, turns, turn)
  decreases turn

  claim are_ahead(placed, other, place_in(placed, item), place_in(other, item))

  // It's either less than the item, or is ahead of one with an earlier turn, which hasn't moved.
  lesser_items_are_earlier(groups, other)
  prove every later in 0..place_in(placed, item) {
    if place_in(turns, placed[later]) < turn {
      are_ahead(placed, other, later + 1, place_in(other, item))
    }
  } by {
    has_same_ahead(groups, turns, placed, other, place_in(turns, placed[later]))
    needs_room(groups, placed, other, later + 1, later + 1)
  }

  prove is_prompt(groups, turns, placed, place_in(placed, item), item)
}

// An item only comes before another if that one calls for it, or one with an earlier turn does.
proof fn is_ahead_for_a_reason(
  groups: Groups,
  turns: [Size],
  placed: [Size],
  first: Int,
  second: Int,
) {
  require follows_turns(groups, turns, placed), 0 <= first <= second < placed.size
  require place_in(turns, placed[second]) < turns.size
  decreases place_in(turns, placed[second])
  claim any turn in 0..place_in(turns, placed[second]) + 1 {
    turns[turn] == placed[first] or groups.is_less(placed[first], turns[turn])
  }

  prove every later in first..second {
    if place_in(turns, placed[later]) < place_in(turns, placed[second]) {
      any turn in 0..place_in(turns, placed[second]) {
        turns[turn] == placed[first] or groups.is_less(placed[first], turns[turn])
      }
    }
  } by {
    is_ahead_for_a_reason(groups, turns, placed, first, later)
  }
}

pub proof fn the_rest_follow(groups: Groups, order: [Size], urgent: [Size], placed: [Size]) {
  require is_valid_order(groups, order), is_valid_order(groups, placed), are_items(groups, urgent)
  require follows_turns(groups, urgent + order, placed)
  claim every later in 0..placed.size {
    every earlier in 0..later {
      if not is_called_for(groups, urgent, placed[earlier]) {
        not is_called_for(groups, urgent, placed[later])
          and place_in(order, placed[earlier]) < place_in(order, placed[later])
      }
    }
  } by {
    pair_follows(groups, order, urgent, placed, earlier, later)
  }

  claim if urgent.is_empty() { placed == order } by { nothing_moves(groups, order, urgent, placed) }
}

proof fn nothing_moves(groups: Groups, order: [Size], urgent: [Size], placed: [Size]) {
  require is_valid_order(groups, order), is_valid_order(groups, placed), urgent.is_empty()
  require follows_turns(groups, urgent + order, placed)
  claim placed == order

  prove every later in 0..placed.size {
    every earlier in 0..later {
      place_in(order, placed[earlier]) < place_in(order, placed[later])
    }
  } by {
    pair_follows(groups, order, urgent, placed, earlier, later)
  }

  same_members_sorted(placed, order, (a, b) => place_in(order, a) < place_in(order, b))
}

// No urgent item calls for the earlier item, so they all come before it. Only its turn in the order
// can then have put it ahead of the later one.
proof fn pair_follows(
  groups: Groups,
  order: [Size],
  urgent: [Size],
  placed: [Size],
  earlier: Int,
  later: Int,
) {
  spec turns = urgent + order

  require is_valid_order(groups, order), is_valid_order(groups, placed), are_items(groups, urgent)
  require follows_turns(groups, turns, placed), 0 <= earlier < later < placed.size
  require not is_called_for(groups, urgent, placed[earlier])

  claim not is_called_for(groups, urgent, placed[later])
  claim place_in(order, placed[earlier]) < place_in(order, placed[later])

  places_match(groups, placed)
  prove every named in urgent { place_in(placed, named) < earlier } by {
    place_in_joined(urgent, order, named)
    if place_in(placed, named) >= earlier {
      is_ahead_for_a_reason(groups, turns, placed, earlier, place_in(placed, named))
    }
  }

  is_ahead_for_a_reason(groups, turns, placed, earlier, later)
}
