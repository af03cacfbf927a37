// Calls the comparison, and has the terms for the claims about what's asked.

import ./comparison { Comparison, says }
import ./groups { Groups }
import ./possible { Order }

// Every comparison has to go through here, since the claims about what's asked only see these
// calls. A rule in proved.stet holds the package to that.
internal fn ask<T, E>(
  items: [T],
  first: Size,
  second: Size,
  compare: fn(T, T) -> Comparison fails E,
) -> Comparison {
  claim if compare(items[first], items[second]) returns answer { succeeds and result == answer }
  claim if succeeds { says(items, compare, first, second, result) }

  compare(items[first], items[second])
}

// The first item isn't among the `known_count` that were there before the call, the second is an
// earlier one, and they haven't been compared. So no pair comes up twice, either way round.
pub spec fn is_new_pair(known_count: Size, later: Size, earlier: Size) -> Bool {
  earlier < later and later >= known_count and ask(first: later, second: earlier) never called
}

// Every two of the items before `end` have been compared, the later one first.
pub spec fn has_asked_all_below(end: Size) -> Bool {
  every later in 0..end {
    every earlier in 0..later { ask(first: later, second: earlier) called }
  }
}

// The groups agree with every answer so far.
pub spec fn has_answers(groups: Groups) -> Bool {
  every ask(_, a, b) returned answer {
    b < a < groups.group_of.size and groups.compare(a, b) == answer
  }
}

// The answers so far and the groups don't settle this pair, since it could still be comparable or
// incomparable. A call's claims only see its own questions, so the groups stand for earlier ones.
pub spec fn leaves_open(groups: Groups, a: Size, b: Size) -> Bool {
  (any order: Order {
    is_possible(order) and agrees_with(groups, order) and order.compare(a, b) == :incomparable
  })
    and any order: Order {
      is_possible(order) and agrees_with(groups, order) and order.compare(a, b) != :incomparable
    }
}

// The order has the items so far standing as the groups do.
pub spec fn agrees_with(groups: Groups, order: Order) -> Bool {
  every a in 0..groups.group_of.size {
    every b in 0..groups.group_of.size { order.is_at_most(a, b) == groups.is_at_most(a, b) }
  }
}

// A consistent comparison could have this order, and would have given every answer so far.
pub spec fn is_possible(order: Order) -> Bool {
  order.is_consistent() and every ask(_, a, b) returned answer { order.compare(a, b) == answer }
}
