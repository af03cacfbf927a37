// Calls the comparison, and has the terms for the claims about what's asked.

import ./comparison { Comparison, says }
import ./groups { Groups }
import ./placement { Placement }
import ./possible { Order }

// Every comparison has to go through here, since the claims about what's asked only see these
// calls. A rule in proved.stet holds the package to that.
internal fn ask<T, E>(
  items: [T],
  first: Size,
  second: Size,
  compare: fn(T, T) -> Comparison fails E,
) -> Comparison {
  claim if compare(items[first], items[second]) returns answer { succeeds and result == answer }
  claim if succeeds { says(items, compare, first, second, result) }

  compare(items[first], items[second])
}

// The first item isn't among the `known_count` that were there before the call, the second is an
// earlier one, and they haven't been compared. So no pair comes up twice, either way round.
pub spec fn is_new_pair(known_count: Size, later: Size, earlier: Size) -> Bool {
  earlier < later and later >= known_count and ask(first: later, second: earlier) never called
}

// Every two of the items before `end` have been compared, the later one first.
pub spec fn has_asked_all_below(end: Size) -> Bool {
  every later in 0..end {
    every earlier in 0..later { ask(first: later, second: earlier) called }
  }
}

// The groups agree with every answer so far.
pub spec fn has_answers(groups: Groups) -> Bool {
  every ask(_, a, b) returned answer {
    b < a < groups.group_of.size and groups.compare(a, b) == answer
  }
}

// The answers so far don't settle this pair. A call's claims only see its own questions, so the
// `known` groups stand for those of earlier calls.
pub spec fn leaves_open(known: Groups, a: Size, b: Size) -> Bool { is_unsettled(known, none, a, b) }

// The pair could still be comparable, and could still be incomparable. A helper that's called
// partway through placing the next item gives the `placement` that it started with.
pub spec fn is_unsettled(groups: Groups, placement: Placement?, a: Size, b: Size) -> Bool {
  (any order: Order {
    is_possible(order, groups, placement) and order.compare(a, b) == :incomparable
  })
    and any order: Order {
      is_possible(order, groups, placement) and order.compare(a, b) != :incomparable
    }
}

// A consistent comparison could have this order, and would have given every answer so far.
spec fn is_possible(order: Order, groups: Groups, placement: Placement?) -> Bool {
  order.is_consistent()
    and agrees_with(groups, order)
    and (placement is not some(known) or places_next_item(groups, order, known))
    and every ask(_, a, b) returned answer { order.compare(a, b) == answer }
}

// The order has the items so far standing as the groups do.
pub spec fn agrees_with(groups: Groups, order: Order) -> Bool {
  every a in 0..groups.group_of.size {
    every b in 0..groups.group_of.size { order.is_at_most(a, b) == groups.is_at_most(a, b) }
  }
}

// The order has the next item standing to the others as the placement does, where that's settled.
pub spec fn places_next_item(groups: Groups, order: Order, placement: Placement) -> Bool {
  next = groups.group_of.size
  every item, group in groups.group_of {
    if not placement.is_open(group) {
      order.is_at_most(item, next) == placement.lesser.has(group)
        and order.is_at_most(next, item) == placement.greater.has(group)
    }
  }
}
