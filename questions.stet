// Calls the comparison, and has the terms for the claims about what's asked.

import ./comparison { Comparison, says }
import ./groups { Groups }
import ./possible { Order }

// Every comparison has to go through here, since the claims about what's asked only see these
// calls. A rule in proved.stet holds the package to that.
internal fn ask<T, E>(
  items: [T],
  first: Size,
  second: Size,
  compare: fn(T, T) -> Comparison fails E,
) -> Comparison {
  claim if compare(items[first], items[second]) returns answer { succeeds and result == answer }
  claim if succeeds { says(items, compare, first, second, result) }

  compare(items[first], items[second])
}

// Every two of the items before `end` have been compared, the later one first.
pub spec fn has_asked_all_below(end: Size) -> Bool {
  every later in 0..end {
    every earlier in 0..later { ask(first: later, second: earlier) called }
  }
}

// The groups agree with every answer so far.
pub spec fn has_answers(groups: Groups) -> Bool {
  every ask(_, a, b) returned answer {
    b < a < groups.group_of.size and groups.compare(a, b) == answer
  }
}

// The answers so far don't settle this pair, since it could still be comparable or incomparable.
pub spec fn is_unsettled(a: Size, b: Size) -> Bool {
  (any order: Order { is_possible(order) and order.compare(a, b) == :incomparable })
    and any order: Order { is_possible(order) and order.compare(a, b) != :incomparable }
}

// The same, given also how these groups' items stand. A call's claims only see its own questions,
// so this is how they speak of the earlier ones.
pub spec fn leaves_open(groups: Groups, a: Size, b: Size) -> Bool {
  (any order: Order {
    is_possible(order) and agrees_with(groups, order) and order.compare(a, b) == :incomparable
  })
    and any order: Order {
      is_possible(order) and agrees_with(groups, order) and order.compare(a, b) != :incomparable
    }
}

// The order has the items so far standing as the groups do.
pub spec fn agrees_with(groups: Groups, order: Order) -> Bool {
  every a in 0..groups.group_of.size {
    every b in 0..groups.group_of.size { order.is_at_most(a, b) == groups.is_at_most(a, b) }
  }
}

// A consistent comparison could have this order, and would have given every answer so far.
pub spec fn is_possible(order: Order) -> Bool {
  order.is_consistent() and every ask(_, a, b) returned answer { order.compare(a, b) == answer }
}
