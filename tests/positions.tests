// Asking about a position that isn't an item's is the caller's mistake, and panics.

import poset { Poset }
import sim
import tasks
import ./samples { sorted }

type Query = compare_first | compare_second | compare_both | just_above | just_below

fn panics(found: Poset, query: Query, position: Size) -> Bool {
  sim.allow_panics(1)
  tasks.isolated(() => {
    match query {
      :compare_first => _ = found.compare(position, 0)
      :compare_second => _ = found.compare(0, position)
      :compare_both => _ = found.compare(position, position)
      :just_above => _ = found.just_above(position)
      :just_below => _ = found.just_below(position)
    }
  }) catch tasks.StopReport { reason: :panic, .. } {
    return true
  }

  false
}

test "a position panics just when it's past the last item" {
  sets = each(List<Int>(), [0b1], [0b1, 0b1, 0b1], [0b01, 0b11, 0b10])
  position: Size = each(0, 1, 2, 3, 4, 64, 1 << 56)
  expect panics(sorted(sets), each(Query.all), position) == (position >= sets.size)
}
