// A position that isn't an item's, or a list of the wrong length, is the caller's mistake, and
// panics.

import poset { Poset }
import sim
import tasks
import ./results { the_six }
import ./samples { by_inclusion, sorted }

type Query =
  | compare_first
  | compare_second
  | compare_both
  | just_above
  | just_below
  | urgent
  | remove

type Change = add | add_from | add_alike_from | remove

fn call_panics(call: concurrent fn()) -> Bool {
  sim.allow_panics(1)
  tasks.isolated(() => call()) catch tasks.StopReport { reason: :panic, .. } { return true }
  false
}

fn panics(found: Poset, query: Query, position: Size) -> Bool {
  call_panics(() => {
    match query {
      :compare_first => _ = found.compare(position, 0)
      :compare_second => _ = found.compare(0, position)
      :compare_both => _ = found.compare(position, position)
      :just_above => _ = found.just_above(position)
      :just_below => _ = found.just_below(position)
      :urgent => _ = found.order_with_urgent([0, position, 0])
      :remove => {
        var changed = copy found, items = List.filled(found.size(), 0)
        changed.remove(edit items, [0, position, 0])
      }
    }
  })
}

test "a position panics just when it's past the last item" {
  sets = each(List<Int>(), [0b1], [0b1, 0b1, 0b1], [0b01, 0b11, 0b10])
  position: Size = each(0, 1, 2, 3, 4, 64, 1 << 56)
  expect panics(sorted(sets), each(Query.all), position) == (position >= sets.size)
}

test "the last position goes when an item is removed" {
  var six = the_six()
  expect panics(six.found, :remove, 6)

  six.remove([0])
  position: Size = each(4, 5)
  expect panics(six.found, each(Query.all), position) == (position == 5)
}

test "only a current position can be named as urgent" {
  var six = the_six()
  six.add([5, 7])
  six.remove([0])
  expect not panics(six.found, :urgent, 6)
  expect panics(six.found, :urgent, 7)
}

test "a change panics just when the list has the wrong length, even if it changes nothing" {
  found = sorted([0b1, 0b1, 0b1])
  (change, count, length) = (each(Change.all), each(0, 1, 2), each(0..6))
  has_panicked = call_panics(() => {
    var changed = copy found, items = List.filled(length, 0b1), added = List.filled(count, 0b1)
    match change {
      :add => changed.add(edit items, added, by_inclusion) catch _ { return }
      :add_from => changed.add_from(edit items, edit added, by_inclusion) catch _ { return }
      :add_alike_from => changed.add_alike_from(
        edit items,
        edit added,
        by_inclusion,
        set => set,
      ) catch _ {
        return
      }
      :remove => changed.remove(edit items, List.filled(count, 0))
    }
  })

  expect has_panicked == (length != 3)
}
