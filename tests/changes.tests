// Long sequences of changes, checked against a plain list that's sorted afresh after each one.

import poset { Comparison, Poset }
import random
import ./counting { noted, pairs_to_sort }
import ./results { expect_fresh }
import ./samples { SmallSet, by_inclusion, many_sets, positions, sorted, sparse_order }

// The positions to remove are taken modulo the list's size.
type Change = add(List<SmallSet>) | remove(List<u8>)

// Each item has a serial number of its own, even if it was there before.
data Item { serial: Int, set: Int }

fn by_set(a: Item, b: Item) -> Comparison { by_inclusion(a.set, b.set) }

type Session {
  items: List<Item> = [],
  found: Poset = sorted([]),
  next_serial: Int = 0,
  compared: Set<(Int, Int)> = Set(),
}

fn Session.add(edit self, sets: [Int]) {
  added = List.filled_by(sets.size, at => Item { serial: @next_serial + at, set: sets[at] })
  lengthened = @items + added
  var pairs = List<(Item, Item)>()
  @found.add(edit @items, added, (a, b) => noted(edit pairs, a, b, by_set))

  // It asks just what a fresh sort would ask about the new items, whatever has come and gone.
  expect pairs == pairs_to_sort(lengthened, by_set).filter(pair => pair.0.serial >= @next_serial)
  for (a, b) in pairs {
    expect a.serial > b.serial and @compared.add((a.serial, b.serial))
  }

  @next_serial += sets.size
  @expect_items(lengthened)
}

fn Session.remove(edit self, gone: [Size]) {
  remaining = positions(@items.size).filter(at => not gone.has(at)).map(at => @items[at])
  @found.remove(edit @items, gone)
  @expect_items(remaining)
}

fn Session.expect_items(self, items: [Item]) {
  expect @items == items
  expect_fresh(@found, items.map(item => item.set))
}

test "after any changes, the answers are a fresh sort's, and no pair was compared twice" (
  changes: List<Change>,
) {
  var session = Session {}
  for change in changes {
    count = session.items.size
    match change {
      :add(sets) => session.add(sets.first_items(8).map(set => Int(set)))
      :remove(picks) =>
        session.remove(if count == 0 { [] } else { picks.map(at => Int(at) % count) })
    }
  }
}

test "the same holds of longer lists, as they shrink and grow" {
  seed = u64(each(0..3))
  pool = each(many_sets(seed), sparse_order(seed))
  var session = Session {}, rng = random.new(seed)
  session.add(pool)
  for batch in [1, 1, 5, 70, 2, 200, 1, 20] {
    session.remove(List.filled_by(batch, _ => rng.below(session.items.size)))
    session.add(List.filled_by(min(batch, 80), _ => pool[rng.below(pool.size)]))
  }
}
