// Sorts millions of items that are each equal to one of a few sets. However they're ordered and
// arranged, each call should take time in proportion to the items that it's given and the positions
// that it returns.

import poset { Comparison, Poset }
import random
import tasks

const item_count = 3_000_000

// Each list should take under a tenth of this. A call that grows with the square of the items takes
// several times as much, even if it goes through them 64 at a time.
const cpu_limit = 10s

type Arrangement = shuffled | lowest_first | highest_first | mostly_lowest | mostly_highest

// An item is a set, held as the bits of a number.
fn by_inclusion(a: Int, b: Int) -> Comparison { Comparison.of(a & b == a, a & b == b) }

// `sets` has each set after those that are less than it.
fn arranged(sets: [Int], arrangement: Arrangement) -> List<Int> {
  var rng = random.new(1)
  in_blocks = List.filled_by(item_count, at => sets[at * sets.size / item_count])
  match arrangement {
    :shuffled => List.filled_by(item_count, _ => sets[rng.below(sets.size)])
    :lowest_first => in_blocks
    :highest_first => in_blocks.reversed()
    :mostly_lowest => List.filled(item_count, sets[0]) + sets
    :mostly_highest => List.filled(item_count, sets[sets.size - 1]) + sets
  }
}

// Asks about one item after another, until the calls and their answers add up to the items.
fn list_neighbors(found: Poset) {
  var work = 0
  for item in 0..found.size() {
    work += 1 + found.just_above(item).size + found.just_below(item).size
    if work >= found.size() { return }
  }
}

fn make_every_call(items: [Int]) {
  found = poset.sort(items, by_inclusion)
  _ = found.layers()
  _ = found.cover()
  list_neighbors(found)
}

// Names one item, and then all of them, from either end of the order.
fn bring_forward(items: [Int]) {
  found = poset.sort(items, by_inclusion)
  _ = found.order_with_urgent(found.order.last_items(1))
  _ = found.order_with_urgent(found.order)
  _ = found.order_with_urgent(found.order.reversed())
}

// Removes the earlier half of the items, and adds them back.
fn change_half(items: [Int]) {
  var changed = copy items, found = poset.sort(items, by_inclusion)
  half = items.size / 2
  found.remove(edit changed, List.filled_by(half, at => at))
  found.add(edit changed, items[..half], by_inclusion)
}

fn main() {
  limits = tasks.Limits { cpu: :total(cpu_limit) }

  // One set, a chain, three that are incomparable, and a diamond.
  orders: List<List<Int>> = [[0], [0, 1, 3], [1, 2, 4], [0, 1, 2, 3]]
  for sets in orders {
    for arrangement in Arrangement.all {
      Console.print("{sets}, {arrangement.name}")
      items = arranged(sets, arrangement)
      tasks.isolated(limits: limits, () => make_every_call(items))
      tasks.isolated(limits: limits, () => bring_forward(items))
      tasks.isolated(limits: limits, () => change_half(items))
    }
  }
}
