// Sorts large stocks of alike boxes. Each call should take time in proportion to the boxes, though
// there are nearly as many chains.

import poset { Poset }
import random
import tasks
import ./helpers/cartons { Carton, by_fit, fits_inside }
import ./helpers/checks { insist }

// Without saying what's alike, the smallest of these stocks takes over two minutes.
const small_limit = 1s

// Each stock should take under a tenth of this. A call that grows with the square of the boxes
// takes several times as much, even if it goes through them 64 at a time.
const large_limit = 20s

// The 27 boxes whose sides are each 1, 2 or 3, over and over.
fn stock(repeats: Size) -> List<Carton> {
  List.filled_by(27 * repeats, at => {
    Carton { width: 1 + at / 9 % 3, depth: 1 + at / 3 % 3, height: 1 + at % 3 }
  })
}

// Each box with an odd number fits in the two that are numbered next to it. The most that can be
// packed is all the small ones, but a first choice strands many, and links then move all along it.
fn zigzag(sizes: Size, repeats: Size) -> List<Carton> {
  var boxes = List<Carton>(), rng = random.new(1)
  for number in 0..sizes {
    room = if number % 2 == 0 { 2 } else { 0 }
    box = Carton { width: number + room, depth: sizes - number + room, height: room }
    boxes.grow_by(repeats, box)
  }

  rng.shuffle(edit boxes)
  boxes
}

fn insist_on_chains(sorted: Poset, boxes: [Carton], count: Size) {
  chains = sorted.cover().chains
  insist(chains.size == count, "there are {count} chains")
  insist(chains.sum(chain => chain.size) == boxes.size, "the chains hold every box")
  for chain in chains {
    for at in 1..chain.size {
      insist(fits_inside(boxes[chain[at - 1]], boxes[chain[at]]), "each box fits in the next")
    }
  }
}

fn make_every_call(take boxes: List<Carton>, chain_count: Size) {
  start = Clock.monotonic()
  var sorted = poset.sort_alike(boxes, by_fit, box => box)
  insist_on_chains(sorted, boxes, chain_count)
  Console.print("{boxes.size} boxes sorted and packed in {Clock.monotonic() - start}")

  _ = sorted.layers()
  _ = sorted.just_above(0)
  _ = sorted.order_with_urgent(sorted.order.reversed())

  var waiting = copy boxes[..boxes.size / 2]
  sorted.remove(edit boxes, List.filled_by(waiting.size, at => at))
  sorted.add_alike_from(edit boxes, edit waiting, by_fit, box => box)
  insist_on_chains(sorted, boxes, chain_count)
  Console.print("  and all the other calls made by {Clock.monotonic() - start}")
}

fn within_limit(limit: Duration, boxes: List<Carton>, chain_count: Size) {
  limits = tasks.Limits { cpu: :total(limit) }
  tasks.isolated(limits: limits, () => make_every_call(boxes, chain_count))
}

fn main() {
  within_limit(small_limit, stock(1500), 28_500)
  within_limit(large_limit, stock(75_000), 19 * 75_000)
  within_limit(large_limit, stock(75_000).reversed(), 19 * 75_000)
  within_limit(large_limit, zigzag(20, 100_000), 10 * 100_000)
}
