// Holds changes to their costs: a fraction of a fresh sort's, and no more as items come and go.
// Bringing boxes forward is held to a fraction of the same sort.

import poset { Poset }
import random
import tasks
import ./helpers/cartons { Carton, by_size, random_boxes }
import ./helpers/checks { insist }

// A hundred boxes and their result take about a tenth of this, so it leaves no room to keep even
// ten bytes for each box that has gone.
const churn_memory = 1 << 20

// With sides up to this, the boxes are nearly all different.
const side_limit = 1 << 30

type Stock { boxes: List<Carton>, sorted: Poset, rng: random.Rng, comparisons: Int = 0 }

fn Stock.new(count: Size) -> Stock {
  var rng = random.new(7)
  boxes = random_boxes(edit rng, count, side_limit)
  Stock { boxes, sorted: poset.sort(boxes, by_size), rng }
}

fn Stock.add(edit self, count: Size) {
  var comparisons = 0
  @sorted.add(edit @boxes, random_boxes(edit @rng, count, side_limit), (a, b) => {
    comparisons += 1
    by_size(a, b)
  })

  @comparisons += comparisons
  insist(@sorted.order.size == @boxes.size, "the order is up to date")
}

// Removes the first box, and others from all along the list.
fn Stock.remove(edit self, count: Size) {
  positions: List<Size> = List.filled_by(count, at => at * @boxes.size / count)
  @sorted.remove(edit @boxes, positions)
  insist(@sorted.order.size == @boxes.size, "the order is up to date")
}

fn Stock.insist_on(self, fresh: Poset) {
  insist(@sorted.order == fresh.order, "the order is a fresh sort's")
  insist(@sorted.layers() == fresh.layers(), "the layers are a fresh sort's")
  insist(@sorted.cover().chains.size == fresh.cover().chains.size, "the chains are as many")
  for box in 0..@boxes.size {
    insist(@sorted.just_above(box) == fresh.just_above(box), "the same boxes are just above")
    insist(@sorted.just_below(box) == fresh.just_below(box), "the same boxes are just below")
  }
}

// Other scripts run beside this one, so the quickest of several tries says most about the work.
fn least_time<E>(tries: Size, work: fn() fails E) -> Duration {
  var least: Duration = forever
  for _ in 0..tries {
    start = Clock.monotonic()
    work()
    least = min(least, Clock.monotonic() - start)
  }

  least
}

fn change_a_large_stock() {
  var stock = Stock.new(10_000)
  sorting = least_time(1, () => _ = poset.sort(stock.boxes, by_size))
  for (count, share) in [(1, 4), (100, 2)] {
    adding = least_time(5, () => stock.add(count))
    removing = least_time(5, () => stock.remove(count))
    Console.print(
      "{count} added in {adding} and removed in {removing}, and all sorted in {sorting}"
    )
    insist(max(adding, removing) < sorting / share, "a change takes under 1/{share} of a sort")
  }

  stock.insist_on(poset.sort(stock.boxes, by_size))
  stock.bring_forward(100, sorting / 4)
}

// Names random boxes, and then those that come last in the order, which have many less than them.
fn Stock.bring_forward(edit self, count: Size, limit: Duration) {
  at_random: List<Size> = List.filled_by(count, _ => @rng.below(@boxes.size))
  for urgent in [at_random, @sorted.order.last_items(count).reversed()] {
    var order = List<Size>()
    time = least_time(5, () => order = @sorted.order_with_urgent(urgent))
    Console.print("{count} brought forward in {time}")
    insist(time < limit, "bringing boxes forward takes under {limit}")

    insist(order.sorted() == @sorted.order.sorted(), "the list has each box once")
    lesser = @boxes.count(box => by_size(box, @boxes[urgent[0]]) == :less)
    insist(order[lesser] == urgent[0], "only smaller boxes come before the most urgent")
  }
}

// Returns the comparisons of a thousand rounds, and the time of their quickest hundred.
fn Stock.thousand_rounds(edit self) -> (Int, Duration) {
  before = @comparisons
  time = least_time(10, () => {
    for _ in 0..100 {
      @add(1)
      @remove(1)
    }
  })

  (@comparisons - before, time)
}

fn turn_over_a_small_stock() {
  var stock = Stock.new(100)
  (first_count, first_time) = stock.thousand_rounds()
  for _ in 0..98 { _ = stock.thousand_rounds() }
  (last_count, last_time) = stock.thousand_rounds()

  Console.print("{first_count} comparisons at first, and {last_count} at last")
  Console.print("{first_time} for a hundred rounds at first, and {last_time} at last")
  insist(last_count <= first_count * 2, "the comparisons don't creep up")
  insist(last_time <= first_time * 3, "the time doesn't creep up")
  stock.insist_on(poset.sort(stock.boxes, by_size))
}

fn main() {
  change_a_large_stock()
  tasks.isolated(limits: tasks.Limits { memory: churn_memory }, () => turn_over_a_small_stock())
}
