// Times each part of the package on orders of several shapes. Its argument is the number of items.

import poset { Comparison, Poset }
import random

// How many more points are made than are sorted, so that there are some to add.
const spare_count = 100

data Point { x: Int, y: Int, z: Int }

fn is_within(a: Point, b: Point) -> Bool { a.x <= b.x and a.y <= b.y and a.z <= b.z }

fn measure(shape: Str, points_and_spares: [Point]) {
  points = points_and_spares[..points_and_spares.size - spare_count]
  var comparisons = 0, neighbors = 0
  start = Clock.monotonic()
  sorted = poset.sort(points, (a, b) => {
    comparisons += 1
    Comparison.of(is_within(a, b), is_within(b, a))
  })

  after_sort = Clock.monotonic()
  layers = sorted.layers()
  after_layers = Clock.monotonic()
  cover = sorted.cover()
  after_cover = Clock.monotonic()
  for item in 0..points.size { neighbors += sorted.just_above(item).size }

  Console.print(
    "{shape}: {comparisons} comparisons in {(after_sort - start).ms()} ms, "
      + "{layers.size} layers in {(after_layers - after_sort).ms()} ms, "
      + "{cover.chains.size} chains in {(after_cover - after_layers).ms()} ms, "
      + "{neighbors} neighbors in {(Clock.monotonic() - after_cover).ms()} ms"
  )

  measure_checked(points)
  measure_urgent(sorted)
  for count in [1, spare_count] {
    measure_changes(sorted, points, points_and_spares[points.size..][..count])
  }
}

fn measure_checked(points: [Point]) {
  start = Clock.monotonic()
  _ = poset.sort_checked(points, (a, b) => Comparison.of(is_within(a, b), is_within(b, a)))
  Console.print("  every pair checked in {(Clock.monotonic() - start).ms()} ms")
}

// Times bringing forward a hundred points, and then all of them, from the end of the list back.
fn measure_urgent(sorted: Poset) {
  for count in [min(100, sorted.size()), sorted.size()] {
    urgent: List<Size> = List.filled_by(count, at => sorted.size() - 1 - at)
    start = Clock.monotonic()
    _ = sorted.order_with_urgent(urgent)
    Console.print("  {count} brought forward in {(Clock.monotonic() - start).ms()} ms")
  }
}

// Times adding the spares, and then removing as many points from all along the list.
fn measure_changes(sorted: Poset, points: [Point], spares: [Point]) {
  var changed = copy sorted, items = copy points, comparisons = 0
  start = Clock.monotonic()
  changed.add(edit items, spares, (a, b) => {
    comparisons += 1
    Comparison.of(is_within(a, b), is_within(b, a))
  })

  after_adding = Clock.monotonic()
  changed.remove(edit items, List.filled_by(spares.size, at => at * items.size / spares.size))
  Console.print(
    "  {spares.size} added by {comparisons} comparisons in {(after_adding - start).ms()} ms, "
      + "and removed in {(Clock.monotonic() - after_adding).ms()} ms"
  )
}

fn main() -> u8 {
  [argument] = Env.args() else return usage()
  sorted_count = Size.of(argument.to_int() else return usage()) else return usage()
  count = sorted_count + spare_count

  var rng = random.new(1)
  points = List.filled_by(count, _ => {
    Point { x: rng.below(1 << 40), y: rng.below(1 << 40), z: rng.below(1 << 40) }
  })

  measure("total order", points.map(point => Point { x: point.x, y: 0, z: 0 }))
  measure("rectangles", points.map(point => Point { ..point, z: 0 }))
  measure("boxes", points)
  measure("27 sizes of equal boxes", points.map(p => Point { x: p.x % 3, y: p.y % 3, z: p.z % 3 }))
  measure("all incomparable", List.filled_by(count, at => Point { x: at, y: -at, z: 0 }))

  // Lower items are each below many upper ones, but little can be inferred with only two layers.
  measure("two layers", List.filled_by(count, at => {
    x = points[at].x
    reach = if at % 2 == 0 { 0 } else { 1 << 38 }
    Point { x: x + reach, y: reach - x, z: 0 }
  }))

  0
}

fn usage() -> u8 {
  Log.line("give the number of items, such as 10000")
  2
}
