// Sorts thousands of boxes, and checks each part of the result against the comparison itself.

import poset
import random
import ./helpers/cartons { by_size, is_within, random_boxes }
import ./helpers/checks { insist }

fn main() {
  var rng = random.new(7), comparisons = 0
  boxes = random_boxes(edit rng, 5000, 60)
  everything: List<Size> = List.filled_by(boxes.size, at => at)
  sorted = poset.sort(boxes, (a, b) => {
    comparisons += 1
    by_size(a, b)
  })

  insist(comparisons < 1_000_000, "over 90% of the 12,497,500 pairs are skipped")
  insist(sorted.order.sorted() == everything, "the order has each box once")
  for place, later in sorted.order {
    for earlier in sorted.order[..place] {
      answer = by_size(boxes[later], boxes[earlier])
      insist(answer != :less, "no box comes before a smaller one")
      insist(answer == sorted.compare(later, earlier), "inferences are right")
    }
  }

  layers = sorted.layers()
  insist(layers.flat_map(layer => layer).sorted() == everything, "the layers have each box once")
  for number in 1..layers.size {
    for high in layers[number] {
      rests_on_layer = sorted.just_below(high).any(low => layers[number - 1].has(low))
      insist(rests_on_layer, "each box has a neighbor in the layer below")
    }
  }

  cover = sorted.cover()
  insist(cover.chains.flat_map(chain => chain).sorted() == everything, "chains have each box once")
  insist(cover.chains.size == cover.incomparable.size, "there's an incomparable box for each chain")
  for chain in cover.chains {
    for at in 1..chain.size {
      insist(is_within(boxes[chain[at - 1]], boxes[chain[at]]), "each chain ascends")
    }
  }

  for number, a in cover.incomparable {
    for b in cover.incomparable[..number] {
      insist(by_size(boxes[a], boxes[b]) == :incomparable, "the set's boxes are incomparable")
    }
  }
}
