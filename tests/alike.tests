// Items that are alike: they stand the same way to every other item, but are incomparable.

import poset { Comparison }

data Carton { width: Int, depth: Int, height: Int }

fn fits_inside(a: Carton, b: Carton) -> Bool {
  a.width < b.width and a.depth < b.depth and a.height < b.height
}

test "40,500 boxes of 27 sizes take under a million comparisons" {
  boxes = List.filled_by(27 * 1500, at => {
    Carton { width: 1 + at / 9 % 3, depth: 1 + at / 3 % 3, height: 1 + at % 3 }
  })

  var comparisons = 0
  found = poset.sort(boxes, (a, b) => {
    comparisons += 1
    expect comparisons < 1_000_000
    Comparison.of(fits_inside(a, b), fits_inside(b, a))
  })

  expect found.cover().chains.size == 28_500
  expect found.layers().map(layer => layer.size) == [28_500, 10_500, 1500]
}
