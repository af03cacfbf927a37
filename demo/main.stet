// Packs boxes inside one another, so that there are as few as possible to carry.

import poset { Comparison }

data Carton { name: Text, width: Int, depth: Int, height: Int }

fn fits_inside(a: Carton, b: Carton) -> Bool {
  a.width < b.width and a.depth < b.depth and a.height < b.height
}

// Two boxes of the same size are incomparable and not equal, since neither can hold the other.
fn by_fit(a: Carton, b: Carton) -> Comparison {
  Comparison.of(fits_inside(a, b), fits_inside(b, a))
}

fn names(boxes: [Carton], positions: [Size], separator: Str = ", ") -> Text {
  positions.map(at => boxes[at].name).join(separator)
}

fn main() {
  boxes = [
    Carton { name: "trunk", width: 90, depth: 50, height: 50 },
    Carton { name: "shoe", width: 33, depth: 20, height: 12 },
    Carton { name: "poster", width: 100, depth: 10, height: 10 },
    Carton { name: "ring", width: 5, depth: 5, height: 4 },
    Carton { name: "hat", width: 40, depth: 40, height: 25 },
    Carton { name: "pizza", width: 42, depth: 42, height: 5 },
    Carton { name: "pencil", width: 20, depth: 6, height: 3 },
  ]

  sorted = poset.sort(boxes, by_fit)
  Console.print("In order: {names(boxes, sorted.order)}")
  for number, layer in sorted.layers() { Console.print("Layer {number}: {names(boxes, layer)}") }
  Console.print("Next size down from the trunk: {names(boxes, sorted.just_below(0))}")

  cover = sorted.cover()
  Console.print("Boxes to carry: {cover.chains.size}")
  for chain in cover.chains { Console.print("  {names(boxes, chain, " in ")}") }
  Console.print("None of these fits in another: {names(boxes, cover.incomparable)}")
}
