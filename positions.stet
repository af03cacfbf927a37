// Takes the items at some positions out of the caller's list.

part of poset

fn positions_left(count: Size, positions: [Size]) -> List<Size> {
  claim result.map(position => Int(position)) == remaining(count, positions)
  claim are_ascending_below(result, count)
  claim if positions.is_empty() {
    result.size == count and every at, position in result { position == at }
  }

  removed = BitSet.of(positions)
  var kept = List<Size>()
  for position in 0..count {
    invariant kept.map(other => Int(other)) == remaining(position, positions)

    if not removed.has(position) { kept.push(position) }
  }

  kept
}

// Leaves just the items at the `kept` positions, without copying any.
fn close_up<T>(edit items: List<T>, kept: [Size]) {
  proved require are_ascending_below(kept, items.size)
  claim items.size == kept.size
  claim every position, from in kept { identical(items[position], (old items)[from]) }

  for position, from in kept {
    invariant every at in position..kept.size { identical(items[kept[at]], (old items)[kept[at]]) }

    items.swap(position, from)
  }

  items.truncate(kept.size)
}

spec fn are_ascending_below(positions: [Size], end: Int) -> Bool {
  every j, position in positions {
    j <= position < end and every i in 0..j { positions[i] < position }
  }
}
