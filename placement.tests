// The groups 0 < 1 < 2 < 3, and a group 4 that's incomparable with them.
fn ladder_and_stray() -> Relation {
  var relation = Relation.new()
  for rung in 0..4 { relation.add(BitSet.new().complement(rung), BitSet.new()) }
  relation.add(BitSet.new(), BitSet.new())
  relation
}

fn Placement.open_groups(self) -> List<Size> {
  BitSet.of([0, 1, 2, 3, 4]).list().filter(group => @is_open(group))
}

test "an item that's above a group is above all that's below it" {
  var placement = Placement.new(ladder_and_stray())
  placement.put_above(ladder_and_stray(), 2)
  expect placement.lesser.list() == [0, 1, 2]
  expect placement.open_groups() == [3, 4]
  expect not placement.allows(4, :less) and not placement.allows(4, :equal)
  expect placement.allows(4, :greater) and placement.allows(3, :equal)
}

test "an item that's below a group is below all that's above it" {
  var placement = Placement.new(ladder_and_stray())
  placement.put_below(ladder_and_stray(), 1)
  expect placement.greater.list() == [1, 2, 3]
  expect placement.open_groups() == [0, 4]
  expect placement.allows(4, :less) and not placement.allows(4, :greater)
}

test "an item between two rungs is incomparable with the stray" {
  var placement = Placement.new(ladder_and_stray())
  placement.put_above(ladder_and_stray(), 1)
  placement.put_below(ladder_and_stray(), 2)
  expect placement.open_groups() == []
}

test "an item that's beside both ends of the ladder is beside all of it" {
  var placement = Placement.new(ladder_and_stray())
  placement.put_beside(ladder_and_stray(), 0)
  expect placement.open_groups() == [1, 2, 3, 4]
  placement.put_beside(ladder_and_stray(), 3)
  expect placement.open_groups() == [4]
}
