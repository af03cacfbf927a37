// The groups 1 < 0, and a group 2 that's incomparable with them.
fn pair_and_stray() -> Relation {
  var relation = Relation.new()
  relation.add(BitSet.of([]), BitSet.of([]))
  relation.add(BitSet.of([]), BitSet.of([0]))
  relation.add(BitSet.of([]), BitSet.of([]))
  relation
}

test "a group's slots are together, after those of the lesser groups" {
  relation = pair_and_stray()
  slots = Slots.new(relation, [2, 3, 1])
  expect slots.group_of == [1, 1, 1, 0, 0, 2]
  expect slots.starts == [3, 0, 5]
}

test "a group is spent once each of its slots has been tried" {
  relation = pair_and_stray()
  slots = Slots.new(relation, [2, 3, 1])
  var tried = Tried.new(slots)
  expect tried.next_of(slots, 0) == 4 and tried.spent.is_empty()
  expect tried.next_of(slots, 1) == 2 and tried.spent.is_empty()
  expect tried.next_of(slots, 0) == 3 and tried.spent.list() == [0]
}
