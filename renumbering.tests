test "the last groups move into the gaps" {
  numbers = Renumbering.new(6, BitSet.of([1, 3, 4]))
  expect numbers.old_of == [3, 1, 4]
  expect numbers.new_of == [none, 1, none, 0, 2, none]
  expect numbers.of_set(BitSet.of([0, 1, 4, 5])).list() == [1, 2]
}

test "no more groups move than go" (is_kept: List<Bool>) {
  var kept = BitSet.new()
  for group, keep in is_kept {
    if keep { kept.add(group) }
  }

  numbers = Renumbering.new(is_kept.size, kept)
  expect numbers.old_of.sorted() == kept.list()
  expect numbers.moved.size <= is_kept.count(keep => not keep)
}
