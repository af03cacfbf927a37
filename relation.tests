test "a group that's added between two others is related to both, both ways round" {
  var relation = Relation.new()
  relation.add(BitSet.of([]), BitSet.of([]))
  relation.add(BitSet.of([]), BitSet.of([0]))
  relation.add(BitSet.of([1]), BitSet.of([0]))
  relation.add(BitSet.of([1]), BitSet.of([]))

  expect relation.below.map(row => row.list()) == [[1, 2], [], [1], [1]]
  expect relation.above.map(row => row.list()) == [[], [0, 2, 3], [0], []]
  expect relation.ascending == [1, 2, 0, 3]

  expect relation.compare(2, 0) == :less
  expect relation.compare(2, 1) == :greater
  expect relation.compare(2, 2) == :equal
  expect relation.compare(2, 3) == :incomparable
}

test "two groups are still related once the one between them has gone" {
  var relation = Relation.new()
  relation.add(BitSet.of([]), BitSet.of([]))
  relation.add(BitSet.of([0]), BitSet.of([]))
  relation.add(BitSet.of([]), BitSet.of([]))
  relation.add(BitSet.of([]), BitSet.of([0, 1]))

  // 3 < 0 < 1, and 3 takes the number of 0.
  smaller = relation.renumbered(Renumbering.new(4, BitSet.of([1, 2, 3])))
  expect smaller.below.map(row => row.list()) == [[], [0], []]
  expect smaller.above.map(row => row.list()) == [[1], [], []]
  expect smaller.ascending == [0, 1, 2]
}
