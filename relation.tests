test "a group that's added between two others is related to both, both ways round" {
  var relation = Relation.new()
  relation.add(BitSet.of([]), BitSet.of([]))
  relation.add(BitSet.of([]), BitSet.of([0]))
  relation.add(BitSet.of([1]), BitSet.of([0]))
  relation.add(BitSet.of([1]), BitSet.of([]))

  expect relation.below.map(row => row.list()) == [[1, 2], [], [1], [1]]
  expect relation.above.map(row => row.list()) == [[], [0, 2, 3], [0], []]
  expect relation.ascending == [1, 2, 0, 3]

  expect relation.compare(2, 0) == :less
  expect relation.compare(2, 1) == :greater
  expect relation.compare(2, 2) == :equal
  expect relation.compare(2, 3) == :incomparable
}
