// The checked sort, which compares every pair.

import poset { Comparison, Cover, Inconsistent }
import ./counting { comparison_count, noted }
import ./results { SortedNumbers, by_divisibility, expect_same, the_six }
import ./samples { SmallSet, by_inclusion, contradictory, positions }

type Job = docs | build | test | fetch

const jobs: List<Job> = [:docs, :build, :test, :fetch]

table needs_directly(job: Job, other: Job) -> Bool {
  :docs or :build | :fetch => true
  :test           | :build => true
  _               | _      => false
}

fn by_direct_need(a: Job, b: Job) -> Comparison {
  Comparison.of(needs_directly(b, a), needs_directly(a, b))
}

test "jobs that are compared by what they need directly are refused" {
  expect poset.sort_checked(jobs, by_direct_need) fails Inconsistent {
    first: 3,
    second: 2,
    answer: :incomparable,
  }
}

fn by_any_need(a: Job, b: Job) -> Comparison {
  if (a, b) == (Job.fetch, Job.test) { :less } else { by_direct_need(a, b) }
}

test "they're sorted once fetch is called less than test as well" {
  var pairs = List<(Job, Job)>()
  found = poset.sort_checked(jobs, (a, b) => noted(edit pairs, a, b, by_any_need))
  expect pairs.size == 6
  expect found.order.map(at => jobs[at]) == [:fetch, :docs, :build, :test]
}

fn roughly(a: Int, b: Int) -> Comparison { Comparison.of(a <= b + 1, a >= b - 1) }

test "numbers that are called equal when they're within 1 are refused" {
  numbers: List<Int> = each([10, 11, 12, 9].list(), [10, 11, 12].list())
  expect poset.sort_checked(numbers, roughly) fails Inconsistent { .. }
}

test "it may name another answer than the ordinary sort does" {
  expect poset.sort(positions(3), contradictory) fails Inconsistent {
    first: 2,
    second: 0,
    answer: :less,
  }

  expect poset.sort_checked(positions(3), contradictory) fails Inconsistent {
    first: 2,
    second: 1,
    answer: :incomparable,
  }
}

test "four equal numbers take 6 comparisons, where the ordinary sort takes 3" {
  var pairs = List<(Int, Int)>()
  found = poset.sort_checked([6, 6, 6, 6], (a, b) => noted(edit pairs, a, b, by_divisibility))
  expect pairs.size == 6 and comparison_count([6, 6, 6, 6], by_divisibility) == 3
  expect found.cover() == Cover { chains: [[0, 1, 2, 3]], incomparable: [0] }
  expect poset.sort([6, 6, 6, 6], by_divisibility).cover() == found.cover()
}

test "six numbers take 15 comparisons, where the ordinary sort takes 13" {
  numbers: List<Int> = [12, 2, 9, 3, 4, 6]
  var pairs = List<(Int, Int)>()
  found = poset.sort_checked(numbers, (a, b) => noted(edit pairs, a, b, by_divisibility))
  expect pairs.size == 15 and comparison_count(numbers, by_divisibility) == 13
  expect found.order.map(at => numbers[at]) == [2, 3, 9, 4, 6, 12]
  expect_same(SortedNumbers { numbers, found }, the_six())
}

test "one item, or none, takes no comparisons" {
  items = positions(each(0, 1))
  expect poset.sort_checked(items, (_, _) => panic("nothing should be compared")).order == items
}

data Unreadable { question: Int }

test "the comparison's own failure is passed on, whichever question it was" {
  stop = each(1..=21)
  var asked = 0
  expect poset.sort_checked([12, 2, 9, 2, 3, 4, 6], (a, b) => {
    asked += 1
    if asked >= stop { fail Unreadable { question: asked } }
    by_divisibility(a, b)
  }) fails Unreadable { question: stop }

  expect asked == stop
}

// The pairs that are compared as the `added` sets join a result for the `first`.
fn pairs_to_add(take found: poset.Poset, first: [Int], added: [Int]) -> List<(Int, Int)> {
  var items = copy first, pairs = List<(Int, Int)>()
  found.add(edit items, added, (a, b) => noted(edit pairs, a, b, by_inclusion))
  pairs
}

test "adding to a checked result skips just what adding to an ordinary one does" (
  first_sets: List<SmallSet>,
  added_sets: List<SmallSet>,
) {
  (first, added) = (first_sets.map(set => Int(set)), added_sets.map(set => Int(set)))
  expect pairs_to_add(poset.sort_checked(first, by_inclusion), first, added)
    == pairs_to_add(poset.sort(first, by_inclusion), first, added)
}
