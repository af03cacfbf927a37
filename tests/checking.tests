// The checked sort, which compares every pair.

import poset { Comparison, Inconsistent }

type Job = docs | build | test | fetch

const jobs: List<Job> = [:docs, :build, :test, :fetch]

table needs_directly(job: Job, other: Job) -> Bool {
  :docs or :build | :fetch => true
  :test           | :build => true
  _               | _      => false
}

fn by_direct_need(a: Job, b: Job) -> Comparison {
  Comparison.of(needs_directly(b, a), needs_directly(a, b))
}

test "jobs that are compared by what they need directly are refused" {
  expect poset.sort(jobs, by_direct_need) fails Inconsistent {
    first: 3,
    second: 2,
    answer: :incomparable,
  }
}

fn roughly(a: Int, b: Int) -> Comparison { Comparison.of(a <= b + 1, a >= b - 1) }

test "numbers that are called equal when they're within 1 are refused" {
  numbers: List<Int> = each([10, 11, 12, 9].list(), [10, 11, 12].list())
  expect poset.sort(numbers, roughly) fails Inconsistent { .. }
}
