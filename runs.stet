// Keeps the groups in runs, which are lists that ascend. One answer about the middle of a run
// settles much of it, so runs decide which pairs are compared. They needn't be the fewest.

import ./placement { Placement }
import ./relation { Relation }

// Puts a new group in the first run that still ascends with it, or else in a run of its own.
internal fn join_run(edit runs: List<List<Size>>, group: Size, placement: Placement) {
  claim is_in_a_run(runs, group)
  claim every other: Size {
    if is_in_a_run(old runs, other) { is_in_a_run(runs, other) }
  }

  for edit run in runs {
    at = run.partition_point(other => placement.lesser.has(other))
    if at == run.size or placement.greater.has(run[at]) {
      run.insert(at, group)
      return
    }
  }

  runs.push([group])
}

// Returns the runs that `join_run` would make of these groups, taken in this sequence. Filling one
// run at a time is much quicker, since a row of bits then says which groups still fit it.
internal fn form_runs(relation: Relation, take waiting: List<Size>) -> List<List<Size>> {
  proved require every group in waiting { group < relation.below.size }
  claim every group in old waiting { is_in_a_run(result, group) }

  var runs = List<List<Size>>()
  while waiting.first() is some(first) {
    invariant every group in waiting { group < relation.below.size }
    invariant every group in old waiting { is_in_a_run(runs, group) or waiting.has(group) }
    decreases waiting.size

    var run: List<Size> = [first], passed_over = List<Size>()
    var fitting = relation.comparable_with(first)
    for done, group in waiting[1..] {
      invariant every at in 0..done + 1 { run.has(waiting[at]) or passed_over.has(waiting[at]) }

      if fitting.has(group) {
        run.insert(run.partition_point(other => relation.is_less(other, group)), group)
        fitting.retain_all(relation.comparable_with(group))
      } else {
        passed_over.push(group)
      }
    }

    runs.push(run)
    waiting = passed_over
  }

  runs
}

pub spec fn is_in_a_run(runs: [List<Size>], group: Int) -> Bool {
  any run in runs {
    any member in run { member == group }
  }
}
