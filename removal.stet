// Takes items out of the groups, and keeps all that's known of the rest.

part of groups

// The groups of just the items at the `kept` positions, which close up. The leaders and the runs
// are those that a fresh sort would have, so what's asked later doesn't depend on the items that
// went.
internal fn Groups.keeping(self, kept: [Size]) -> Groups {
  proved require (every item in kept { item < @group_of.size }) and kept.all_distinct(item => item)
  claim result.group_of.size == kept.size
  claim every a, old_a in kept {
    every b, old_b in kept {
      result.is_at_most(a, b) == @is_at_most(old_a, old_b)
        and result.is_alike(a, b) == @is_alike(old_a, old_b)
    }
  }

  old_groups = kept.map(item => @group_of[item])
  numbers = Renumbering.new(@relation.size(), BitSet.of(old_groups))
  relation = @relation.renumbered(numbers)
  group_of =
    old_groups.map(group => numbers.new_of[group] else panic("a kept item's group is kept"))

  prove every group in 0..relation.below.size {
    any other in group_of { other == group }
  }

  leaders = find_leaders(group_of, relation.size())
  var by_leader: List<Size> = List.filled_by(leaders.size, group => group)
  by_leader.sort_by_int(group => leaders[group])
  runs = form_runs(relation, by_leader)

  // A group that's down to one item loses its bond.
  var bonds: List<Bond?> = List.filled(leaders.size, none)
  for item, group in group_of {
    if item != leaders[group] { bonds[group] = @bonds[old_groups[item]] }
  }

  Groups { relation, group_of, leaders, bonds, runs }
}

// Returns the first item of each group.
fn find_leaders(group_of: [Size], count: Size) -> List<Size> {
  proved require every group in group_of { group < count }
  claim result.size == count
  claim every item, group in group_of { result[group] <= item and group_of[result[group]] == group }

  var leaders: List<Size> = List.filled(count, 0)
  for item, group in reverse group_of { leaders[group] = item }

  leaders
}
