// Works out the order among items by comparing every pair, so that no contradiction goes unnoticed.

part of discovery

// Returns the same groups as `discover`, if one consistent order gives all the answers.
internal fn discover_checked<T, E>(items: [T], compare: fn(T, T) -> Comparison fails E) -> Groups {
  claim if succeeds { result.group_of.size == items.size and has_answers(result) }
  claim if succeeds { result.has_nothing_alike() }
  claim if is_consistent(items, compare) { succeeds and result.follows(items, compare) }
  claim before ask(_, later, earlier) { is_new_pair(0, later, earlier) }
  claim if succeeds { has_asked_all_below(items.size) and ask never failed }
  claim if succeeds {
    every ask(_, a, b) returned answer { says(items, compare, a, b, answer) }
  }

  var groups = Groups.new()
  for item in 0..items.size {
    invariant groups.group_of.size == item and groups.has_nothing_alike()
    invariant has_answers(groups) and has_asked_all_below(item) and ask never failed

    add_checked(edit groups, items, compare)
  }

  groups
}

// Compares the next item with each earlier one in turn.
fn add_checked<T, E>(edit groups: Groups, items: [T], compare: fn(T, T) -> Comparison fails E) {
  spec was_right = is_consistent(items, compare) and (old groups).follows(items, compare)
  spec truth = (old groups).standings(items, compare)

  proved require groups.group_of.size < items.size, groups.has_nothing_alike()
  claim if succeeds {
    groups.group_of.size == old groups.group_of.size + 1 and groups.has_nothing_alike()
  }

  claim if succeeds { has_answers(groups) and groups.extends(old groups) }
  claim if was_right { succeeds and groups.follows(items, compare) }
  claim before ask(_, later, earlier) {
    earlier < later and later == old groups.group_of.size and ask(second: earlier) never called
  }

  claim if succeeds {
    every earlier in 0..old groups.group_of.size {
      ask(first: old groups.group_of.size, second: earlier) called
    }
  }

  claim if succeeds {
    ask never failed and every ask(_, a, b) returned answer {
      a == old groups.group_of.size and says(items, compare, a, b, answer)
    }
  }

  proof if was_right { next_item_can_stand(groups, items, compare) }
  first = groups.group_of.size
  var placement = Placement.new(groups.relation), equal_to: Size? = none
  for second, group in groups.group_of {
    invariant placement.fits(groups.relation)
    invariant if equal_to is some(own) {
      own < groups.leaders.size and placement.allows(own, :equal)
    }

    invariant equal_to is not none
      or every earlier in 0..second { not placement.is_open(groups.group_of[earlier]) }

    invariant every earlier in 0..second { ask(first: first, second: earlier) called }
    invariant ask never failed and every ask(_, a, b) returned answer {
      a == first
        and b < second
        and says(items, compare, a, b, answer)
        and answer == known_answer(groups, placement, equal_to, groups.group_of[b])
    }

    invariant if was_right {
      placement.is_true(truth, groups.relation)
        and if equal_to is some(own) { truth[own] == :equal }
    }

    // A group can only be open at its first item, which is the one that `ask_about` asks about.
    if equal_to is none and placement.is_open(group) {
      if ask_about(groups, group, edit placement, items, compare) == :equal { equal_to = group }
    } else {
      proof if was_right {
        known_answer_is_true(groups, placement, equal_to, second, items, compare)
      }

      answer = ask(items, first, second, compare)
      if answer != known_answer(groups, placement, equal_to, group) {
        fail Inconsistent { first, second, answer }
      }
    }
  }

  if equal_to is some(own) {
    prove if was_right {
      groups.is_true_bond(groups.leaders[own], :equal, items, compare)
    }

    groups.join(groups.leaders[own], :equal, items, compare)
  } else {
    prove every group in 0..groups.leaders.size { not placement.is_open(group) }
    prove if was_right { groups.is_true_place(placement, items, compare) }
    groups.add_group(placement, items, compare)
  }
}

// How the next item has to stand to a group that isn't open, or to any once it's equal to one.
fn known_answer(groups: Groups, placement: Placement, equal_to: Size?, group: Size) -> Comparison {
  proved require group < groups.leaders.size, equal_to is not some(own) or own < groups.leaders.size

  if equal_to is some(own) { return groups.relation.compare(own, group) }
  Comparison.of(placement.greater.has(group), placement.lesser.has(group))
}
