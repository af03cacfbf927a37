// Works out the order among items by comparing every pair, so that no contradiction goes unnoticed.

part of discovery

// Returns the same groups as `discover`, if one consistent order gives all the answers.
internal fn discover_checked<T, E>(items: [T], compare: fn(T, T) -> Comparison fails E) -> Groups {
  claim if succeeds { result.group_of.size == items.size and result.has_answers() }
  claim if succeeds { result.has_nothing_alike() }
  claim if is_consistent(items, compare) { succeeds and result.follows(items, compare) }
  claim before ask(_, later, earlier) {
    earlier < later and ask(first: later, second: earlier) never called
  }

  claim if succeeds { has_asked_all_below(items.size) and ask never failed }
  claim if succeeds {
    every ask(_, a, b) returned answer { says(items, compare, a, b, answer) }
  }

  var groups = Groups.new()
  for item in 0..items.size {
    invariant groups.group_of.size == item and groups.has_nothing_alike()
    invariant groups.has_answers() and has_asked_all_below(item) and ask never failed

    groups.add_checked(items, compare)
  }

  groups
}

// Compares the next item with each earlier one in turn.
fn Groups.add_checked<T, E>(edit self, items: [T], compare: fn(T, T) -> Comparison fails E) {
  spec was_right = is_consistent(items, compare) and (old self).follows(items, compare)
  spec truth = (old self).standings(items, compare)

  proved require @group_of.size < items.size, @has_nothing_alike()
  claim if succeeds {
    @group_of.size == old @group_of.size + 1 and @has_nothing_alike()
  }

  claim if succeeds { @has_answers() and @extends(old self) }
  claim if was_right { succeeds and @follows(items, compare) }
  claim before ask(_, later, earlier) {
    earlier < later and later == old @group_of.size and ask(second: earlier) never called
  }

  claim if succeeds {
    every earlier in 0..old @group_of.size {
      ask(first: old @group_of.size, second: earlier) called
    }
  }

  claim if succeeds {
    ask never failed and every ask(_, a, b) returned answer {
      a == old @group_of.size and says(items, compare, a, b, answer)
    }
  }

  proof if was_right { next_item_can_stand(self, items, compare) }
  first = @group_of.size
  var placement = Placement.new(@relation), equal_to: Size? = none
  for second, group in @group_of {
    invariant placement.fits(@relation)
    invariant if equal_to is some(own) { own < @leaders.size and placement.allows(own, :equal) }
    invariant equal_to is not none
      or every earlier in 0..second { not placement.is_open(@group_of[earlier]) }

    invariant every earlier in 0..second { ask(first: first, second: earlier) called }
    invariant ask never failed and every ask(_, a, b) returned answer {
      a == first
        and b < second
        and says(items, compare, a, b, answer)
        and answer == @known_answer(placement, equal_to, @group_of[b])
    }

    invariant if was_right {
      placement.is_true(truth, @relation) and if equal_to is some(own) { truth[own] == :equal }
    }

    // A group can only be open at its first item, which is the one that `ask_about` asks about.
    if equal_to is none and placement.is_open(group) {
      if @ask_about(group, edit placement, items, compare) == :equal { equal_to = group }
    } else {
      proof if was_right {
        known_answer_is_true(self, placement, equal_to, second, items, compare)
      }

      answer = ask(items, first, second, compare)
      if answer != @known_answer(placement, equal_to, group) {
        fail Inconsistent { first, second, answer }
      }
    }
  }

  if equal_to is some(own) {
    leader = @leaders[own]
    @join(leader, :equal)
    proof if was_right {
      joining_follows(old self, self, leader, :equal, items, compare)
    }
  } else {
    @add_group(placement)
    proof if was_right { new_group_follows(old self, self, placement, items, compare) }
  }
}

// How the next item has to stand to a group that isn't open, or to any once it's equal to one.
fn Groups.known_answer(self, placement: Placement, equal_to: Size?, group: Size) -> Comparison {
  proved require group < @leaders.size, equal_to is not some(own) or own < @leaders.size

  if equal_to is some(own) { return @relation.compare(own, group) }
  Comparison.of(placement.greater.has(group), placement.lesser.has(group))
}

// Every two of the items before `end` have been compared, the later one first.
pub spec fn has_asked_all_below(end: Size) -> Bool {
  every later in 0..end {
    every earlier in 0..later { ask(first: later, second: earlier) called }
  }
}
