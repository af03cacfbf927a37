// Which pairs are compared, and what's concluded about the rest.

import poset { Comparison, Inconsistent }
import random
import ./counting { comparison_count }
import ./samples {
  SmallSet, by_inclusion, contradictory, every_order, many_sets, positions, sparse_order,
}

data Question { first: Size, second: Size, answer: Comparison }

// Checks that every pair ends up right and that none is asked twice, and returns what was asked.
fn checked_questions(sets: [Int]) -> List<Question> {
  var questions = List<Question>(), pairs = Set<(Size, Size)>()
  found = poset.sort(positions(sets.size), (first, second) => {
    answer = by_inclusion(sets[first], sets[second])
    questions.push(Question { first, second, answer })
    answer
  })

  for Question { first, second, .. } in questions {
    expect first > second and pairs.add((first, second))
  }

  expect found.size() == sets.size
  for a in 0..sets.size {
    for b in 0..sets.size { expect found.compare(a, b) == by_inclusion(sets[a], sets[b]) }
  }

  questions
}

test "every pair is known, and none is asked twice" (sets: List<SmallSet>) {
  _ = checked_questions(sets.map(set => Int(set)))
}

test "the same holds of longer lists" { _ = checked_questions(many_sets(each(1, 2, 3))) }

test "nothing is asked that the earlier answers settle, in any order of up to four items" {
  orders = every_order(each(0..=4))
  for sets in orders {
    var possible = copy orders
    for Question { first, second, answer } in checked_questions(sets) {
      before = possible.size
      possible.retain(other => by_inclusion(other[first], other[second]) == answer)
      expect possible.size < before
    }

    expect possible == [sets]
  }
}

fn shuffled(count: Size) -> List<Size> {
  var numbers = positions(count), rng = random.new(1)
  rng.shuffle(edit numbers)
  numbers
}

test "a total order takes no more comparisons than a binary insertion sort" {
  numbers = each(positions(256), positions(256).reversed(), shuffled(256))
  expect comparison_count(numbers, (a, b) => Comparison.of(a <= b, a >= b)) <= 1793
}

test "separate chains take at most two binary searches each, for each item" {
  count = comparison_count(shuffled(765), (a, b) => {
    if a % 3 == b % 3 { Comparison.of(a <= b, a >= b) } else { :incomparable }
  })

  expect count <= 765 * 3 * 2 * 8
}

test "equal items take one comparison each, and incomparable ones need every pair" {
  expect comparison_count(positions(100), (_, _) => :equal) == 99
  expect comparison_count(positions(100), (_, _) => :incomparable) == 4950
}

test "an answer that contradicts earlier ones is reported" {
  expect poset.sort(positions(3), contradictory) fails Inconsistent {
    first: 2,
    second: 0,
    answer: :less,
  }
}

expect "{Inconsistent { first: 2, second: 0, answer: :less }}"
  == "comparing item 2 with item 0 gave less, which contradicts earlier comparisons"

test "any answers give a result that agrees with them, or Inconsistent" (
  answers: [Comparison; 28],
) {
  var questions = List<Question>()
  found = poset.sort(positions(8), (first, second) => {
    answer = answers[questions.size]
    questions.push(Question { first, second, answer })
    answer
  }) catch Inconsistent { first, second, answer } {
    expect questions.last() == Question { first, second, answer }
    return
  }

  for Question { first, second, answer } in questions {
    expect found.compare(first, second) == answer
  }
}

test "a comparison that's sometimes wrong causes no panic or hang, and loses no item" (seed: u64) {
  var rng = random.new(seed)
  sets = sparse_order(seed)
  found = poset.sort(sets, (a, b) => {
    if rng.below(300) == 0 { Comparison.all[rng.below(4)] } else { by_inclusion(a, b) }
  }) catch Inconsistent { .. } {
    return
  }

  everything = positions(sets.size)
  cover = found.cover()
  expect found.order.sorted() == everything
  expect found.layers().flat_map(layer => layer).sorted() == everything
  expect cover.chains.flat_map(chain => chain).sorted() == everything
  expect cover.chains.size == cover.incomparable.size
  for item in everything {
    expect found.just_above(item).all(high => found.just_below(high).has(item))
  }
}

data Unreadable { item: Size }

test "a comparison's own failure stops the sort" {
  expect poset.sort(positions(9), (a, _) => {
    if a >= 5 { fail Unreadable { item: a } }
    :incomparable
  }) fails Unreadable { item: 5 }
}

test "nothing more is asked after a failure, whichever question it was" {
  sets = many_sets(1)[..12]
  questions = checked_questions(sets)
  stop = each(0..questions.size)
  var asked = 0
  expect poset.sort(sets, (a, b) => {
    asked += 1
    if asked > stop { fail Unreadable { item: asked } }
    by_inclusion(a, b)
  }) fails Unreadable { item: stop + 1 }

  expect asked == stop + 1
}
