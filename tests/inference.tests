// Checks each question against a plain model of what the earlier answers leave possible.

import poset { Comparison, Inconsistent, Poset }
import random
import ./samples { SmallSet, by_inclusion, many_sets, positions, sorted, sparse_order }

// The answers so far. Some order agrees with them just if nothing that was denied follows from
// what was affirmed, since what was affirmed and all that follows from it is then such an order.
type Facts {
  at_most: List<List<Bool>>,  // Whether it follows that one item is at most another.
  denied: List<(Size, Size)>,  // The pairs whose first item was said not to be at most the second.
  contradiction: Inconsistent? = none,  // The answer that the earlier ones ruled out, if any.
}

fn Facts.new(count: Size) -> Facts {
  Facts { at_most: List.filled_by(count, a => List.filled_by(count, b => a == b)), denied: [] }
}

// What an answer says: whether its first item is at most its second, and the other way round.
table halves(answer: Comparison) -> (Bool, Bool) {
  :less         => (true, false)
  :greater      => (false, true)
  :equal        => (true, true)
  :incomparable => (false, false)
}

fn Facts.allows(self, a: Size, b: Size, answer: Comparison) -> Bool {
  (up, down) = halves(answer)
  if (not up and @at_most[a][b]) or (not down and @at_most[b][a]) { return false }

  @denied.all(((low, high)) => {
    not (up and @at_most[low][a] and @at_most[b][high])
      and not (down and @at_most[low][b] and @at_most[a][high])
  })
}

fn Facts.record(edit self, a: Size, b: Size, answer: Comparison) {
  (up, down) = halves(answer)
  if up { @affirm(a, b) } else { @denied.push((a, b)) }
  if down { @affirm(b, a) } else { @denied.push((b, a)) }
}

fn Facts.affirm(edit self, a: Size, b: Size) {
  highs = positions(@at_most.size).filter(high => @at_most[b][high])
  for edit row in @at_most {
    if row[a] {
      for high in highs { row[high] = true }
    }
  }
}

fn Facts.possible(self, a: Size, b: Size) -> List<Comparison> {
  Comparison.all.filter(answer => @allows(a, b, answer))
}

// Gives whatever `reply` says of a pair, given the answers that are possible, and holds that
// against the facts. Nothing may be asked after a contradiction.
fn Facts.answer(
  edit self,
  first: Size,
  second: Size,
  reply: fn([Comparison]) -> Comparison,
) -> Comparison {
  expect @contradiction is none

  possible = @possible(first, second)
  answer = reply(possible)
  if not possible.has(answer) { @contradiction = Inconsistent { first, second, answer } }
  @record(first, second, answer)
  answer
}

// Nothing was contradicted or guessed: the answers leave only one way for any two items to stand.
fn Facts.expect_to_settle(self, items: [Size], found: Poset) {
  expect @contradiction is none and found.size() == items.size
  for a in 0..items.size {
    for b in 0..a {
      expect @possible(items[a], items[b]) == [found.compare(a, b)]
    }
  }
}

// Draws one of the possible answers, except that this share of the time it draws any answer at all.
fn draw(edit rng: random.Rng, possible: [Comparison], wild_percent: Int) -> Comparison {
  if rng.below(100) < wild_percent { return Comparison.all[rng.below(4)] }
  possible[rng.below(possible.size)]
}

// Sorts `count` items by whatever `reply` says, given the pair and the answers that are possible.
fn check_questions(count: Size, reply: fn(Size, Size, [Comparison]) -> Comparison) {
  var facts = Facts.new(count)
  found = poset.sort(positions(count), (a, b) => facts.answer(a, b, possible => {
    expect possible.size > 1
    reply(a, b, possible)
  })) catch Inconsistent(reported) {
    expect facts.contradiction == reported
    return
  }

  facts.expect_to_settle(positions(count), found)
}

fn check_sets(sets: [Int]) {
  check_questions(sets.size, (a, b, _) => by_inclusion(sets[a], sets[b]))
}

test "a pair is asked only if the earlier answers leave it open" (sets: List<SmallSet>) {
  check_sets(sets.map(set => Int(set)))
}

test "the same holds of longer lists" {
  check_sets(each(many_sets(1)[..80].list(), sparse_order(1)))
}

test "the same holds of a comparison that makes up its order as it goes" (seed: u64) {
  var rng = random.new(seed)
  check_questions(20, (_, _, possible) => draw(edit rng, possible, wild_percent: 0))
}

test "Inconsistent is reported just when an answer contradicts the earlier ones" (seed: u64) {
  var rng = random.new(seed)
  check_questions(20, (_, _, possible) => draw(edit rng, possible, wild_percent: 10))
}

// Adds and removes at random, and checks each question against all the answers so far, including
// those about items that have gone. An item is its number in `facts`, which is never used again.
fn check_changes(seed: u64, wild_percent: Int) {
  var rng = random.new(seed), facts = Facts.new(32), items = List<Size>(), found = sorted([])
  for added in positions(32).chunks(1 + rng.below(4)) {
    if not items.is_empty() {
      found.remove(edit items, List.filled_by(rng.below(3), _ => rng.below(items.size)))
    }

    lengthened = items + added
    var learned = copy facts
    found.add(edit items, added, (a, b) => learned.answer(a, b, possible => {
      expect possible.size > 1 and added.has(a) and b < a
      draw(edit rng, possible, wild_percent)
    })) catch Inconsistent { first, second, answer } {
      // The failure names positions in the lengthened list.
      expect learned.contradiction
        == Inconsistent { first: lengthened[first], second: lengthened[second], answer }
      expect items + added == lengthened
      learned = facts
    }

    facts = learned
    facts.expect_to_settle(items, found)
  }
}

test "an addition asks nothing that's settled, and reports just the contradictions" (seed: u64) {
  check_changes(seed, wild_percent: each(0, 20))
}

// Holds a checked sort of `count` items to the model, whatever `reply` says.
fn check_every_pair(count: Size, reply: fn(Size, Size, [Comparison]) -> Comparison) {
  var facts = Facts.new(count), answers = Map<(Size, Size), Comparison>()
  items = positions(count)
  found = poset.sort_checked(items, (a, b) => {
    expect b < a and not answers.has((a, b))

    answer = facts.answer(a, b, possible => reply(a, b, possible))
    answers[(a, b)] = answer
    answer
  }) catch Inconsistent(reported) {
    expect facts.contradiction == reported
    return
  }

  expect facts.contradiction is none and answers.size == count * (count - 1) / 2
  for (a, b), answer in answers { expect found.compare(a, b) == answer }

  ordinary = poset.sort(items, (a, b) => answers.get((a, b)) else panic("every pair was asked"))
  expect found.order == ordinary.order and found.cover() == ordinary.cover()
}

test "a checked sort of four items asks every pair, or stops at the first contradiction" {
  for table in 0..4.pow(6) {
    check_every_pair(4, (a, b, _) => Comparison.all[(table >> (a * (a - 1) + 2 * b)) & 3])
  }
}

test "the same holds of more items, and a comparison that's seldom or never wrong" (seed: u64) {
  var rng = random.new(seed)
  wild_percent = each(0, 1, 10)
  check_every_pair(16, (_, _, possible) => draw(edit rng, possible, wild_percent))
}

test "the same holds of longer lists, with one answer changed or none" {
  sets = each(many_sets(1)[..70].list(), sparse_order(1))
  wrong: (Size, Size) = each((0, 0), (40, 39), (59, 0), (69, 66))
  check_every_pair(sets.size, (a, b, _) => {
    answer = by_inclusion(sets[a], sets[b])
    if (a, b) == wrong { Comparison.all[(Int(answer) + 1) % 4] } else { answer }
  })
}
