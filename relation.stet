// The order among groups of equal or alike items. Groups are numbered from 0, with no gaps.

import bitset { BitSet }
import ./comparison { Comparison }
import ./renumbering { Renumbering }

// Both directions are stored, so that an inference either way is one operation on a row of bits.
pub type Relation {
  pub readonly below: List<BitSet> = [],    // For each group, all the groups that are less than it.
  pub readonly above: List<BitSet> = [],    // For each group, all the groups that are greater.
  pub readonly ascending: List<Size> = [],  // Every group, each after all that are less than it.
}
  claim @above.size == @below.size and @ascending.size == @below.size
  claim mirrors(@below, @above) and mirrors(@above, @below)
  claim is_transitive(@below)
  claim lists_each_once(@ascending, @below.size)
  claim every later in 0..@ascending.size {
    every earlier in 0..later + 1 { not @below[@ascending[earlier]].has(@ascending[later]) }
  }

pub fn Relation.new() -> Relation { Relation {} }

pub fn Relation.size(self) -> Size { @below.size }

internal fn Relation.is_less(self, low: Size, high: Size) -> Bool {
  proved require high < @below.size

  @below[high].has(low)
}

internal fn Relation.compare(self, a: Size, b: Size) -> Comparison {
  proved require a < @below.size, b < @below.size

  Comparison.of(a == b or @is_less(a, b), a == b or @is_less(b, a))
}

// The groups that are less than this one or greater.
internal fn Relation.comparable_with(self, group: Size) -> BitSet {
  proved require group < @below.size

  var others = copy @below[group]
  others.add_all(@above[group])
  others
}

// Adds a group, given all the groups that are less than it and all that are greater.
internal fn Relation.add(edit self, take lesser: BitSet, take greater: BitSet) {
  proved require is_closed(lesser, @below), is_closed(greater, @above)
  proved require @is_all_less(lesser, greater)
  claim @extends(old self, old lesser, old greater)

  group = @size()
  add_to_rows(edit @above, lesser, group)
  add_to_rows(edit @below, greater, group)

  at = @ascending.find_where(other => greater.has(other)) else @ascending.size
  @ascending.insert(at, group)
  @below.push(lesser)
  @above.push(greater)
}

fn add_to_rows(edit rows: List<BitSet>, chosen: BitSet, group: Size) {
  proved require every row: Int {
    if chosen.has(row) { 0 <= row < rows.size }
  }

  claim rows.size == old rows.size
  claim every row in 0..rows.size {
    every other: Int {
      rows[row].has(other) == ((old rows)[row].has(other) or (other == group and chosen.has(row)))
    }
  }

  listed = chosen.list()
  for done, next in listed {
    invariant every row in 0..rows.size {
      every other: Int {
        rows[row].has(other)
          == ((old rows)[row].has(other) or (other == group and listed[..done].has(row)))
      }
    }

    rows[next].add(group)
  }
}

// The order among just the groups that are kept, under their new numbers. The rows already hold all
// that was inferred, so nothing is lost with a group that came between two others.
internal fn Relation.renumbered(self, numbers: Renumbering) -> Relation {
  proved require numbers.new_of.size == @below.size
  claim are_renumbered(result.below, @below, numbers.old_of)

  var ascending = List<Size>()
  for done, group in @ascending {
    invariant every number in ascending {
      number < numbers.old_of.size and @rank(numbers.old_of[number]) < done
    }

    invariant every number, other in numbers.old_of {
      if @rank(other) < done {
        any at in 0..ascending.size { ascending[at] == number }
      }
    }

    invariant every j in 0..ascending.size {
      every i in 0..j {
        @rank(numbers.old_of[ascending[i]]) < @rank(numbers.old_of[ascending[j]])
      }
    }

    if numbers.new_of[group] is some(number) { ascending.push(number) }
  }

  proof has_full_size(ascending, numbers.old_of.size)
  Relation {
    below: renumber_rows(@below, numbers),
    above: renumber_rows(@above, numbers),
    ascending,
  }
}

fn renumber_rows(rows: [BitSet], numbers: Renumbering) -> List<BitSet> {
  proved require numbers.new_of.size == rows.size
  claim are_renumbered(result, rows, numbers.old_of)

  numbers.old_of.map(group => numbers.of_set(rows[group]))
}

// The rows say of each two groups just what those `before` said of their old numbers.
pub spec fn are_renumbered(rows: [BitSet], before: [BitSet], old_of: [Size]) -> Bool {
  rows.size == old_of.size and every a, group in old_of {
    group < before.size and every b: Int {
      rows[a].has(b) == (0 <= b < old_of.size and before[group].has(old_of[b]))
    }
  }
}

// Each group in a row has that row's group in its own opposite row.
spec fn mirrors(rows: [BitSet], opposite: [BitSet]) -> Bool {
  every a in 0..rows.size {
    every b: Int {
      if rows[a].has(b) { 0 <= b < opposite.size and opposite[b].has(a) }
    }
  }
}

spec fn is_transitive(rows: [BitSet]) -> Bool {
  every a in 0..rows.size {
    every b in 0..rows.size {
      every c in 0..rows.size {
        if rows[a].has(b) and rows[b].has(c) { rows[a].has(c) }
      }
    }
  }
}

// The list has each number from 0 up to `count`, once, and nothing else.
pub spec fn lists_each_once(numbers: [Size], count: Int) -> Bool {
  (every number in numbers { number < count })
    and (every number in 0..count {
      any at in 0..numbers.size { numbers[at] == number }
    })
    and every j in 0..numbers.size {
      every i in 0..j { numbers[i] != numbers[j] }
    }
}

pub proof fn has_full_size(numbers: [Size], count: Size) {
  require lists_each_once(numbers, count)
  claim numbers.size == count

  pigeonhole_in_range(numbers, number => number, 0, count)
  pigeonhole(range_list(0, count), number => number, numbers.map(number => Int(number)))
}

// The set has only groups, and has the whole row of each.
pub spec fn is_closed(set: BitSet, rows: [BitSet]) -> Bool {
  (every a: Int {
    if set.has(a) { 0 <= a < rows.size }
  })
    and every a in 0..rows.size {
      every b in 0..rows.size {
        if set.has(a) and rows[a].has(b) { set.has(b) }
      }
    }
}

pub spec fn Relation.is_all_less(self, lows: BitSet, highs: BitSet) -> Bool {
  every high in 0..@below.size {
    every low in 0..@below.size {
      if lows.has(low) and highs.has(high) { @below[high].has(low) }
    }
  }
}

// The relation has one more group than before, between these others, and nothing else has changed.
pub spec fn Relation.extends(self, before: Relation, lesser: BitSet, greater: BitSet) -> Bool {
  added = before.below.size
  @below.size == added + 1
    and (every high in 0..added {
      every low in 0..added { @below[high].has(low) == before.below[high].has(low) }
    })
    and every other in 0..added {
      @below[added].has(other) == lesser.has(other)
        and @below[other].has(added) == greater.has(other)
    }
}

// Where a group is in `ascending`, which lets a proof go through the groups from the lowest up.
pub spec fn Relation.rank(self, group: Int) -> Int {
  opaque

  require 0 <= group < @below.size
  claim 0 <= result < @ascending.size and @ascending[result] == group

  @ascending.find_where(other => other == group) else -1
}
