// Splits the slots into the fewest chains, and picks one slot from each so that no two of those are
// comparable.
//
// Chains are kept as links from a slot to the next one up, so each extra link means one chain
// fewer. That makes this a maximum matching, which is found by Hopcroft and Karp's method. The
// survey that finds no way to add a link shows which slots to pick (Dilworth's and König's
// theorems).
//
// All of a group's slots are reached at the same step of a survey. So it's the groups that limit
// the steps and the rounds, however many slots they have.

part proofs/chains

import bitset { BitSet }
import ./slots { Slots, Tried }

// The chains are numbered from 0.
pub data SlotChains {
  chain_of: List<Size>,  // Each slot's chain.
  picks: List<Size>,     // Each chain's picked slot.
}

type Links {
  up: List<Size?>,    // For each slot, the next one up its chain.
  down: List<Size?>,  // For each slot, the next one down. One that has none is a bottom.
}

// Where the chains' tops could gain a link. A top can link to any greater slot. If that slot is
// already linked from below, its rival there would have to link elsewhere, and so on.
type Survey {
  steps: List<BitSet>,  // The groups that can be linked to, by how many rivals have to move first.
  reached: BitSet,      // All of those.
}

pub fn fewest_chains(slots: Slots) -> SlotChains {
  claim never panics
  claim terminates
  claim result.is_best_for(slots)

  var links = greedy_links(slots)
  loop {
    // The links are valid after every round, and each round joins at least two chains.
    invariant links.fit(slots)
    decreases links.chain_count()

    Survey { steps, reached } = survey(slots, links)
    bottoms = links.groups_with_bottoms(slots)
    if not reached.has_any(bottoms) { return number_chains(slots, links, reached) }

    links.add_links(slots, steps, bottoms)
  }
}

fn survey(slots: Slots, links: Links) -> Survey {
  proved require links.fit(slots)
  claim never panics
  claim terminates
  claim is_surveyed(slots, links, result.reached, [])
  claim result.steps.is_empty() or links.has_no_rival_in(slots, result.steps[result.steps.size - 1])
  claim are_steps(slots, links, result.steps) and is_union(result.reached, result.steps)

  var steps = List<BitSet>(), reached = BitSet.new(), movers = links.tops(slots)
  while not movers.is_empty() {
    invariant is_surveyed(slots, links, reached, movers)
    invariant are_steps(slots, links, steps) and is_union(reached, steps)
    invariant every low in movers { links.moves_at(slots, low, steps, steps.size) }

    // The search only stops at a step that holds no rival.
    invariant steps.is_empty()
      or not movers.is_empty()
      or links.has_no_rival_in(slots, steps[steps.size - 1])

    decreases (count_missing(reached, slots.starts.size), movers.size)

    spec reached_before = reached
    var step = all_above(slots, movers)
    step.remove_all(reached)
    reached.add_all(step)
    proof fewer_missing(reached_before, reached, slots.starts.size)
    movers = links.rivals_in(slots, step)
    steps.push(step)
  }

  Survey { steps, reached }
}

// One round of searches. They share what they've tried, so a round visits each slot only once.
fn Links.add_links(edit self, slots: Slots, steps: [BitSet], bottoms: BitSet) {
  proved require @fit(slots), steps.size > 0, @has_no_rival_in(slots, steps[steps.size - 1])
  proved require are_steps(slots, self, steps)
  claim never panics
  claim terminates
  claim @fit(slots)
  claim @chain_count() < (old self).chain_count() or (old self).has_no_bottom_in(slots, steps)

  var tried = Tried.new(slots)
  tops = @tops(slots)
  for done, top in tops {
    invariant @fit(slots) and tried.fits(slots) and @ends_at_bottoms(slots, steps, tried)
    invariant @chain_count() < (old self).chain_count()
      or (identical(self, old self)
        and @is_searched(slots, steps, tried, [])
        and every at in 0..done { is_spent(slots, tops[at], steps[0], tried) })

    @link_up(slots, top, steps, bottoms, edit tried)
  }

  proof if @chain_count() >= (old self).chain_count() {
    no_bottom_is_missed(slots, self, steps, tried)
  }
}

// The groups that are greater than any of these slots.
fn all_above(slots: Slots, lows: [Size]) -> BitSet {
  proved require every low in lows { low < slots.group_of.size }
  claim every high: Int {
    result.has(high) == any low in lows { slots.relation.above[slots.group_of[low]].has(high) }
  }

  var higher = BitSet.new()
  for low in lows { higher.add_all(slots.relation.above[slots.group_of[low]]) }

  higher
}

// Puts each slot on the most recent top that's below it. That leaves few links to search for.
fn greedy_links(slots: Slots) -> Links {
  claim result.fit(slots)

  // The groups that have tops, and how many each has, which are its first slots. A list of the
  // slots themselves would be slower to search, since each one's group would have to be looked up.
  var links = Links.new(slots.size()), top_groups = List<Size>(), top_counts = copy slots.counts
  for slot, group in slots.group_of {
    invariant every later in slot..slots.group_of.size { links.down[later] is none }
    invariant links.fit(slots) and top_counts.size == slots.counts.size
    invariant every low, count in top_counts { 0 < count <= slots.counts[low] }

    lesser = slots.relation.below[group]
    if top_groups.find_last_where(low => lesser.has(low)) is some(at) {
      low = top_groups[at]
      _ = links.link(slots.starts[low] + top_counts[low] - 1, slot)
      if top_counts[low] > 1 { top_counts[low] -= 1 } else { _ = top_groups.remove(at) }
    }

    if slot == slots.starts[group] { top_groups.push(group) }
  }

  links
}

fn Links.new(slot_count: Size) -> Links {
  unlinked: List<Size?> = List.filled(slot_count, none)
  Links { up: unlinked, down: unlinked }
}

// Links a slot up to a chain's bottom. Returns the slot that it was linked to before, if any, which
// is now a bottom itself.
fn Links.link(edit self, low: Size, bottom: Size) -> Size? {
  released = replace(edit @up[low], some(bottom))
  @down[bottom] = low
  if released is some(high) { @down[high] = none }

  released
}

// Returns the top slot of each chain. They're listed by their groups' numbers, and that decides
// which of the fewest chains are found.
fn Links.tops(self, slots: Slots) -> List<Size> {
  proved require @fit(slots)
  claim every top in result { top < @up.size and @up[top] is none }
  claim every slot in 0..@up.size {
    if @up[slot] is none { result.has(slot) }
  }

  var tops = List<Size>()
  for group, start in slots.starts {
    invariant every slot, other in slots.group_of {
      if other < group and @up[slot] is none { tops.has(slot) }
    }

    for slot in start..slots.end(group) {
      if @up[slot] is none { tops.push(slot) }
    }
  }

  tops
}

// The slots that are linked up to any of these groups.
fn Links.rivals_in(self, slots: Slots, groups: BitSet) -> List<Size> {
  proved require @fit(slots),
    every group: Int {
      if groups.has(group) { 0 <= group < slots.starts.size }
    }

  claim every rival in result {
    rival < @up.size and @up[rival] is some(high) and slots.is_in(high, groups)
  }

  claim every high in 0..@down.size {
    if slots.is_in(high, groups) and @down[high] is some(rival) { result.has(rival) }
  }

  var rivals = List<Size>()
  listed = groups.list()
  for done, group in listed {
    invariant every high, other in slots.group_of {
      if listed[..done].has(other) and @down[high] is some(rival) { rivals.has(rival) }
    }

    for slot in slots.starts[group]..slots.end(group) {
      if @down[slot] is some(rival) { rivals.push(rival) }
    }
  }

  rivals
}

fn Links.groups_with_bottoms(self, slots: Slots) -> BitSet {
  proved require @fit(slots)
  claim every group: Int {
    result.has(group)
      == any slot in 0..@down.size { slots.group_of[slot] == group and @down[slot] is none }
  }

  var groups = BitSet.new()
  for slot, group in slots.group_of {
    if @down[slot] is none { groups.add(group) }
  }

  groups
}

// Tries to link a chain's top to something greater, by following the survey's steps to a bottom.
// `bottoms` has the groups that had one when the round began.
fn Links.link_up(
  edit self,
  slots: Slots,
  top: Size,
  steps: [BitSet],
  bottoms: BitSet,
  edit tried: Tried,
) {
  proved require @fit(slots), tried.fits(slots), top < @up.size
  proved require @ends_at_bottoms(slots, steps, tried), are_apart(steps)
  claim never panics
  claim terminates
  claim @fit(slots) and tried.fits(slots) and @ends_at_bottoms(slots, steps, tried)
  claim @chain_count() <= (old self).chain_count()
  claim every high in 0..@down.size {
    if (old tried).has(slots, high) { tried.has(slots, high) }
  }

  // It adds a link, or else it has tried all that the top leads to.
  claim if (old @up)[top] is none and (old self).is_searched(slots, steps, old tried, []) {
    @chain_count() < (old self).chain_count()
      or (identical(self, old self)
        and @is_searched(slots, steps, tried, [])
        and is_spent(slots, top, steps[0], tried))
  }

  var path: List<Size> = [top]
  while path.last() is some(low) {
    // Each slot of the path could take over the next one's link.
    invariant @can_shift(slots, path) and tried.fits(slots)
    invariant every at in 1..path.size { @up[path[at]] is some(taken) and tried.has(slots, taken) }
    invariant path.size <= steps.size and @ends_at_bottoms(slots, steps, tried)
    invariant if path.is_empty() { is_spent(slots, top, steps[0], tried) } else { path[0] == top }

    invariant if (old self).is_searched(slots, steps, old tried, []) {
      @is_searched(slots, steps, tried, path)
    }

    decreases (tried.untried_count(), path.size)

    // The survey has a step after each one that holds a rival, so the path can't outrun the steps.
    greater = slots.relation.above[slots.group_of[low]]
    group = next_to_try(copy greater, steps[path.size - 1], tried.spent, bottoms) else {
      _ = path.pop()
      continue
    }

    high = tried.next_of(slots, group)
    rival = @down[high] else return @shift_links(path, high, proof_only(slots))
    path.push(rival)
  }
}

// Returns a candidate group that's in the step and isn't spent. One with a bottom is best, as that
// ends the search.
fn next_to_try(take candidates: BitSet, step: BitSet, spent: BitSet, bottoms: BitSet) -> Size? {
  claim if result is some(group) {
    (old candidates).has(group) and step.has(group) and not spent.has(group)
  }

  claim if result is none {
    every group: Int {
      if (old candidates).has(group) and step.has(group) { spent.has(group) }
    }
  }

  candidates.retain_all(step)
  candidates.remove_all(spent)
  if candidates.has_any(bottoms) { candidates.retain_all(bottoms) }
  candidates.first_from(0)
}

// Links the last slot of a path to a bottom, and each of the others to what the next one released.
fn Links.shift_links(edit self, path: [Size], bottom: Size, slots: ProofOnly<Slots>) {
  proved require @fit(slots), @can_shift(slots, path), bottom < @down.size, @down[bottom] is none
  proved require path.last() is some(last) and slots.is_less(last, bottom)
  claim never panics
  claim @fit(slots)
  claim @chain_count() == (old self).chain_count() - Int((old @up)[path[0]] is none)
  claim every slot in 0..@down.size {
    if slot != bottom and (old @down)[slot] is none { @down[slot] is none }
  }

  var high = bottom
  for at, low in reverse path {
    invariant @fit(slots) and high < @down.size and @down[high] is none
    invariant at == 0 or slots.is_less(path[at - 1], high)
    invariant every earlier in 1..at { @up[path[earlier]] == (old @up)[path[earlier]] }
    invariant @chain_count() == (old self).chain_count()
    invariant (@up[path[0]] is none) == ((old @up)[path[0]] is none)
    invariant high == bottom or (old @down)[high] is not none
    invariant every slot in 0..@down.size {
      if slot != bottom and (old @down)[slot] is none { @down[slot] is none }
    }

    high = @link(low, high) else return
  }
}

// Follows the links, and picks each chain's highest slot that the last survey didn't reach. The
// survey went on from that slot, so it reached all that's greater, and no other pick is.
fn number_chains(slots: Slots, links: Links, reached: BitSet) -> SlotChains {
  proved require links.fit(slots), is_surveyed(slots, links, reached, [])
  proved require every slot in 0..links.down.size {
    not slots.is_in(slot, reached) or links.down[slot] is not none
  }

  claim result.is_best_for(slots)

  var chain_of: List<Size> = List.filled(slots.size(), 0), picks = List<Size>()
  spec var tops = List<Size>()
  for slot, group in slots.group_of {
    invariant are_tops(slots, links, chain_of, tops, slot)
    invariant are_picks(slots, links, reached, chain_of, tops, picks, slot)

    if links.down[slot] is some(lower) {
      spec tops[chain_of[lower]] = slot
      chain_of[slot] = chain_of[lower]
      if not reached.has(group) { picks[chain_of[slot]] = slot }
    } else {
      chain_of[slot] = picks.size
      picks.push(slot)
      spec tops = tops + [slot]
    }
  }

  SlotChains { chain_of, picks }
}

// The slots of a chain are all comparable, and each chain has one pick, and no picks are.
pub spec fn SlotChains.is_best_for(self, slots: Slots) -> Bool {
  @chain_of.size == slots.group_of.size
    and (every chain in @chain_of { chain < @picks.size })
    and (every chain, pick in @picks { pick < @chain_of.size and @chain_of[pick] == chain })
    and (every a in @picks {
      every b in @picks { not slots.is_less(b, a) }
    })
    and every a in 0..@chain_of.size {
      every b in 0..@chain_of.size {
        if a != b and @chain_of[a] == @chain_of[b] { slots.is_less(b, a) or slots.is_less(a, b) }
      }
    }
}
