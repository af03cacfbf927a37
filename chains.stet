// Splits the groups into the fewest chains, and picks one group from each so that no two of those
// are comparable.
//
// Chains are kept as links from a group to the next one up, so each extra link means one chain
// fewer. That makes this a maximum matching, which is found by Hopcroft and Karp's method. The
// survey that finds no way to add a link shows which groups to pick (Dilworth's and König's
// theorems).

part proofs/chains

import bitset { BitSet }
import ./relation { Relation }

// The chains are numbered from 0.
pub data GroupChains {
  chain_of: List<Size>,  // Each group's chain.
  picks: List<Size>,     // Each chain's picked group.
}

type Links {
  up: List<Size?>,    // For each group, the next one up its chain.
  down: List<Size?>,  // For each group, the next one down.
  bottoms: BitSet,    // The groups that have no link down.
}

// Where the chains' tops could gain a link. A top can link to any greater group. If that group is
// already linked from below, its rival there would have to link elsewhere, and so on.
type Survey {
  steps: List<BitSet>,  // The groups that can be linked to, by how many rivals have to move first.
  reached: BitSet,      // All of those.
}

pub fn fewest_chains(relation: Relation) -> GroupChains {
  claim never panics
  claim terminates
  claim result.is_best_for(relation)

  var links = greedy_links(relation)
  loop {
    // The links are valid after every round, and each round joins at least two chains.
    invariant links.fit(relation)
    decreases links.chain_count()

    Survey { steps, reached } = survey(relation, links)
    if not reached.has_any(links.bottoms) { return number_chains(relation, links, reached) }

    links.add_links(relation, steps)
  }
}

fn survey(relation: Relation, links: Links) -> Survey {
  proved require links.fit(relation)
  claim never panics
  claim terminates
  claim is_surveyed(relation, links, result.reached, [])
  claim result.steps.is_empty() or links.ends_at_bottoms(result.steps, BitSet.new())
  claim are_steps(relation, links, result.steps) and is_union(result.reached, result.steps)

  var steps = List<BitSet>(), reached = BitSet.new(), movers = links.tops()
  while not movers.is_empty() {
    invariant is_surveyed(relation, links, reached, movers)
    invariant are_steps(relation, links, steps) and is_union(reached, steps)
    invariant every low in movers { links.moves_at(low, steps, steps.size) }

    // The search only stops at a step that holds no rival.
    invariant steps.is_empty() or every high in 0..links.down.size {
      if steps[steps.size - 1].has(high) and links.down[high] is not none { not movers.is_empty() }
    }

    decreases (count_missing(reached, relation.size()), movers.size)

    spec reached_before = reached
    var step = all_above(relation, movers)
    step.remove_all(reached)
    reached.add_all(step)
    proof fewer_missing(reached_before, reached, relation.size())
    movers = step.list().filter_map(high => links.down[high])
    prove every high in 0..links.down.size {
      if step.has(high) and links.down[high] is some(rival) { movers.has(rival) }
    }

    steps.push(step)
  }

  Survey { steps, reached }
}

// One round of searches. They share what they've tried, so a round visits each group only once.
fn Links.add_links(edit self, relation: Relation, steps: [BitSet]) {
  proved require @fit(relation), @ends_at_bottoms(steps, BitSet.new())
  proved require are_steps(relation, self, steps)
  claim never panics
  claim terminates
  claim @fit(relation)
  claim @chain_count() < (old self).chain_count() or (old self).has_no_bottom_in(steps)

  var tried = BitSet.new()
  tops = @tops()
  for done, top in tops {
    invariant @fit(relation) and @ends_at_bottoms(steps, tried)
    invariant @chain_count() < (old self).chain_count()
      or (identical(self, old self)
        and @is_searched(relation, steps, tried, [])
        and every at in 0..done { is_spent(relation, tops[at], steps[0], tried) })

    @link_up(relation, top, steps, edit tried)
  }

  proof if @chain_count() >= (old self).chain_count() {
    no_bottom_is_missed(relation, self, steps, tried)
  }
}

fn all_above(relation: Relation, groups: [Size]) -> BitSet {
  proved require every group in groups { group < relation.above.size }
  claim every high: Int {
    result.has(high) == any group in groups { relation.above[group].has(high) }
  }

  var higher = BitSet.new()
  for low in groups { higher.add_all(relation.above[low]) }

  higher
}

// Puts each group on the most recent top that's below it. That leaves few links to search for.
fn greedy_links(relation: Relation) -> Links {
  claim result.fit(relation)

  var links = Links.new(relation.size()), tops = List<Size>()
  for done, group in relation.ascending {
    invariant every at in done..relation.ascending.size {
      links.down[relation.ascending[at]] is none
    }

    if tops.find_last_where(top => relation.is_less(top, group)) is some(at) {
      _ = links.link(tops.remove(at), group)
    }

    tops.push(group)
  }

  links
}

fn Links.new(group_count: Size) -> Links {
  unlinked: List<Size?> = List.filled(group_count, none)
  Links { up: unlinked, down: unlinked, bottoms: BitSet.new().complement(group_count) }
}

// Links a group up to a chain's bottom. Returns the group that it was linked to before, if any,
// which is now a bottom itself.
fn Links.link(edit self, low: Size, bottom: Size) -> Size? {
  released = replace(edit @up[low], some(bottom))
  @down[bottom] = low
  @bottoms.remove(bottom)
  if released is some(high) {
    @down[high] = none
    @bottoms.add(high)
  }

  released
}

fn Links.tops(self) -> List<Size> {
  claim every top in result { top < @up.size and @up[top] is none }
  claim every group in 0..@up.size {
    if @up[group] is none { result.has(group) }
  }

  var tops = List<Size>()
  for group, next in @up {
    if next is none { tops.push(group) }
  }

  tops
}

// Tries to link a chain's top to something greater, by following the survey's steps to a bottom.
fn Links.link_up(edit self, relation: Relation, top: Size, steps: [BitSet], edit tried: BitSet) {
  proved require @fit(relation), top < @up.size, @ends_at_bottoms(steps, tried)
  claim never panics
  proved require are_apart(steps)
  claim terminates
  claim @fit(relation) and @ends_at_bottoms(steps, tried)
  claim @chain_count() <= (old self).chain_count()
  claim every high: Int {
    if (old tried).has(high) { tried.has(high) }
  }

  // It adds a link, or else it has tried all that the top leads to.
  claim if (old @up)[top] is none and (old self).is_searched(relation, steps, old tried, []) {
    @chain_count() < (old self).chain_count()
      or (identical(self, old self)
        and @is_searched(relation, steps, tried, [])
        and is_spent(relation, top, steps[0], tried))
  }

  var path: List<Size> = [top]
  while path.last() is some(low) {
    // Each group of the path could take over the next one's link.
    invariant @can_shift(relation, path)
    invariant every at in 1..path.size { @up[path[at]] is some(taken) and tried.has(taken) }
    invariant path.size <= steps.size and @ends_at_bottoms(steps, tried)
    invariant if path.is_empty() {
      is_spent(relation, top, steps[0], tried)
    } else {
      path[0] == top
    }

    invariant if (old self).is_searched(relation, steps, old tried, []) {
      @is_searched(relation, steps, tried, path)
    }

    decreases (count_missing(tried, @up.size), path.size)

    // The survey has a step after each one that holds a rival, so the path can't outrun the steps.
    high = @next_to_try(copy relation.above[low], steps[path.size - 1], tried) else {
      _ = path.pop()
      continue
    }

    spec tried_before = tried
    tried.add(high)
    proof fewer_missing(tried_before, tried, @up.size)
    rival = @down[high] else return @shift_links(path, high, proof_only(relation))
    path.push(rival)
  }
}

// Returns a candidate that's in the step and hasn't been tried. A bottom is best, as it ends the
// search.
fn Links.next_to_try(self, take candidates: BitSet, step: BitSet, tried: BitSet) -> Size? {
  claim if result is some(high) {
    (old candidates).has(high) and step.has(high) and not tried.has(high)
  }

  claim if result is none {
    every high: Int {
      if (old candidates).has(high) and step.has(high) { tried.has(high) }
    }
  }

  candidates.retain_all(step)
  candidates.remove_all(tried)
  if candidates.has_any(@bottoms) { candidates.retain_all(@bottoms) }
  candidates.first_from(0)
}

// Links the last group of a path to a bottom, and each of the others to what the next one released.
fn Links.shift_links(edit self, path: [Size], bottom: Size, relation: ProofOnly<Relation>) {
  proved require @fit(relation),
    @can_shift(relation, path),
    bottom < @down.size,
    @down[bottom] is none
  proved require path.last() is some(last) and relation.below[bottom].has(last)
  claim never panics
  claim @fit(relation)
  claim @chain_count() == (old self).chain_count() - Int((old @up)[path[0]] is none)
  claim every group in 0..@down.size {
    if group != bottom and (old @down)[group] is none { @down[group] is none }
  }

  var high = bottom
  for at, low in reverse path {
    invariant @fit(relation) and high < @down.size and @down[high] is none
    invariant at == 0 or relation.below[high].has(path[at - 1])
    invariant every earlier in 1..at { @up[path[earlier]] == (old @up)[path[earlier]] }
    invariant @chain_count() == (old self).chain_count()
    invariant (@up[path[0]] is none) == ((old @up)[path[0]] is none)
    invariant high == bottom or (old @down)[high] is not none
    invariant every group in 0..@down.size {
      if group != bottom and (old @down)[group] is none { @down[group] is none }
    }

    high = @link(low, high) else return
  }
}

// Follows the links, and picks each chain's highest group that the last survey didn't reach. The
// survey went on from that group, so it reached all that's greater, and no other pick is.
fn number_chains(relation: Relation, links: Links, reached: BitSet) -> GroupChains {
  proved require links.fit(relation), is_surveyed(relation, links, reached, [])
  proved require every group: Int { not (reached.has(group) and links.bottoms.has(group)) }
  claim result.is_best_for(relation)

  var chain_of: List<Size> = List.filled(relation.size(), 0), picks = List<Size>()
  spec var tops = List<Size>()
  for done, group in relation.ascending {
    invariant are_tops(relation, links, chain_of, tops, done)
    invariant are_picks(relation, links, reached, chain_of, tops, picks, done)

    if links.down[group] is some(lower) {
      spec tops[chain_of[lower]] = group
      chain_of[group] = chain_of[lower]
      if not reached.has(group) { picks[chain_of[group]] = group }
    } else {
      chain_of[group] = picks.size
      picks.push(group)
      spec tops = tops + [group]
    }
  }

  GroupChains { chain_of, picks }
}

// The groups of a chain are all comparable, and each chain has one pick, and no picks are.
pub spec fn GroupChains.is_best_for(self, relation: Relation) -> Bool {
  @chain_of.size == relation.below.size
    and (every chain in @chain_of { chain < @picks.size })
    and (every chain, pick in @picks { pick < @chain_of.size and @chain_of[pick] == chain })
    and (every a in @picks {
      every b in @picks { not relation.below[a].has(b) }
    })
    and every a in 0..@chain_of.size {
      every b in 0..@chain_of.size {
        if a != b and @chain_of[a] == @chain_of[b] {
          relation.below[a].has(b) or relation.below[b].has(a)
        }
      }
    }
}
