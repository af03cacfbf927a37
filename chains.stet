// Splits the groups into the fewest chains, and picks one group from each so that no two of those
// are comparable.
//
// Chains are kept as links from a group to the next one up, so each extra link means one chain
// fewer. That makes this a maximum matching, and the search that fails to add a link shows which
// groups to pick (Dilworth's and König's theorems).

import bitset { BitSet }
import ./relation { Relation }

// The chains are numbered from 0.
pub data GroupChains {
  chain_of: List<Size>,  // Each group's chain.
  picks: List<Size>,     // Each chain's picked group.
}

// For each group, the next one up its chain and the next one down.
type Links { up: List<Size?>, down: List<Size?> }

// A search for one more link. It starts from each chain's top, which can link to any greater group.
// If that group is already linked from below, the group below would have to link elsewhere, so the
// search goes on from there.
type Search {
  reached: BitSet,     // The groups that could be given a new link from below.
  source: List<Size>,  // For each of those, where that link would come from.
  bottom: Size?,       // One of those that has no link from below yet, if there is one.
}

pub fn fewest_chains(relation: Relation) -> GroupChains {
  var links = greedy_links(relation)
  loop {
    search = search_from_tops(relation, links)
    bottom = search.bottom else return number_chains(relation, links, search.reached)
    links.reroute(search, bottom)
  }
}

// Puts each group on the most recent top that's below it. That leaves few links to search for.
fn greedy_links(relation: Relation) -> Links {
  unlinked: List<Size?> = List.filled(relation.size(), none)
  var links = Links { up: unlinked, down: unlinked }, tops = List<Size>()
  for group in relation.ascending {
    if tops.find_last_where(top => relation.is_less(top, group)) is some(at) {
      top = tops.remove(at)
      links.up[top] = group
      links.down[group] = top
    }

    tops.push(group)
  }

  links
}

fn search_from_tops(relation: Relation, links: Links) -> Search {
  var reached = BitSet.new(), source: List<Size> = List.filled(relation.size(), 0)
  var queue = relation.ascending.filter(group => links.up[group] is none), done = 0
  while done < queue.size {
    low = queue[done]
    var fresh = copy relation.above[low]
    fresh.remove_all(reached)
    for high in fresh.list() {
      reached.add(high)
      source[high] = low
      displaced = links.down[high] else return Search { reached, source, bottom: high }
      queue.push(displaced)
    }

    done += 1
  }

  Search { reached, source, bottom: none }
}

// Gives `bottom` its new link, then does the same for the group that lost one by that, and so on
// back to the top that the search started from.
fn Links.reroute(edit self, search: Search, bottom: Size) {
  var high = bottom
  loop {
    low = search.source[high]
    lost = @up[low]
    @up[low] = high
    @down[high] = low
    high = lost else return
    @down[high] = none
  }
}

// Follows the links, and picks each chain's highest group that the last search didn't reach. The
// search went on from that group, so it reached all that's greater, and no other pick is.
fn number_chains(relation: Relation, links: Links, reached: BitSet) -> GroupChains {
  var chain_of: List<Size> = List.filled(relation.size(), 0), picks = List<Size>()
  for group in relation.ascending {
    if links.down[group] is some(lower) {
      chain_of[group] = chain_of[lower]
      if not reached.has(group) { picks[chain_of[group]] = group }
    } else {
      chain_of[group] = picks.size
      picks.push(group)
    }
  }

  GroupChains { chain_of, picks }
}
