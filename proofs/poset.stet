part of poset

// Every group has an item, so an item lies between two others just when a group does.
proof fn neighbors_follow_groups(found: Poset) {
  claim every low, a in found.groups.group_of {
    every high, b in found.groups.group_of {
      found.is_next(low, high) == are_neighbors(found.groups.relation, a, b)
    }
  } by {
    pair_follows_groups(found, low, high)
  }
}

proof fn pair_follows_groups(found: Poset, low: Size, high: Size) {
  spec groups = found.groups

  require low < groups.group_of.size, high < groups.group_of.size

  claim found.is_next(low, high)
    == are_neighbors(groups.relation, groups.group_of[low], groups.group_of[high])

  prove every group, leader in groups.leaders {
    found.is_less(low, leader) == groups.relation.below[group].has(groups.group_of[low])
      and found.is_less(leader, high) == groups.relation.below[groups.group_of[high]].has(group)
  }
}

// A chain's items are all comparable, and they're taken from the order, so the chain ascends.
proof fn chains_follow_order(
  found: Poset,
  labels: [Size],
  places: [List<Size>],
  chains: [List<Size>],
) {
  require labels.size == found.order.size, are_buckets(places, labels, labels.size)
  require every j, b in found.order {
    every i, a in found.order {
      if labels[i] == labels[j] { found.is_at_most(a, b) or found.is_at_most(b, a) }
    }
  }

  require chains.size == places.size
  require every number, chain in chains {
    chain.size == places[number].size
      and every at in 0..chain.size { chain[at] == found.order[places[number][at]] }
  }

  claim found.are_chains(chains)

  prove every place, item in found.order { chains[labels[place]].has(item) }
}
