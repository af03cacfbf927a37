part of poset

// Every group has an item, so an item lies between two others just when a group does.
proof fn neighbors_follow_groups(found: Poset) {
  claim every low, a in found.groups.group_of {
    every high, b in found.groups.group_of {
      found.is_next(low, high) == are_neighbors(found.groups.relation, a, b)
    }
  } by {
    pair_follows_groups(found, low, high)
  }
}

proof fn pair_follows_groups(found: Poset, low: Size, high: Size) {
  spec groups = found.groups

  require low < groups.group_of.size, high < groups.group_of.size

  claim found.is_next(low, high)
    == are_neighbors(groups.relation, groups.group_of[low], groups.group_of[high])

  prove every group, leader in groups.leaders {
    found.is_less(low, leader) == groups.relation.below[group].has(groups.group_of[low])
      and found.is_less(leader, high) == groups.relation.below[groups.group_of[high]].has(group)
  }
}

// These are the slots that `Poset.slots` makes.
spec fn Poset.has_slots(self, slots: Slots) -> Bool {
  identical(slots.relation, @groups.relation) and every group, members in @members {
    slots.counts[group] == if @groups.bonds[group] == :alike { members.size } else { 1 }
  }
}

spec fn Poset.is_in_slot(self, slots: Slots, item: Size, slot: Size) -> Bool {
  opaque

  require @has_slots(slots)
  claim if result {
    item < @size() and slot < slots.group_of.size and slots.group_of[slot] == @groups.group_of[item]
  }

  item < @size() and slot < slots.group_of.size and {
    group = @groups.group_of[item]
    slots.group_of[slot] == group
      and (@groups.bonds[group] != :alike or @members[group][slot - slots.starts[group]] == item)
  }
}

// Each place of the order has the chain of its item's slot.
spec fn Poset.are_labels(self, slots: Slots, best: SlotChains, labels: [Size]) -> Bool {
  @has_slots(slots)
    and best.is_best_for(slots)
    and labels.size == @order.size
    and every place, item in @order {
      any slot in 0..slots.group_of.size {
        @is_in_slot(slots, item, slot) and labels[place] == best.chain_of[slot]
      }
    }
}

// Two items stand as their slots do, so the items' chains and picks are as good as the slots'.
proof fn chains_follow_slots(found: Poset, slots: Slots, best: SlotChains, labels: [Size]) {
  require found.are_labels(slots, best, labels)
  claim every j, b in found.order {
    every i, a in found.order {
      if labels[i] == labels[j] {
        found.is_at_most(a, b) or found.is_at_most(b, a)
      } else {
        not found.is_equal(a, b)
      }
    }
  }
}

proof fn picks_follow_slots(
  found: Poset,
  slots: Slots,
  best: SlotChains,
  labels: [Size],
  picks: [Size],
) {
  require found.are_labels(slots, best, labels), picks.size == best.picks.size
  require every chain, pick in picks { found.is_in_slot(slots, pick, best.picks[chain]) }
  claim found.are_incomparable(picks)
  claim every chain, pick in picks {
    any place, item in found.order { item == pick and labels[place] == chain }
  }
}

// A chain's items are all comparable, and they're taken from the order, so the chain ascends.
proof fn chains_follow_order(
  found: Poset,
  labels: [Size],
  places: [List<Size>],
  chains: [List<Size>],
) {
  require labels.size == found.order.size, are_buckets(places, labels, labels.size)
  require every j, b in found.order {
    every i, a in found.order {
      if labels[i] == labels[j] { found.is_at_most(a, b) or found.is_at_most(b, a) }
    }
  }

  require chains.size == places.size
  require every number, chain in chains {
    chain.size == places[number].size
      and every at in 0..chain.size { chain[at] == found.order[places[number][at]] }
  }

  require every j, b in found.order {
    every i, a in found.order {
      if found.is_equal(a, b) { labels[i] == labels[j] }
    }
  }

  claim found.are_chains(chains) and found.joins_ties(chains)
  claim every place, item in found.order { chains[labels[place]].has(item) }

  prove every place, item in found.order { chains[labels[place]].has(item) }
}
