part of poset

// Every group has an item, so an item lies between two others just when a group does.
proof fn neighbors_follow_groups(found: Poset) {
  claim every low, a in found.groups.group_of {
    every high, b in found.groups.group_of {
      found.is_next(low, high) == are_neighbors(found.groups.relation, a, b)
    }
  } by {
    pair_follows_groups(found, low, high)
  }
}

proof fn pair_follows_groups(found: Poset, low: Size, high: Size) {
  spec groups = found.groups

  require low < groups.group_of.size, high < groups.group_of.size

  claim found.is_next(low, high)
    == are_neighbors(groups.relation, groups.group_of[low], groups.group_of[high])

  unfold found.is_next(low, high)
  unfold are_neighbors(groups.relation, groups.group_of[low], groups.group_of[high])
  prove every group, leader in groups.leaders {
    found.is_less(low, leader) == groups.relation.below[group].has(groups.group_of[low])
      and found.is_less(leader, high) == groups.relation.below[groups.group_of[high]].has(group)
  }
}
