// Stacks the groups in layers.

import ./relation { Relation }

// Returns each group's layer, which is the first one above all the groups that are less than it.
pub fn layer_numbers(relation: Relation) -> List<Size> {
  claim result.size == relation.below.size and every layer in result { layer <= result.size }
  claim every group in 0..result.size { is_layer_of(relation, result, group) }
  claim every group in 0..result.size { fills_up_to(result, result[group]) }

  var layer_of: List<Size> = List.filled(relation.size(), 0)
  for done, group in relation.ascending {
    invariant every at in 0..done { is_layer_of(relation, layer_of, relation.ascending[at]) }
    invariant every layer in layer_of { layer <= done }

    layer_of[group] = layer_over(relation.below[group].list(), layer_of)
  }

  prove every group in 0..layer_of.size { fills_up_to(layer_of, layer_of[group]) } by {
    no_layer_is_skipped(relation, layer_of, group)
  }

  layer_of
}

// Returns the first layer that's above all of these groups.
fn layer_over(groups: [Size], layer_of: [Size]) -> Size {
  proved require every group in groups { group < layer_of.size }
  proved require every layer in layer_of { layer <= layer_of.size }
  claim every group in groups { layer_of[group] < result }
  claim result == 0 or any group in groups { layer_of[group] + 1 == result }

  var layer: Size = 0
  for group in groups { layer = max(layer, layer_of[group] + 1) }
  layer
}

pub spec fn is_layer_of(relation: Relation, layer_of: [Size], group: Int) -> Bool {
  require layer_of.size == relation.below.size, 0 <= group < layer_of.size

  lesser = relation.below[group]
  (every low in 0..layer_of.size {
    if lesser.has(low) { layer_of[low] < layer_of[group] }
  })
    and (layer_of[group] == 0
      or any low in 0..layer_of.size { lesser.has(low) and layer_of[low] + 1 == layer_of[group] })
}

// This layer and each one below it has a group.
pub spec fn fills_up_to(layer_of: [Size], top: Int) -> Bool {
  every layer in 0..top + 1 {
    any group in 0..layer_of.size { layer_of[group] == layer }
  }
}

proof fn no_layer_is_skipped(relation: Relation, layer_of: [Size], group: Int) {
  require layer_of.size == relation.below.size, 0 <= group < layer_of.size
  require every other in 0..layer_of.size { is_layer_of(relation, layer_of, other) }
  decreases layer_of[group]
  claim fills_up_to(layer_of, layer_of[group])

  if layer_of.find_where(layer => layer + 1 == layer_of[group]) is some(low) {
    no_layer_is_skipped(relation, layer_of, low)
  }
}
