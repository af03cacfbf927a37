// Stacks the groups in layers.

import ./relation { Relation }

// Returns each group's layer, which is the first one above all the groups that are less than it.
pub fn layer_numbers(relation: Relation) -> List<Size> {
  var layer_of: List<Size> = List.filled(relation.size(), 0)
  for group in relation.ascending {
    var layer: Size = 0
    for lower in relation.below[group].list() { layer = max(layer, layer_of[lower] + 1) }
    layer_of[group] = layer
  }

  layer_of
}
