// Takes a result's items to the slots that chains.stet works on, and back.

part of poset

// Equal items share a slot, and alike items have one each, in the input's order.
fn Poset.slots(self) -> Slots {
  claim never panics
  claim @has_slots(result)

  counts: List<Size> = List.filled_by(@members.size, group => {
    if @groups.bonds[group] == :alike { @members[group].size } else { 1 }
  })

  Slots.new(@groups.relation, counts)
}

fn Poset.slot_of(self, slots: Slots, item: Size) -> Size {
  proved require @has_slots(slots), item < @size()
  claim never panics
  claim @is_in_slot(slots, item, result)

  group = @groups.group_of[item]
  if @groups.bonds[group] != :alike { return slots.starts[group] }
  slots.starts[group] + @members[group].partition_point(other => other < item)
}

// The first of the items in a slot.
fn Poset.first_in(self, slots: Slots, slot: Size) -> Size {
  proved require @has_slots(slots), slot < slots.group_of.size
  claim never panics
  claim @is_in_slot(slots, result, slot)
  claim every earlier in 0..result { not @is_equal(earlier, result) }

  group = slots.group_of[slot]
  @members[group][slot - slots.starts[group]]
}
