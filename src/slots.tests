test "thirds cover the slots with no gap" {
  expect Slots.of_frequency(0, 1, 3) == Slots { start: 0, end: 0x5555_5555 }
  expect Slots.of_frequency(1, 2, 3) == Slots { start: 0x5555_5555, end: 0x1_0000_0000 }
}

test "the rarest symbol has 256 slots" {
  expect Slots.of_frequency(each(0, 12_345, max_total - 1), 1, max_total).size() == 256
}

test "a slot is among the slots of its unit" (slot: Slot, total: Total) {
  expect Slots.of_frequency(unit_at(slot, total), 1, total).has(slot)
}
