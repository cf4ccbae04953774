test "a symbol with half of the slots doubles the state" {
  var spilled = List<u16>()
  expect push(1 << 47, Slots { start: 0, end: 1 << 31 }, edit spilled) == 1 << 48
  expect spilled == []
}

test "a certain symbol leaves the state alone" (state: State) {
  var spilled = List<u16>()
  expect push(state, Slots { start: 0, end: slot_count }, edit spilled) == state
  expect spilled == []
}

fn check_pop_undoes_push(state: State, slots: Slots) {
  var spilled = List<u16>(), bytes = List<u8>(), at: Size = 0
  pushed = push(state, slots, edit spilled)
  for word in reverse spilled { bytes.put_be16(word) }
  expect pop(pushed, slots, bytes, edit at) == state
  expect at == bytes.size
  if not spilled.is_empty() { expect pop(pushed, slots, bytes, edit at) is none }
}

test "pop undoes push" (state: State, slots: Slots) { check_pop_undoes_push(state, slots) }

test "pop undoes push on either side of spilling one word, or two" {
  size = each(1, 256, 1 << 16, 1 << 24)
  state = each(1 << 47, (1 << 55) - 1, 1 << 55, Int.max_value())
  check_pop_undoes_push(state, Slots { start: slot_count - size, end: slot_count })
}
