// Proves that the coder wastes almost nothing. Proofs have no logarithms, so each limit is stated
// for 2 to the power of a number of bits, where a sum becomes a product.

import ./format { all_blocks, block_size, block_state, block_words, state_size }
import ./slots { Slots, slot_count }
import ./state { State, empty_state, kept_part, pushed, spilled_bytes }

const byte_values: Int = 256

// The number of slots, times the 1 + 2^-15 that rounding can add to a state.
pub const padded_slot_count: Int = slot_count + (slot_count >> 15)

// Apart from the blocks' states, a symbol with `size` slots takes at most
// log2(2^32 / size) + log2(1 + 2^-15) bits.
pub proof fn blocks_are_short(message: [Slots]) {
  spec word_bytes = all_blocks(message).size - state_size * message.size.ceil_div(block_size)

  claim byte_values.power(word_bytes) * weight(message) <= padded_slot_count.power(message.size)

  if not message.is_empty() {
    size = min(message.size, block_size)
    (block, rest) = (message[..size], message[size..])
    block_bytes = block_words(block).size
    blocks_are_short(rest)
    words_are_short(block)
    weights_multiply(message, size)
    power_of_sum(byte_values, block_bytes, word_bytes - block_bytes)
    power_of_sum(padded_slot_count, block.size, rest.size)
  }
}

// The message's probability, times 2^32 for each symbol.
pub spec fn weight(message: [Slots]) -> Int {
  claim result >= 1

  if message.is_empty() { 1 } else { (message[0].end - message[0].start) * weight(message[1..]) }
}

proof fn words_are_short(block: [Slots]) {
  claim byte_values.power(block_words(block).size) * weight(block)
    <= padded_slot_count.power(block.size)

  block_grows_slowly(block)
}

proof fn block_grows_slowly(block: [Slots]) {
  claim block_state(block) * (byte_values.power(block_words(block).size) * weight(block))
    <= empty_state * padded_slot_count.power(block.size)

  if not block.is_empty() {
    (slots, rest) = (block[0], block[1..])
    spilled = spilled_bytes(block_state(rest), slots).size
    earlier = byte_values.power(block_words(rest).size) * weight(rest)
    block_grows_slowly(rest)
    push_grows_slowly(block_state(rest), slots)
    power_of_sum(byte_values, spilled, block_words(rest).size)
    products_are_ordered(
      block_state(block) * byte_values.power(spilled) * (slots.end - slots.start),
      block_state(rest) * padded_slot_count,
      earlier,
      earlier,
    )
  }
}

proof fn push_grows_slowly(state: State, slots: Slots) {
  claim pushed(state, slots) * byte_values.power(spilled_bytes(state, slots).size)
      * (slots.end - slots.start)
    <= state * padded_slot_count

  spilled = spilled_bytes(state, slots).size
  prove spilled == 0 or spilled == 2 or spilled == 4

  prove pushed(state, slots) * (slots.end - slots.start)
    <= kept_part(state, slots) * padded_slot_count
}

proof fn weights_multiply(message: [Slots], size: Int) {
  require 0 <= size <= message.size

  claim weight(message) == weight(message[..size]) * weight(message[size..])

  if size > 0 { weights_multiply(message[1..], size - 1) }
}

pub proof fn products_are_ordered(a: Int, above_a: Int, b: Int, above_b: Int) {
  require 0 <= a <= above_a, 0 <= b <= above_b

  claim a * b <= above_a * above_b
}
