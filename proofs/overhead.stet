// The whole proof of the overhead that README.md states, from a model's frequencies to the size of
// the output. Proofs have no logarithms, so each limit is stated for 2 to the power of a number of
// bits, where a sum becomes a product.

import ans { Encoder }
import leb128
import /src/format { all_blocks, block_size, block_state, block_words, state_size }
import /src/odds { Odds }
import /src/slots { Slots, slot_count }
import /src/state { State, empty_state, kept_part, pushed, spilled_bytes }
import ./message_odds { bytes_for, is_possible, slots_for }
import ./varints { count_is_short }

const byte_values: Int = 256

// The number of slots, times the 1 + 2^-15 that rounding can add to a state.
const padded_slot_count: Int = slot_count + (slot_count >> 15)

// Whether `bytes` has at most information + 88 + 0.007 * n bits, or 0.0011 * n for small totals.
// The information is log2(total_product / frequency_product).
pub spec fn is_within_overhead(bytes: [u8], message: [Odds?]) -> Bool {
  overhead = 88 + message.size * (if has_small_totals(message) { 11 } else { 70 }) / 10_000
  Int(2).power(8 * bytes.size) * frequency_product(message)
    <= Int(2).power(overhead) * total_product(message)
}

spec fn has_small_totals(message: [Odds?]) -> Bool {
  every each in message {
    if each is some(odds) { odds.total <= 65_536 }
  }
}

spec fn frequency_product(message: [Odds?]) -> Int {
  claim result >= 1

  if message.first() is some(some(odds)) {
    odds.frequency * frequency_product(message[1..])
  } else {
    1
  }
}

spec fn total_product(message: [Odds?]) -> Int {
  claim result >= 1

  if message.first() is some(some(odds)) { odds.total * total_product(message[1..]) } else { 1 }
}

pub proof fn stays_within_overhead(message: [Odds?]) {
  require is_possible(message)

  claim is_within_overhead(bytes_for(message), message)

  n = message.size
  is_small = has_small_totals(message)

  // Rounding grows the output by at most 1 + 1/share a symbol, which is a bit in each `period`.
  share = if is_small { 20_000 } else { 250 }
  period = if is_small { 10_000 } else { 170 }
  overhead = 88 + n * (if is_small { 11 } else { 70 }) / 10_000
  framing = leb128.encoding(n).size + 8 * n.ceil_div(65_536)
  words = bytes_for(message).size - framing
  rounding = n.ceil_div(period)

  words_are_near_information(message, share, words)
  if is_small { growth_is_bounded(20_000, 10_000) }

  // So all of the rounding costs no more than `rounding` bits.
  prove (share + 1).power(period) <= 2 * share.power(period)
  a_bit_each_period(share, period, n)
  count_is_short(n)

  // The count, the blocks' states and the rounding all fit in the overhead.
  prove 8 * framing + rounding <= overhead
  add_framing(
    words,
    framing,
    rounding,
    overhead,
    frequency_product(message),
    total_product(message),
  )
}

// The spilled words hold the information, and at most log2(1 + 1/share) more bits for each symbol.
proof fn words_are_near_information(message: [Odds?], share: Int, words: Int) {
  require is_possible(message), share == 250 or (share == 20_000 and has_small_totals(message))
  require words == all_blocks(slots_for(message)).size - 8 * message.size.ceil_div(65_536)

  claim Int(256).power(words) * frequency_product(message) * share.power(message.size)
    <= (share + 1).power(message.size) * total_product(message)

  slots = slots_for(message)
  blocks_are_short(slots)
  slots_are_fair(message, slots, share)
  cancel(
    Int(256).power(words),
    weight(slots),
    padded_slot_count.power(message.size),
    frequency_product(message) * share.power(message.size),
    (share + 1).power(message.size) * total_product(message),
  )
}

proof fn slots_are_fair(message: [Odds?], slots: [Slots], share: Int) {
  require slots.size == message.size
  require every i, each in message { each is some(odds) and slots[i] == odds.slots() }
  require share == 250 or (share == 20_000 and has_small_totals(message))

  claim padded_slot_count.power(message.size)
      * (frequency_product(message) * share.power(message.size))
    <= weight(slots) * ((share + 1).power(message.size) * total_product(message))

  if message.first() is some(some(odds)) {
    (rest, n) = (message[1..], message.size - 1)
    slots_are_fair(rest, slots[1..], share)
    products_are_ordered(
      padded_slot_count * odds.frequency * share,
      (slots[0].end - slots[0].start) * (share + 1) * odds.total,
      padded_slot_count.power(n) * (frequency_product(rest) * share.power(n)),
      weight(slots[1..]) * ((share + 1).power(n) * total_product(rest)),
    )
  }
}

// Next come the two costs of rounding, each by itself.

// A symbol gets at least 256/257 of its exact share of the slots, so rounding its frequency costs
// at most log2(257/256) bits. Each prediction's `slots_of` claims to give just these slots.
pub proof fn share_is_fair(odds: Odds) {
  claim 257 * (odds.slots().end - odds.slots().start) * odds.total
    >= 256 * odds.frequency * (1 << 32)
}

// Apart from the count and 8 bytes a block, a symbol with `size` slots takes at most
// log2((2^32 + 2^17) / size) bits of an encoder's output.
pub fn finished_size(encoder: Encoder) -> Size {
  spec count = encoder.message().size
  spec framing = leb128.encoding(count).size + 8 * count.ceil_div(65_536)

  claim Int(256).power(result - framing) * weight(encoder.message())
      <= Int(0x1_0002_0000).power(count) by {
    blocks_are_short(encoder.message())
  }

  encoder.finish().size
}

// Apart from the blocks' states, a symbol with `size` slots takes at most
// log2(2^32 / size) + log2(1 + 2^-15) bits.
proof fn blocks_are_short(message: [Slots]) {
  spec word_bytes = all_blocks(message).size - state_size * message.size.ceil_div(block_size)

  claim byte_values.power(word_bytes) * weight(message) <= padded_slot_count.power(message.size)

  if not message.is_empty() {
    size = min(message.size, block_size)
    (block, rest) = (message[..size], message[size..])
    block_bytes = block_words(block).size
    blocks_are_short(rest)
    words_are_short(block)
    weights_multiply(message, size)
    power_of_sum(byte_values, block_bytes, word_bytes - block_bytes)
    power_of_sum(padded_slot_count, block.size, rest.size)
  }
}

// The message's probability, times 2^32 for each symbol.
spec fn weight(message: [Slots]) -> Int {
  claim result >= 1

  if message.is_empty() { 1 } else { (message[0].end - message[0].start) * weight(message[1..]) }
}

proof fn words_are_short(block: [Slots]) {
  claim byte_values.power(block_words(block).size) * weight(block)
    <= padded_slot_count.power(block.size)

  block_grows_slowly(block)
}

proof fn block_grows_slowly(block: [Slots]) {
  claim block_state(block) * (byte_values.power(block_words(block).size) * weight(block))
    <= empty_state * padded_slot_count.power(block.size)

  if not block.is_empty() {
    (slots, rest) = (block[0], block[1..])
    spilled = spilled_bytes(block_state(rest), slots).size
    earlier = byte_values.power(block_words(rest).size) * weight(rest)
    block_grows_slowly(rest)
    push_grows_slowly(block_state(rest), slots)
    power_of_sum(byte_values, spilled, block_words(rest).size)
    products_are_ordered(
      block_state(block) * byte_values.power(spilled) * (slots.end - slots.start),
      block_state(rest) * padded_slot_count,
      earlier,
      earlier,
    )
  }
}

proof fn push_grows_slowly(state: State, slots: Slots) {
  claim pushed(state, slots) * byte_values.power(spilled_bytes(state, slots).size)
      * (slots.end - slots.start)
    <= state * padded_slot_count

  spilled = spilled_bytes(state, slots).size
  prove spilled == 0 or spilled == 2 or spilled == 4

  prove pushed(state, slots) * (slots.end - slots.start)
    <= kept_part(state, slots) * padded_slot_count
}

proof fn weights_multiply(message: [Slots], size: Int) {
  require 0 <= size <= message.size

  claim weight(message) == weight(message[..size]) * weight(message[size..])

  if size > 0 { weights_multiply(message[1..], size - 1) }
}

// The rest of this file is plain arithmetic.

// Growing by 1/share, n times over, comes to no more than 1 / (1 - n/share).
proof fn growth_is_bounded(share: Int, n: Int) {
  require 0 <= n <= share, share >= 1

  claim (share + 1).power(n) * (share - n) <= share.power(n) * share

  if n > 0 { growth_is_bounded(share, n - 1) }
}

proof fn a_bit_each_period(share: Int, period: Int, n: Int) {
  require share >= 1, period >= 1, n >= 0
  require (share + 1).power(period) <= 2 * share.power(period)

  claim (share + 1).power(n) <= Int(2).power(n.ceil_div(period)) * share.power(n)

  bits = n.ceil_div(period)
  spare = bits * period - n
  power_grows_with_base((share + 1).power(period), 2 * share.power(period), bits)
  power_of_product(2, share.power(period), bits)
  power_of_power(share + 1, period, bits)
  power_of_sum(share + 1, n, spare)
  power_of_sum(share, n, spare)
  power_grows_with_base(share, share + 1, spare)
}

proof fn add_framing(
  words: Int,
  framing: Int,
  rounding: Int,
  overhead: Int,
  frequencies: Int,
  totals: Int,
) {
  require words >= 0, framing >= 0, rounding >= 0, frequencies >= 1, totals >= 1
  require 8 * framing + rounding <= overhead
  require Int(256).power(words) * frequencies <= Int(2).power(rounding) * totals

  claim Int(2).power(8 * (words + framing)) * frequencies <= Int(2).power(overhead) * totals

  power_of_power(2, 8, words)
  power_of_sum(2, 8 * words, 8 * framing)
  power_of_sum(2, rounding, overhead - rounding)
  power_grows_with_exponent(2, 8 * framing, overhead - rounding)
}

proof fn cancel(factor: Int, low: Int, high: Int, a: Int, b: Int) {
  require factor >= 0, low >= 1, a >= 0, factor * low <= high, high * a <= low * b

  claim factor * a <= b
}

proof fn products_are_ordered(a: Int, above_a: Int, b: Int, above_b: Int) {
  require 0 <= a <= above_a, 0 <= b <= above_b

  claim a * b <= above_a * above_b
}
