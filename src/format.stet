// The format, as proofs see it. A message is given as the slots of each of its symbols. Its bytes
// are the number of symbols as a varint, and then a block for each 65,536 of them. A block is its
// final state, followed by the words that it spilled, the latest first.

import leb128
import ./slots { Slots }
import ./state { State, empty_state, pushed, spilled_bytes }

pub const block_size = 1 << 16
pub const state_size = 8

pub spec fn message_bytes(message: [Slots]) -> [u8] {
  leb128.encoding(message.size) + all_blocks(message)
}

pub spec fn all_blocks(message: [Slots]) -> [u8] {
  claim result.size >= message.size.ceil_div(block_size) * state_size

  if message.is_empty() { return [] }
  size = min(message.size, block_size)
  block_bytes(message[..size]) + all_blocks(message[size..])
}

pub spec fn block_bytes(block: [Slots]) -> [u8] {
  big_endian_bytes(block_state(block), state_size) + block_words(block)
}

pub spec fn block_state(block: [Slots]) -> State {
  if block.is_empty() { empty_state } else { pushed(block_state(block[1..]), block[0]) }
}

pub spec fn block_words(block: [Slots]) -> [u8] {
  if block.is_empty() { return [] }
  spilled_bytes(block_state(block[1..]), block[0]) + block_words(block[1..])
}

// The bytes that a decoder has yet to read, if `message` is what's still to come, and the first
// `left` of those symbols are in a block whose state it has already read.
pub spec fn unread_bytes(message: [Slots], left: Int) -> [u8] {
  require 0 <= left <= message.size

  block_words(message[..left]) + all_blocks(message[left..])
}

pub proof fn one_more_block(message: [Slots], block: [Slots]) {
  require message.size % block_size == 0, 1 <= block.size <= block_size

  claim all_blocks(message + block) == all_blocks(message) + block_bytes(block)

  if not message.is_empty() { one_more_block(message[block_size..], block) }
}
