// One step of rANS, in each direction. The state is a number that works as a stack: pushing a
// symbol of probability p multiplies it by about 1/p, and popping gives the symbol and the earlier
// state back. Its low bits are spilled in 16-bit words to keep it within 63 bits.

import ./slots { Slot, Slots, slot_bits, slot_count }

const word_bits = 16

// The state is at least 2^15 times the number of slots, so the rounding in a push costs less than
// log2(1 + 2^-15) bits.
pub const empty_state = 1 << 47

pub type State = Int where it >= empty_state

// Returns the state with a symbol on top, and adds the words that had to make room to `spilled`.
pub inline fn push(state: State, slots: Slots, edit spilled: List<u16>) -> State {
  claim result == pushed(state, slots)
  claim latest_first(spilled) == spilled_bytes(state, slots) + latest_first(old spilled)

  size = slots.size()
  var kept: Int = state
  while (kept >> (63 - slot_bits)) >= size {
    invariant 0 <= kept and kept_part(kept, slots) == kept_part(state, slots)
    invariant spilled_bytes(kept, slots) + latest_first(spilled)
      == spilled_bytes(state, slots) + latest_first(old spilled)

    spilled.push(u16.wrap(kept))
    kept >>= word_bits
  }

  // This is kept / size * slot_count + kept % size + start, with one division.
  kept / size * (slot_count - size) + kept + slots.start
}

// One of the slots of the symbol that's on top.
pub fn top_slot(state: State) -> Slot { state % slot_count }

// Undoes a push, given the slots of the symbol on top. It reads the spilled words from `bytes`, the
// latest first, and moves `at` past them. It returns none if they run out.
pub inline fn pop(state: State, slots: Slots, bytes: [u8], edit at: Size) -> State? {
  require slots.has(top_slot(state))

  var kept = (state >> slot_bits) * slots.size() + (top_slot(state) - slots.start)
  while kept < empty_state {
    kept = (kept << word_bits) + Int(try bytes.be16(at))
    at += 2
  }

  kept
}

// The rest of this file is only for proofs.

pub spec fn pushed(state: State, slots: Slots) -> State {
  kept = kept_part(state, slots)
  size = slots.end - slots.start
  prove 1 << 15 <= kept / size < 1 << 31
  kept / size * slot_count + kept % size + slots.start
}

// What's left of a state once it has made room for a symbol.
spec fn kept_part(state: Int, slots: Slots) -> Int {
  claim result <= state and not must_spill(result, slots)
  claim if state >= (slots.end - slots.start) << 15 { result >= (slots.end - slots.start) << 15 }

  if must_spill(state, slots) { kept_part(state / 0x1_0000, slots) } else { state }
}

// The words that a push spills, in the order that a pop reads them.
pub spec fn spilled_bytes(state: Int, slots: Slots) -> [u8] {
  if not must_spill(state, slots) { return [] }
  spilled_bytes(state / 0x1_0000, slots) + big_endian_bytes(state % 0x1_0000, 2)
}

spec fn must_spill(state: Int, slots: Slots) -> Bool { state >= (slots.end - slots.start) << 31 }

pub spec fn latest_first(words: [u16]) -> [u8] {
  last = words.last() else return []
  big_endian_bytes(Int(last), 2) + latest_first(words[..words.size - 1])
}
