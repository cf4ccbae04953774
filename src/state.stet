// One step of rANS, in each direction. The state is a number that works as a stack: pushing a
// symbol of probability p multiplies it by about 1/p, and popping gives the symbol and the earlier
// state back. Its low bits are spilled in 16-bit words to keep it within 63 bits.

import ./slots { Slot, Slots, slot_bits, slot_count }

const word_bits = 16

// The state is at least 2^15 times the number of slots, so the rounding in a push costs less than
// log2(1 + 2^-15) bits.
pub const empty_state = 1 << 47

pub type State = Int where it >= empty_state

// Returns the state with a symbol on top, and adds the words that had to make room to `spilled`.
pub inline fn push(state: State, slots: Slots, edit spilled: List<u16>) -> State {
  claim result == pushed(state, slots)
  claim latest_first(spilled) == spilled_bytes(state, slots) + latest_first(old spilled)

  size = slots.size()
  var kept: Int = state
  while (kept >> (63 - slot_bits)) >= size {
    invariant 0 <= kept and kept_part(kept, slots) == kept_part(state, slots)
    invariant spilled_bytes(kept, slots) + latest_first(spilled)
      == spilled_bytes(state, slots) + latest_first(old spilled)

    spilled.push(u16.wrap(kept))
    kept >>= word_bits
  }

  // This is kept / size * slot_count + kept % size + start, with one division.
  kept / size * (slot_count - size) + kept + slots.start
}

// One of the slots of the symbol that's on top.
pub fn top_slot(state: State) -> Slot { state % slot_count }

// Undoes a push, given the slots of the symbol on top. It reads the spilled words from `bytes`, the
// latest first, and moves `at` past them. It returns none if they run out.
pub inline fn pop(state: State, slots: Slots, bytes: [u8], edit at: Size) -> State? {
  require slots.has(top_slot(state)), at <= bytes.size

  claim at <= bytes.size
  claim every earlier: State {
    if state == pushed(earlier, slots)
        and spilled_bytes(earlier, slots).is_prefix_of(bytes[old at..]) {
      result == earlier and at == old at + spilled_bytes(earlier, slots).size
    }
  }

  var kept = (state >> slot_bits) * slots.size() + (top_slot(state) - slots.start)
  spec first = kept
  prove every earlier: State {
    if state == pushed(earlier, slots) and spilled_bytes(earlier, slots).is_prefix_of(bytes[at..]) {
      refilled(kept, bytes, at) is some(done)
        and done.0 == earlier
        and done.1 == at + spilled_bytes(earlier, slots).size
    }
  } by {
    push_is_reversible(earlier, slots)
  }

  while kept < empty_state {
    invariant 0 <= kept
      and at <= bytes.size
      and refilled(kept, bytes, at) == refilled(first, bytes, old at)

    kept = (kept << word_bits) + Int(try bytes.be16(at))
    at += 2
  }

  kept
}

// The rest of this file is only for proofs.

pub spec fn pushed(state: State, slots: Slots) -> State {
  kept = kept_part(state, slots)
  size = slots.end - slots.start
  prove 1 << 15 <= kept / size < 1 << 31
  kept / size * slot_count + kept % size + slots.start
}

// What's left of a state once it has made room for a symbol.
pub spec fn kept_part(state: Int, slots: Slots) -> Int {
  claim result <= state and not must_spill(result, slots)
  claim if state >= (slots.end - slots.start) << 15 { result >= (slots.end - slots.start) << 15 }

  if must_spill(state, slots) { kept_part(state / 0x1_0000, slots) } else { state }
}

// The words that a push spills, in the order that a pop reads them.
pub spec fn spilled_bytes(state: Int, slots: Slots) -> [u8] {
  if not must_spill(state, slots) { return [] }
  spilled_bytes(state / 0x1_0000, slots) + big_endian_bytes(state % 0x1_0000, 2)
}

spec fn must_spill(state: Int, slots: Slots) -> Bool { state >= (slots.end - slots.start) << 31 }

pub spec fn latest_first(words: [u16]) -> [u8] {
  last = words.last() else return []
  big_endian_bytes(Int(last), 2) + latest_first(words[..words.size - 1])
}

// The state and the position after a pop has read as many words as it needs.
spec fn refilled(kept: Int, bytes: [u8], at: Int) -> (Int, Int)? {
  decreases bytes.size - at

  if kept >= empty_state { return (kept, at) }
  if at < 0 or at + 2 > bytes.size { return none }
  refilled(kept * 0x1_0000 + bytes[at] * 0x100 + bytes[at + 1], bytes, at + 2)
}

pub proof fn push_is_reversible(state: State, slots: Slots) {
  spec after = pushed(state, slots)
  spec size = slots.end - slots.start

  claim slots.has(after % slot_count)
  claim after / slot_count * size + after % slot_count - slots.start == kept_part(state, slots)
}
