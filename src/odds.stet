// What a model says of a symbol, in docs/format.md's terms. This is only for proofs, and it shares
// no arithmetic with the code, so that they can be held against each other.

import ./format { message_bytes }
import ./slots { Slots }

// A symbol's frequency, the sum of those before it, and the sum of them all.
pub spec data Odds { below: Int, frequency: Int, total: Int }
  where 0 <= below and 1 <= frequency and below + frequency <= total <= 1 << 24

// The odds of the symbol at an index, or none if it's impossible.
pub spec fn odds_at(frequencies: [Int], index: Int) -> Odds? {
  require 0 <= index < frequencies.size
  require frequencies.all(frequency => frequency >= 0), frequencies.sum() <= 1 << 24

  frequency = frequencies[index]
  if frequency == 0 { return none }
  Odds { below: frequencies[..index].sum(), frequency, total: frequencies.sum() }
}

// The slots that the format gives a symbol.
pub spec fn Odds.slots(self) -> Slots {
  Slots { start: @below * (1 << 32) / @total, end: (@below + @frequency) * (1 << 32) / @total }
}

pub spec fn are_slots_for(slots: Slots?, given: Odds?) -> Bool {
  match given {
    some(odds) => slots == odds.slots()
    none => slots is none
  }
}

// Whether a model gave a chance to every symbol in a message.
pub spec fn is_possible(message: [Odds?]) -> Bool {
  every odds in message { odds is not none }
}

// The bytes that the format gives a possible message.
pub spec fn bytes_for(message: [Odds?]) -> [u8] { message_bytes(slots_for(message)) }

pub spec fn slots_for(message: [Odds?]) -> [Slots] {
  opaque

  claim result.size == message.size
  claim every i, each in message {
    if each is some(odds) { result[i] == odds.slots() }
  }

  message.map(each => if each is some(odds) { odds.slots() } else { Slots { start: 0, end: 1 } })
}
