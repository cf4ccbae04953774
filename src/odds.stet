// What a model says of a symbol, in docs/format.md's terms. This is only for proofs, and it shares
// no arithmetic with the code, so that they can be held against each other.

import ./slots { Slots }

// A symbol's frequency, the sum of those before it, and the sum of them all.
pub spec data Odds { below: Int, frequency: Int, total: Int }
  where 0 <= below and 1 <= frequency and below + frequency <= total <= 1 << 24

// The odds of the symbol at an index, or none if it's impossible.
pub spec fn odds_at(frequencies: [Int], index: Int) -> Odds? {
  require 0 <= index < frequencies.size
  require frequencies.all(frequency => frequency >= 0), frequencies.sum() <= 1 << 24

  frequency = frequencies[index]
  if frequency == 0 { return none }
  Odds { below: frequencies[..index].sum(), frequency, total: frequencies.sum() }
}

// The slots that the format gives a symbol.
pub spec fn Odds.slots(self) -> Slots {
  Slots { start: @below * (1 << 32) / @total, end: (@below + @frequency) * (1 << 32) / @total }
}

pub spec fn are_slots_for(slots: Slots?, given: Odds?) -> Bool {
  match given {
    some(odds) => slots == odds.slots()
    none => slots is none
  }
}
