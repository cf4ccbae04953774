// What the coder needs to know of a model at one position in a message.

import ./slots { Slot, Slots }

// How likely each symbol is to come next. Only this package's types can be predictions, since a
// message decodes only if the two members agree exactly.
pub trait Prediction {
  type Symbol: Owned

  // The symbol's slots, or none if it's impossible.
  internal slots_of(self, symbol: Self.Symbol) -> Slots? uses nothing

  // The symbol that a slot belongs to, and all of its slots.
  internal symbol_at(self, slot: Slot) -> (Self.Symbol, Slots) uses nothing
}
