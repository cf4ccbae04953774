// What the coder needs to know of a model at one position in a message.

import type_parts { Read }
import ./slots { Slot, Slots }

// How likely each symbol is to come next. Only this package's types can be predictions, since a
// message decodes only if the two members agree exactly.
pub trait Prediction {
  type Symbol: Owned

  // The symbol's slots, or none if it's impossible.
  internal slots_of(self, symbol: Self.Symbol) -> Slots? uses nothing

  // The symbol that a slot belongs to, and all of its slots.
  internal symbol_at(self, slot: Slot) -> (Self.Symbol, Slots) uses nothing
}

// This lets a model lend a prediction that it keeps, with no copy.
pub Read<P: Prediction> is Prediction {
  Symbol = P.Symbol

  fn slots_of(self, symbol: P.Symbol) -> Slots? { P.slots_of(self, symbol) }
  fn symbol_at(self, slot: Slot) -> (P.Symbol, Slots) { P.symbol_at(self, slot) }
}
