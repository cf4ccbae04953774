// What the coder needs to know of a model at one position in a message.

import ./odds { Odds }
import ./slots { Slot, Slots }

// How likely each symbol is to come next. Only this package's types can be predictions, since a
// message decodes only if their members agree exactly. An importer's release proves the claims
// here again, for its own types of symbol, and can't be built if one fails. So none of them may
// depend on a symbol's `==`.
pub trait Prediction {
  type Symbol: Equal + Owned

  // What the prediction's frequencies say of the symbol, or none if it's impossible.
  spec odds_of(self, symbol: Self.Symbol) -> Odds?

  // The symbol's share of the 2^32 slots, or none if it's impossible.
  slots_of(self, symbol: Self.Symbol) -> Slots? uses nothing

  // What decoding returns for this symbol, which is the equal one that the prediction lists. The
  // two can differ, as -0.0 and 0.0 do, so this is the one to update a model with when encoding. An
  // impossible symbol is returned as it is.
  as_decoded(self, symbol: Self.Symbol) -> Self.Symbol uses nothing

  // The symbol that a slot belongs to, and all of its slots.
  internal symbol_at(self, slot: Slot) -> (Self.Symbol, Slots) uses nothing
    claim result.1.has(slot)

  // Whether an encoder would have accepted a symbol that `symbol_at` gave. A decoder asks because
  // damaged bytes can lead to one that has slots and yet is impossible, such as a listed NaN. This
  // is quicker than `slots_of`.
  internal could_have_encoded(self, decoded: Self.Symbol) -> Bool uses nothing
}

// The rest of this file is only for proofs.

// Whether each of the symbol's slots decodes to it, in just the form that `as_decoded` says.
pub spec fn gives_back<P: Prediction>(prediction: P, symbol: P.Symbol) -> Bool {
  every slot: Slot {
    if prediction.slots_of(symbol) is some(slots) and slots.has(slot) {
      prediction.symbol_at(slot) == (symbol, slots)
        and identical(prediction.symbol_at(slot).0, prediction.as_decoded(symbol))
        and prediction.could_have_encoded(prediction.symbol_at(slot).0)
    }
  }
}
