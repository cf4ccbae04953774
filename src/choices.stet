import ./counts { ModelError, are_scaled, can_scale, scale }
import ./odds { Odds, are_slots_for, odds_at }
import ./prediction { Prediction }
import ./slots { Slot, Slots, Total, boundaries_rise, boundary_before, max_total, unit_at }

// A prediction that's cheap to make and is used once, such as the legal moves in one position. It's
// searched from the front, so put the likeliest symbols first. They only need `==`.
pub type Choices<S: Equal + Copy + Owned> {
  symbols: List<S>,
  pub readonly frequencies: List<Int>,
  pub readonly total: Total,
}
  claim @frequencies.size == @symbols.size and @frequencies.sum() == @total
  claim @frequencies.all(frequency => frequency >= 0)

// Gives each symbol the count at the same index. Counts that add up to more than 2^24 are scaled
// down. A symbol that's listed twice is coded by its first count above zero.
pub fn Choices.new(take symbols: List<S>, counts: [Int]) -> Choices<S> fails ModelError {
  claim succeeds == (counts.size == symbols.size and can_scale(counts, 1 << 24))
  claim if succeeds { identical(result.symbols, symbols) }
  claim if succeeds { are_scaled(result.frequencies, counts, 1 << 24) }
  claim never panics
  claim terminates

  if counts.size != symbols.size { fail :wrong_number_of_counts(symbols.size) }
  frequencies = scale(counts, max_total)
  Choices { symbols, total: frequencies.sum(), frequencies }
}

pub Choices<S> is Prediction {
  Symbol = S

  spec fn odds_of(self, symbol: S) -> Odds? { odds_at(@frequencies, try @index_of(symbol)) }

  fn slots_of(self, symbol: S) -> Slots? {
    claim are_slots_for(result, @odds_of(symbol))
    claim (result is not none)
      == any index in 0..@symbols.size { @symbols[index] == symbol and @frequencies[index] > 0 }
    claim every slot: Slot {
      if result is some(slots) and slots.has(slot) { @symbol_at(slot) == (symbol, slots) }
    }

    claim never panics
    claim terminates

    var below = 0
    for index, frequency in @frequencies {
      invariant below == @frequencies[..index].sum()

      if frequency > 0 and @symbols[index] == symbol {
        return Slots.of_frequency(below, frequency, @total)
      }

      below += frequency
    }

    none
  }

  fn as_decoded(self, symbol: S) -> S {
    claim identical(result, if @index_of(symbol) is some(at) { @symbols[at] } else { symbol })

    for index, frequency in @frequencies {
      if frequency > 0 and @symbols[index] == symbol { return @symbols[index] }
    }

    symbol
  }

  fn symbol_at(self, slot: Slot) -> (S, Slots) {
    // An importer's release relies on this function's claims, so they mustn't use `==` on symbols.
    claim any at, listed in @symbols { @frequencies[at] > 0 and identical(result.0, listed) }
    claim every at, listed in @symbols {
      if boundary_before(@frequencies, at) <= slot < boundary_before(@frequencies, at + 1) {
        identical(result.0, listed)
          and result.1.start == boundary_before(@frequencies, at)
          and result.1.end == boundary_before(@frequencies, at + 1)
      }
    }

    claim never panics
    claim terminates

    unit = unit_at(slot, @total)
    var index = 0, below = 0
    while below + @frequencies[index] <= unit {
      invariant 0 <= index < @frequencies.size
        and below == @frequencies[..index].sum()
        and below <= unit

      below += @frequencies[index]
      index += 1
    }

    prove every other in 0..@symbols.size {
      if boundary_before(@frequencies, other) <= slot < boundary_before(@frequencies, other + 1) {
        other == index
      }
    } by {
      if other < index { boundaries_rise(@frequencies, other + 1, index) }
      if other > index { boundaries_rise(@frequencies, index + 1, other) }
    }

    (@symbols[index], Slots.of_frequency(below, @frequencies[index], @total))
  }

  // A symbol that isn't equal to itself, such as NaN, doesn't match its own entry.
  fn could_have_encoded(self, decoded: S) -> Bool {
    decoded == decoded or @slots_of(decoded) is not none
  }
}

// The rest of this file is only for proofs.

// The entry that a symbol is coded by.
spec fn Choices.index_of(self, symbol: S) -> Int? {
  range_list(0, @symbols.size).find_where(i => @symbols[i] == symbol and @frequencies[i] > 0)
}
