// Turns a user's counts into frequencies that are small enough to code with.

import ./slots { Total }

// Why a model couldn't be made.
pub type ModelError =
  | negative_count(index: Int)
  | no_possible_symbol
  | too_many_symbols(limit: Int)
  | wrong_number_of_counts(expected: Int)
  | repeated_symbol(index: Int)
  | not_in_alphabet(position: Int)
  | limit_too_low(needed: Int)
  | top_too_low

ModelError is Shown {
  fn text(self) -> Text {
    match self {
      :negative_count(index) => "the count at index {index} is negative"
      :no_possible_symbol => "no symbol has a count above zero"
      :too_many_symbols(limit) => "more than {limit} symbols are possible"
      :wrong_number_of_counts(expected) => "there should be {expected} counts, one for each symbol"
      :repeated_symbol(index) => "the symbol at index {index} is already in the alphabet"
      :not_in_alphabet(position) => "the symbol at position {position} isn't in the alphabet"
      :limit_too_low(needed) => "this alphabet and increment need a limit of at least {needed}"
      :top_too_low => "the top frequency has to be at least 1"
    }
  }
}

// Returns the counts as they are if they add up to at most `limit`, and otherwise scales them down.
pub fn scale(counts: [Int], limit: Total) -> List<Int> fails ModelError {
  // Counts are refused only if there are no such frequencies.
  claim succeeds == can_scale(counts, limit)

  // A possible symbol stays possible, and an impossible one stays impossible.
  claim if succeeds {
    result.size == counts.size and every i in 0..counts.size {
      if counts[i] > 0 { result[i] > 0 } else { result[i] == 0 }
    }
  }

  claim if succeeds { 1 <= result.sum() <= limit }
  claim if succeeds { are_scaled(result, counts, limit) }
  claim never panics
  claim terminates

  var total: i128 = 0, possible = 0
  for index, count in counts {
    if count < 0 { fail :negative_count(index) }
    total += i128(count)
    possible += Int(count > 0)
  }

  if possible == 0 { fail :no_possible_symbol }
  if possible > limit { fail :too_many_symbols(limit) }
  if total <= limit { return copy counts }

  // Each possible symbol gets 1, and the rest is shared out in proportion.
  spare = i128(limit - possible)
  var frequencies = List<Int>()
  for index, count in counts {
    spec shared_out = frequencies.sum() - counts[..index].count(each => each > 0)

    invariant 0 <= shared_out and shared_out * total <= counts[..index].sum() * spare

    frequencies.push(if count == 0 { 0 } else { 1 + Int(i128(count) * spare / total) })
  }

  frequencies
}

// The rest of this file is only for proofs.

// Whether no count is negative, and from 1 to `limit` symbols are possible.
pub spec fn can_scale(counts: [Int], limit: Int) -> Bool {
  counts.all(count => count >= 0) and 1 <= counts.count(count => count > 0) <= limit
}

// The formula in docs/format.md, which stored messages depend on.
pub spec fn are_scaled(frequencies: [Int], counts: [Int], limit: Int) -> Bool {
  if counts.sum() <= max(limit, 0) { return frequencies == counts }
  spare = limit - counts.count(count => count > 0)
  frequencies.size == counts.size and every i, count in counts {
    frequencies[i] == if count == 0 { 0 } else { 1 + count * spare / counts.sum() }
  }
}
