// What an adaptive model becomes over a whole message, and the odds that it gives on the way.

import ans { Adaptive, Prediction }
import /src/adaptive { after_counting }
import /src/odds { Odds, odds_at }
import /src/saved { are_frequencies }
import ./message_odds { is_possible }

// The counts once the model has been shown these symbols.
spec fn counts_after<S: Key + Copy + Owned>(start: Adaptive<S>, seen: [S]) -> [Int] {
  claim result.size == start.alphabet.size() and are_frequencies(result, start.learning.limit)

  last = seen.last() else return start.frequencies()
  before = counts_after(start, seen[..seen.size - 1])
  index = start.alphabet.index_of(last) else return before
  after_counting(before, index, start.learning)
}

// Whether `model` is what `start` becomes when it's shown these symbols.
pub spec fn has_learned<S: Key + Copy + Owned>(
  model: Adaptive<S>,
  start: Adaptive<S>,
  seen: [S],
) -> Bool {
  identical(model.alphabet, start.alphabet)
    and model.learning == start.learning
    and model.frequencies() == counts_after(start, seen)
}

// The odds of each symbol in a message, once the model has learned from those before it.
pub spec fn adaptive_odds<S: Key + Copy + Owned>(start: Adaptive<S>, symbols: [S]) -> [Odds?] {
  range_list(0, symbols.size)
    .map(i => odds_at(counts_after(start, symbols[..i]), try start.alphabet.index_of(symbols[i])))
}

// A message is possible just if each of its symbols was at the start.
pub proof fn learning_keeps_what_is_possible<S: Key + Copy + Owned>(
  start: Adaptive<S>,
  symbols: [S],
) {
  claim is_possible(adaptive_odds(start, symbols))
    == every symbol in symbols { start.odds_of(symbol) is not none }

  if symbols.last() is some(last) {
    before = symbols[..symbols.size - 1]
    learning_keeps_what_is_possible(start, before)
    prove adaptive_odds(start, symbols)[..before.size] == adaptive_odds(start, before)
    if start.alphabet.index_of(last) is some(index) {
      counted_if_seen(start, before, index)
      prove (adaptive_odds(start, symbols)[before.size] is not none)
        == (start.odds_of(last) is not none or before.has(last))
    }
  }
}

proof fn counted_if_seen<S: Key + Copy + Owned>(start: Adaptive<S>, seen: [S], index: Int) {
  require 0 <= index < start.alphabet.size()

  claim (counts_after(start, seen)[index] > 0)
    == (start.frequencies()[index] > 0 or seen.has(start.alphabet.symbols()[index]))

  if not seen.is_empty() { counted_if_seen(start, seen[..seen.size - 1], index) }
}

// The alphabet, the counts and the learning are all that a model's predictions depend on.
pub proof fn twins_learn_alike<S: Key + Copy + Owned>(
  a: Adaptive<S>,
  b: Adaptive<S>,
  symbols: [S],
) {
  require identical(a.alphabet, b.alphabet), a.learning == b.learning
  require a.frequencies() == b.frequencies()

  claim counts_after(a, symbols) == counts_after(b, symbols)
  claim adaptive_odds(a, symbols) == adaptive_odds(b, symbols)

  prove every i in 0..symbols.size {
    counts_after(a, symbols[..i]) == counts_after(b, symbols[..i])
  } by {
    twins_learn_alike(a, b, symbols[..i])
  }
}
