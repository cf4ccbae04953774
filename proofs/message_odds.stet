// A whole message, as the odds that a model gave each of its symbols.

import ans { Prediction, Slots, Table }
import /src/format { message_bytes }
import /src/odds { Odds }

// The odds of each symbol in a message, under a table. learning.stet has an adaptive model's.
pub spec fn static_odds<S: Key + Copy + Owned>(model: Table<S>, symbols: [S]) -> [Odds?] {
  symbols.map(symbol => model.odds_of(symbol))
}

// Whether a model gave a chance to every symbol in a message.
pub spec fn is_possible(message: [Odds?]) -> Bool {
  every odds in message { odds is not none }
}

// The bytes that the format gives a possible message.
pub spec fn bytes_for(message: [Odds?]) -> [u8] { message_bytes(slots_for(message)) }

pub spec fn slots_for(message: [Odds?]) -> [Slots] {
  opaque

  claim result.size == message.size
  claim every i, each in message {
    if each is some(odds) { result[i] == odds.slots() }
  }

  message.map(each => if each is some(odds) { odds.slots() } else { Slots { start: 0, end: 1 } })
}
