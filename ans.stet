// Packs symbols of any type into bytes, by the range variant of asymmetric numeral systems (rANS).
// Only `pack` includes the model in the bytes, so otherwise decode with the same one that you
// encoded with. A few bytes can hold many symbols, so pass `max_symbols` when you decode bytes that
// you don't trust.

pub module

import system
import ./src/adaptive
import ./src/alphabet
import ./src/choices
import ./src/counts
import ./src/decoder as decoding
import ./src/encoder as encoding
import ./src/prediction
import ./src/saved
import ./src/self_contained
import ./src/slots
import ./src/static_table

pub trait Prediction = prediction.Prediction
pub type Slots = slots.Slots
pub type Total = slots.Total

pub type Alphabet<S: Key + Copy + Owned> = alphabet.Alphabet<S>
pub type Table<S: Key + Copy + Owned> = static_table.Table<S>
pub type Adaptive<S: Key + Copy + Owned> = adaptive.Adaptive<S>
pub type Learning = adaptive.Learning
pub type Choices<S: Equal + Copy + Owned> = choices.Choices<S>

pub type Encoder = encoding.Encoder
pub type Decoder = decoding.Decoder

pub type ModelError = counts.ModelError
pub type UnknownSymbol = adaptive.UnknownSymbol
pub type Impossible = encoding.Impossible
pub type DecodeError = decoding.DecodeError
pub type LoadError = saved.LoadError

// Encodes every symbol under the same frequencies.
pub fn encode_static<S: Key + Copy + Owned>(symbols: [S], model: Table<S>) -> List<u8>
    fails Impossible {
  claim never panics
  claim terminates

  encode(symbols, (), _ => model, (edit _, _) => {})
}

// Undoes `encode_static`.
pub fn decode_static<S: Key + Copy + Owned>(
  bytes: [u8],
  model: Table<S>,
  max_symbols: Size = system.default_decode_limit,
) -> List<S> fails DecodeError {
  claim if succeeds { result.size <= max_symbols }
  claim never panics
  claim terminates

  decode(bytes, (), _ => model, (edit _, _) => {}, max_symbols)
}

// Encodes under a copy of the model, which learns from each symbol.
pub fn encode_adaptive<S: Key + Copy + Owned>(symbols: [S], take start: Adaptive<S>) -> List<u8>
    fails Impossible {
  claim never panics
  claim terminates

  encode(symbols, start, model => model, count_predicted)
}

// Undoes `encode_adaptive`.
pub fn decode_adaptive<S: Key + Copy + Owned>(
  bytes: [u8],
  take start: Adaptive<S>,
  max_symbols: Size = system.default_decode_limit,
) -> List<S> fails DecodeError {
  claim if succeeds { result.size <= max_symbols }
  claim never panics
  claim terminates

  decode(bytes, start, model => model, count_predicted, max_symbols)
}

fn count_predicted<S: Key + Copy + Owned>(edit model: Adaptive<S>, symbol: S) {
  model.update(symbol) catch _ { panic("a model only predicts the symbols in its alphabet") }
}

// Encodes under a model of your own, which begins in the state `start`. Before each symbol,
// `predict` picks one of the predictions that the model keeps. Then `update` tells the state which
// symbol came, as the decoder will see it. If either of them fails, so does this call.
pub fn encode<State: Owned, P: Prediction, E>(
  symbols: [P.Symbol],
  take start: State,
  predict: pure fn(State) -> read P fails E,
  update: pure fn(edit State, P.Symbol) fails E,
) -> List<u8> fails Impossible | E {
  var state = start, encoder = Encoder.new()
  for symbol in symbols {
    predicted = predict(state)
    encoder.put(predicted, symbol)
    decoded = predicted.as_decoded(symbol)
    update(edit state, decoded)
  }

  encoder.finish()
}

// Undoes `encode`.
pub fn decode<State: Owned, P: Prediction, E>(
  bytes: [u8],
  take start: State,
  predict: pure fn(State) -> read P fails E,
  update: pure fn(edit State, P.Symbol) fails E,
  max_symbols: Size = system.default_decode_limit,
) -> List<P.Symbol> fails DecodeError | E {
  claim if succeeds { result.size <= max_symbols }

  var state = start, decoder = Decoder.new(bytes, max_symbols), symbols = List<P.Symbol>()
  for _ in 0..decoder.remaining {
    symbol = decoder.next(predict(state))
    update(edit state, symbol)
    symbols.push(symbol)
  }

  decoder.finish()
  symbols
}

// Like `encode`, for a model that works out new choices for each symbol, as a game's rules do.
pub fn encode_choices<State: Owned, S: Equal + Copy + Owned, E>(
  symbols: [S],
  take start: State,
  predict: pure fn(State) -> Choices<S> fails E,
  update: pure fn(edit State, S) fails E,
) -> List<u8> fails Impossible | E {
  var state = start, encoder = Encoder.new()
  for symbol in symbols {
    predicted = predict(state)
    encoder.put(predicted, symbol)
    decoded = predicted.as_decoded(symbol)
    update(edit state, decoded)
  }

  encoder.finish()
}

// Undoes `encode_choices`.
pub fn decode_choices<State: Owned, S: Equal + Copy + Owned, E>(
  bytes: [u8],
  take start: State,
  predict: pure fn(State) -> Choices<S> fails E,
  update: pure fn(edit State, S) fails E,
  max_symbols: Size = system.default_decode_limit,
) -> List<S> fails DecodeError | E {
  claim if succeeds { result.size <= max_symbols }

  var state = start, decoder = Decoder.new(bytes, max_symbols), symbols = List<S>()
  for _ in 0..decoder.remaining {
    symbol = decoder.next(predict(state))
    update(edit state, symbol)
    symbols.push(symbol)
  }

  decoder.finish()
  symbols
}

// Makes a self-contained message, which needs only the alphabet to read it. It carries a table
// that's fitted to its symbols, unless equal frequencies would be as short or shorter.
pub fn pack<S: Key + Copy + Owned>(symbols: [S], alphabet: Alphabet<S>) -> List<u8>
    fails ModelError {
  claim never panics
  claim terminates

  self_contained.pack(symbols, alphabet)
}

// Undoes `pack`. The bytes choose their own model, and so how many symbols a few of them can hold,
// which is why `max_symbols` has no default.
pub fn unpack<S: Key + Copy + Owned>(
  bytes: [u8],
  alphabet: Alphabet<S>,
  max_symbols: Size,
) -> List<S> fails DecodeError {
  claim if succeeds { result.size <= max_symbols }
  claim never panics
  claim terminates

  self_contained.unpack(bytes, alphabet, max_symbols)
}
