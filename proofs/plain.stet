// A stand-in for each of the eight `encode` and `decode` functions, which is proved to do whatever
// the real one does. The real loops can't make these claims themselves, since they accept a state
// that can't be copied, and a claim can't call `update` on one of those.

import ans {
  Adaptive, Choices, DecodeError, Decoder, Encoder, Impossible, Prediction, Slots, Table,
}
import /src/prediction { gives_back }
import ./learning { adaptive_odds, has_learned }
import ./message_odds { bytes_for, is_possible, slots_for, static_odds }
import ./run { Run }

pub fn encode_static<S: Key + Copy + Owned>(symbols: [S], model: Table<S>) -> List<u8>
    fails Impossible {
  claim same as ans.encode_static
  claim succeeds == is_possible(static_odds(model, symbols))
  claim if succeeds { result == bytes_for(static_odds(model, symbols)) }

  spec message = static_odds(model, symbols)
  var encoder = Encoder.new()
  for i, symbol in symbols {
    invariant is_possible(message[..i]) and encoder.message() == slots_for(message)[..i]

    encoder.put(model, symbol)
  }

  encoder.finish()
}

pub fn decode_static<S: Key + Copy + Owned>(
  bytes: [u8],
  model: Table<S>,
  max_symbols: Size,
  sent: [S],
) -> List<S> fails DecodeError {
  proved require is_possible(static_odds(model, sent))
    and bytes == bytes_for(static_odds(model, sent))
  proved require sent.size <= max_symbols

  claim same as ans.decode_static
  claim succeeds and result == sent

  spec message = static_odds(model, sent)
  var decoder = Decoder.new(bytes, max_symbols), symbols = List<S>()
  for i in 0..decoder.remaining {
    invariant symbols == sent[..i] and decoder.holds(slots_for(message)[i..], [])

    symbol = next(edit decoder, model, sent[i], proof_only(slots_for(message)[i..]))
    symbols.push(symbol)
  }

  decoder.finish()
  symbols
}

pub fn encode_adaptive<S: Key + Copy + Owned>(symbols: [S], take start: Adaptive<S>) -> List<u8>
    fails Impossible {
  claim same as ans.encode_adaptive
  claim succeeds == is_possible(adaptive_odds(start, symbols))
  claim if succeeds { result == bytes_for(adaptive_odds(start, symbols)) }

  spec first = start
  spec message = adaptive_odds(start, symbols)
  var state = start, encoder = Encoder.new()
  for i, symbol in symbols {
    invariant has_learned(state, first, symbols[..i])
    invariant is_possible(message[..i]) and encoder.message() == slots_for(message)[..i]

    prove state.odds_of(symbol) == message[i]
    encoder.put(state, symbol)
    state.update(symbol) catch _ { panic("it was predicted") }
  }

  encoder.finish()
}

pub fn decode_adaptive<S: Key + Copy + Owned>(
  bytes: [u8],
  take start: Adaptive<S>,
  max_symbols: Size,
  sent: [S],
) -> List<S> fails DecodeError {
  proved require is_possible(adaptive_odds(start, sent))
    and bytes == bytes_for(adaptive_odds(start, sent))
  proved require sent.size <= max_symbols

  claim same as ans.decode_adaptive
  claim succeeds and result == sent

  spec first = start
  spec message = adaptive_odds(start, sent)
  var state = start, decoder = Decoder.new(bytes, max_symbols), symbols = List<S>()
  for i in 0..decoder.remaining {
    invariant has_learned(state, first, sent[..i])
    invariant symbols == sent[..i] and decoder.holds(slots_for(message)[i..], [])

    symbol = next(edit decoder, state, sent[i], proof_only(slots_for(message)[i..]))
    state.update(symbol) catch _ { panic("it was predicted") }
    symbols.push(symbol)
  }

  decoder.finish()
  symbols
}

pub fn encode<State: Owned + Copy, P: Prediction, E>(
  symbols: [P.Symbol],
  take start: State,
  predict: pure fn(State) -> read P fails E,
  update: pure fn(edit State, P.Symbol) fails E,
  run: ProofOnly<Run<State>>,
) -> List<u8> fails Impossible | E {
  proved require run.follows(symbols, start, predict, update)

  claim same as ans.encode
  claim succeeds == is_possible(run.odds)
  claim if succeeds { result == bytes_for(run.odds) }

  spec message = run.odds
  var state = start, encoder = Encoder.new()
  for i, symbol in symbols {
    invariant identical(state, run.states[i])
    invariant is_possible(message[..i]) and encoder.message() == slots_for(message)[..i]

    predicted = predict(state)
    encoder.put(predicted, symbol)
    decoded = predicted.as_decoded(symbol)
    update(edit state, decoded)
  }

  encoder.finish()
}

pub fn decode<State: Owned + Copy, P: Prediction, E>(
  bytes: [u8],
  take start: State,
  predict: pure fn(State) -> read P fails E,
  update: pure fn(edit State, P.Symbol) fails E,
  max_symbols: Size,
  sent: [P.Symbol],
  run: ProofOnly<Run<State>>,
) -> List<P.Symbol> fails DecodeError | E {
  proved require run.follows(sent, start, predict, update)
  proved require is_possible(run.odds) and bytes == bytes_for(run.odds)
  proved require sent.size <= max_symbols

  claim same as ans.decode
  claim succeeds and result == sent

  spec message = run.odds
  var state = start, decoder = Decoder.new(bytes, max_symbols), symbols = List<P.Symbol>()
  for i in 0..decoder.remaining {
    invariant identical(state, run.states[i])
    invariant symbols == sent[..i] and decoder.holds(slots_for(message)[i..], [])

    symbol = next(edit decoder, predict(state), sent[i], proof_only(slots_for(message)[i..]))
    update(edit state, symbol)
    symbols.push(symbol)
  }

  decoder.finish()
  symbols
}

pub fn encode_choices<State: Owned + Copy, S: Equal + Copy + Owned, E>(
  symbols: [S],
  take start: State,
  predict: pure fn(State) -> Choices<S> fails E,
  update: pure fn(edit State, S) fails E,
  run: ProofOnly<Run<State>>,
) -> List<u8> fails Impossible | E {
  proved require run.follows(symbols, start, predict, update)

  claim same as ans.encode_choices
  claim succeeds == is_possible(run.odds)
  claim if succeeds { result == bytes_for(run.odds) }

  spec message = run.odds
  var state = start, encoder = Encoder.new()
  for i, symbol in symbols {
    invariant identical(state, run.states[i])
    invariant is_possible(message[..i]) and encoder.message() == slots_for(message)[..i]

    predicted = predict(state)
    encoder.put(predicted, symbol)
    decoded = predicted.as_decoded(symbol)
    update(edit state, decoded)
  }

  encoder.finish()
}

pub fn decode_choices<State: Owned + Copy, S: Equal + Copy + Owned, E>(
  bytes: [u8],
  take start: State,
  predict: pure fn(State) -> Choices<S> fails E,
  update: pure fn(edit State, S) fails E,
  max_symbols: Size,
  sent: [S],
  run: ProofOnly<Run<State>>,
) -> List<S> fails DecodeError | E {
  proved require run.follows(sent, start, predict, update)
  proved require is_possible(run.odds) and bytes == bytes_for(run.odds)
  proved require sent.size <= max_symbols

  claim same as ans.decode_choices
  claim succeeds and result == sent

  spec message = run.odds
  var state = start, decoder = Decoder.new(bytes, max_symbols), symbols = List<S>()
  for i in 0..decoder.remaining {
    invariant identical(state, run.states[i])
    invariant symbols == sent[..i] and decoder.holds(slots_for(message)[i..], [])

    symbol = next(edit decoder, predict(state), sent[i], proof_only(slots_for(message)[i..]))
    update(edit state, symbol)
    symbols.push(symbol)
  }

  decoder.finish()
  symbols
}

// Decoder.next, with its claim narrowed to one message, which keeps the loops' proofs short. That
// claim is about every List, and a List has room for 2^48 items. A ProofOnly one has no such limit,
// so `rest` has to be given it for the claim to apply.
fn next<P: Prediction>(
  edit decoder: Decoder,
  prediction: P,
  _expected: P.Symbol,
  rest: ProofOnly<List<Slots>>,
) -> P.Symbol fails DecodeError {
  proved require decoder.holds(rest, [])
    and 0 < rest.size <= 1 << 48
    and prediction.slots_of(_expected) == rest[0]
    and gives_back(prediction, _expected)

  claim succeeds
    and result == _expected
    and identical(result, prediction.as_decoded(_expected))
    and decoder.holds(rest[1..], [])

  decoder.next(prediction)
}
