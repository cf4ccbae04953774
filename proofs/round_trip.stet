// The round trip through the eight functions that users call. Each law calls the stand-in just
// before the real function, which tells the prover what the real one will do.

import ans { Adaptive, Choices, DecodeError, ModelError, Prediction, Table }
import /src/odds { Odds }
import ./learning { adaptive_odds, learning_keeps_what_is_possible }
import ./message_odds { bytes_for, is_possible, static_odds }
import ./overhead { is_within_overhead, stays_within_overhead }
import ./plain
import ./run { Run, updated }

pub data Trip<S: Equal + Owned> { bytes: List<u8>, decoded: List<S> }

// The symbols came back, from the bytes that the format gives their odds, and those were few
// enough.
spec fn Trip.is_right(self, symbols: [S], message: [Odds?]) -> Bool {
  @decoded == symbols and @bytes == bytes_for(message) and is_within_overhead(@bytes, message)
}

// A message is refused just if it has an impossible symbol, and otherwise the trip is right. The
// next three laws say the same of the other kinds of model.
pub fn static_trip(symbols: [Int], model: Table<Int>, max_symbols: Size) -> Trip<Int> {
  require symbols.size <= max_symbols

  claim succeeds == every symbol in symbols { model.odds_of(symbol) is not none }
  claim if succeeds { result.is_right(symbols, static_odds(model, symbols)) } by {
    stays_within_overhead(static_odds(model, symbols))
  }

  _ = plain.encode_static(symbols, model) catch _ { [] }
  bytes = ans.encode_static(symbols, model)
  _ = plain.decode_static(bytes, model, max_symbols, symbols)
  Trip { bytes, decoded: ans.decode_static(bytes, model, max_symbols) }
}

pub fn adaptive_trip(symbols: [Int], start: Adaptive<Int>, max_symbols: Size) -> Trip<Int> {
  require symbols.size <= max_symbols

  claim succeeds == every symbol in symbols { start.odds_of(symbol) is not none }
  claim if succeeds { result.is_right(symbols, adaptive_odds(start, symbols)) } by {
    stays_within_overhead(adaptive_odds(start, symbols))
  }

  proof learning_keeps_what_is_possible(start, symbols)
  _ = plain.encode_adaptive(symbols, start) catch _ { [] }
  bytes = ans.encode_adaptive(symbols, start)
  _ = plain.decode_adaptive(bytes, start, max_symbols, symbols)
  Trip { bytes, decoded: ans.decode_adaptive(bytes, start, max_symbols) }
}

fn kept_trip<State: Owned + Copy, P: Prediction, E>(
  symbols: [P.Symbol],
  start: State,
  predict: pure fn(State) -> read P fails E,
  update: pure fn(edit State, P.Symbol) fails E,
  max_symbols: Size,
  run: ProofOnly<Run<State>>,
) -> Trip<P.Symbol> {
  require symbols.size <= max_symbols
  proved require run.follows(symbols, start, predict, update)

  claim succeeds == is_possible(run.odds)
  claim never fails DecodeError
  claim if succeeds { result.is_right(symbols, run.odds) } by { stays_within_overhead(run.odds) }

  _ = plain.encode(symbols, start, predict, update, run) catch _ { [] }
  bytes = ans.encode(symbols, start, predict, update)
  _ = plain.decode(bytes, start, predict, update, max_symbols, symbols, run)
  Trip { bytes, decoded: ans.decode(bytes, start, predict, update, max_symbols) }
}

fn choices_trip<State: Owned + Copy, S: Equal + Copy + Owned, E>(
  symbols: [S],
  start: State,
  predict: pure fn(State) -> Choices<S> fails E,
  update: pure fn(edit State, S) fails E,
  max_symbols: Size,
  run: ProofOnly<Run<State>>,
) -> Trip<S> {
  require symbols.size <= max_symbols
  proved require run.follows(symbols, start, predict, update)

  claim succeeds == is_possible(run.odds)
  claim never fails DecodeError
  claim if succeeds { result.is_right(symbols, run.odds) } by { stays_within_overhead(run.odds) }

  _ = plain.encode_choices(symbols, start, predict, update, run) catch _ { [] }
  bytes = ans.encode_choices(symbols, start, predict, update)
  _ = plain.decode_choices(bytes, start, predict, update, max_symbols, symbols, run)
  Trip { bytes, decoded: ans.decode_choices(bytes, start, predict, update, max_symbols) }
}

// A state with room for anything that a model could remember, and any predictions that it keeps.
pub data Memory<P: Owned + Copy> { numbers: List<Int>, kept: List<P> }

// A user's model reads back whatever its `predict` and `update` are. These four laws have the two
// above proved for each kind of prediction.
pub fn kept_tables_read_back(
  symbols: [Int],
  start: Memory<Table<Int>>,
  predict: pure fn(Memory<Table<Int>>) -> read Table<Int> fails ModelError,
  update: pure fn(edit Memory<Table<Int>>, Int) fails ModelError,
) -> List<Int> {
  claim never fails DecodeError
  claim if succeeds { result == symbols }

  run = run_model(symbols, start, predict, update)
  kept_trip(symbols, start, predict, update, symbols.size, run).decoded
}

pub fn kept_learners_read_back(
  symbols: [Int],
  start: Memory<Adaptive<Int>>,
  predict: pure fn(Memory<Adaptive<Int>>) -> read Adaptive<Int> fails ModelError,
  update: pure fn(edit Memory<Adaptive<Int>>, Int) fails ModelError,
) -> List<Int> {
  claim never fails DecodeError
  claim if succeeds { result == symbols }

  run = run_model(symbols, start, predict, update)
  kept_trip(symbols, start, predict, update, symbols.size, run).decoded
}

pub fn kept_choices_read_back(
  symbols: [Int],
  start: Memory<Choices<Int>>,
  predict: pure fn(Memory<Choices<Int>>) -> read Choices<Int> fails ModelError,
  update: pure fn(edit Memory<Choices<Int>>, Int) fails ModelError,
) -> List<Int> {
  claim never fails DecodeError
  claim if succeeds { result == symbols }

  run = run_model(symbols, start, predict, update)
  kept_trip(symbols, start, predict, update, symbols.size, run).decoded
}

pub fn built_choices_read_back(
  symbols: [Int],
  start: List<Int>,
  predict: pure fn(List<Int>) -> Choices<Int> fails ModelError,
  update: pure fn(edit List<Int>, Int) fails ModelError,
) -> List<Int> {
  claim never fails DecodeError
  claim if succeeds { result == symbols }

  run = run_choices(symbols, start, predict, update)
  choices_trip(symbols, start, predict, update, symbols.size, run).decoded
}

// Floats can be equal and yet be told apart, as 0.0 and -0.0 are. So these two laws hold only if
// `update` is shown the very same value in both directions.
pub fn kept_floats_read_back(
  symbols: [F64],
  start: Memory<Choices<F64>>,
  predict: pure fn(Memory<Choices<F64>>) -> read Choices<F64> fails ModelError,
  update: pure fn(edit Memory<Choices<F64>>, F64) fails ModelError,
) -> List<F64> {
  claim never fails DecodeError
  claim if succeeds { result == symbols }

  run = run_model(symbols, start, predict, update)
  kept_trip(symbols, start, predict, update, symbols.size, run).decoded
}

pub fn built_floats_read_back(
  symbols: [F64],
  start: List<Int>,
  predict: pure fn(List<Int>) -> Choices<F64> fails ModelError,
  update: pure fn(edit List<Int>, F64) fails ModelError,
) -> List<F64> {
  claim never fails DecodeError
  claim if succeeds { result == symbols }

  run = run_choices(symbols, start, predict, update)
  choices_trip(symbols, start, predict, update, symbols.size, run).decoded
}

// A model has a run on any symbols for which its own functions succeed.
fn run_model<State: Owned + Copy, P: Prediction, E>(
  symbols: [P.Symbol],
  start: State,
  predict: pure fn(State) -> read P fails E,
  update: pure fn(edit State, P.Symbol) fails E,
) -> ProofOnly<Run<State>> fails E {
  claim if succeeds { result.follows(symbols, start, predict, update) }

  var state = copy start, run: ProofOnly<Run<State>> = proof_only(Run { states: [start], odds: [] })
  for i, symbol in symbols {
    invariant run.follows(symbols[..i], start, predict, update) and identical(run.states[i], state)

    prediction = predict(state)
    spec odds = prediction.odds_of(symbol)
    state = updated(state, prediction.as_decoded(symbol), update)
    run = proof_only(Run { states: run.states + [state], odds: run.odds + [odds] })
  }

  run
}

fn run_choices<State: Owned + Copy, S: Equal + Copy + Owned, E>(
  symbols: [S],
  start: State,
  predict: pure fn(State) -> Choices<S> fails E,
  update: pure fn(edit State, S) fails E,
) -> ProofOnly<Run<State>> fails E {
  claim if succeeds { result.follows(symbols, start, predict, update) }

  var state = copy start, run: ProofOnly<Run<State>> = proof_only(Run { states: [start], odds: [] })
  for i, symbol in symbols {
    invariant run.follows(symbols[..i], start, predict, update) and identical(run.states[i], state)

    prediction = predict(state)
    spec odds = prediction.odds_of(symbol)
    state = updated(state, prediction.as_decoded(symbol), update)
    run = proof_only(Run { states: run.states + [state], odds: run.odds + [odds] })
  }

  run
}
