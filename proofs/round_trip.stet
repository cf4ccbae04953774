// The round trip through the eight functions that users call. Each law calls the stand-in just
// before the real function, which tells the prover what the real one will do.

import ans { Adaptive, Choices, DecodeError, ModelError, Prediction, Table }
import /src/adaptive { adaptive_odds, learning_keeps_what_is_possible }
import /src/odds { bytes_for, is_possible }
import /src/static_table { static_odds }
import ./plain
import ./run { Run, run_choices, run_model }

pub data Trip<S: Owned> { bytes: List<u8>, decoded: List<S> }

// A message is refused only if it has an impossible symbol. Otherwise it gets the format's bytes,
// and they decode to it. The next three laws say the same of the other kinds of model.
pub fn static_trip(symbols: [Int], model: Table<Int>, max_symbols: Size) -> Trip<Int> {
  require symbols.size <= max_symbols

  claim succeeds == every symbol in symbols { model.odds_of(symbol) is not none }
  claim if succeeds {
    result.decoded == symbols and result.bytes == bytes_for(static_odds(model, symbols))
  }

  _ = plain.encode_static(symbols, model) catch _ { [] }
  bytes = ans.encode_static(symbols, model)
  _ = plain.decode_static(bytes, model, max_symbols, symbols)
  Trip { bytes, decoded: ans.decode_static(bytes, model, max_symbols) }
}

pub fn adaptive_trip(symbols: [Int], start: Adaptive<Int>, max_symbols: Size) -> Trip<Int> {
  require symbols.size <= max_symbols

  claim succeeds == every symbol in symbols { start.odds_of(symbol) is not none }
  claim if succeeds {
    result.decoded == symbols and result.bytes == bytes_for(adaptive_odds(start, symbols))
  }

  proof learning_keeps_what_is_possible(start, symbols)
  _ = plain.encode_adaptive(symbols, start) catch _ { [] }
  bytes = ans.encode_adaptive(symbols, start)
  _ = plain.decode_adaptive(bytes, start, max_symbols, symbols)
  Trip { bytes, decoded: ans.decode_adaptive(bytes, start, max_symbols) }
}

fn kept_trip<State: Owned + Copy, P: Prediction of Int, E>(
  symbols: [Int],
  start: State,
  predict: pure fn(State) -> read P fails E,
  update: pure fn(edit State, Int) fails E,
  max_symbols: Size,
  run: ProofOnly<Run<State>>,
) -> Trip<Int> {
  require symbols.size <= max_symbols
  proved require run.follows(symbols, start, predict, update)

  claim succeeds == is_possible(run.odds)
  claim if succeeds {
    result.decoded == symbols and result.bytes == bytes_for(run.odds)
  }

  _ = plain.encode(symbols, start, predict, update, run) catch _ { [] }
  bytes = ans.encode(symbols, start, predict, update)
  _ = plain.decode(bytes, start, predict, update, max_symbols, symbols, run)
  Trip { bytes, decoded: ans.decode(bytes, start, predict, update, max_symbols) }
}

fn choices_trip<State: Owned + Copy, E>(
  symbols: [Int],
  start: State,
  predict: pure fn(State) -> Choices<Int> fails E,
  update: pure fn(edit State, Int) fails E,
  max_symbols: Size,
  run: ProofOnly<Run<State>>,
) -> Trip<Int> {
  require symbols.size <= max_symbols
  proved require run.follows(symbols, start, predict, update)

  claim succeeds == is_possible(run.odds)
  claim if succeeds {
    result.decoded == symbols and result.bytes == bytes_for(run.odds)
  }

  _ = plain.encode_choices(symbols, start, predict, update, run) catch _ { [] }
  bytes = ans.encode_choices(symbols, start, predict, update)
  _ = plain.decode_choices(bytes, start, predict, update, max_symbols, symbols, run)
  Trip { bytes, decoded: ans.decode_choices(bytes, start, predict, update, max_symbols) }
}

// A state with room for anything that a model could remember, and any predictions that it keeps.
pub data Memory<P: Owned + Copy> { numbers: List<Int>, kept: List<P> }

// A user's model reads back whatever its `predict` and `update` are. These four laws have the two
// above proved for each kind of prediction.
pub fn kept_tables_read_back(
  symbols: [Int],
  start: Memory<Table<Int>>,
  predict: pure fn(Memory<Table<Int>>) -> read Table<Int> fails ModelError,
  update: pure fn(edit Memory<Table<Int>>, Int) fails ModelError,
) -> List<Int> {
  claim never fails DecodeError
  claim if succeeds { result == symbols }

  run = run_model(symbols, start, predict, update)
  kept_trip(symbols, start, predict, update, symbols.size, run).decoded
}

pub fn kept_learners_read_back(
  symbols: [Int],
  start: Memory<Adaptive<Int>>,
  predict: pure fn(Memory<Adaptive<Int>>) -> read Adaptive<Int> fails ModelError,
  update: pure fn(edit Memory<Adaptive<Int>>, Int) fails ModelError,
) -> List<Int> {
  claim never fails DecodeError
  claim if succeeds { result == symbols }

  run = run_model(symbols, start, predict, update)
  kept_trip(symbols, start, predict, update, symbols.size, run).decoded
}

pub fn kept_choices_read_back(
  symbols: [Int],
  start: Memory<Choices<Int>>,
  predict: pure fn(Memory<Choices<Int>>) -> read Choices<Int> fails ModelError,
  update: pure fn(edit Memory<Choices<Int>>, Int) fails ModelError,
) -> List<Int> {
  claim never fails DecodeError
  claim if succeeds { result == symbols }

  run = run_model(symbols, start, predict, update)
  kept_trip(symbols, start, predict, update, symbols.size, run).decoded
}

pub fn built_choices_read_back(
  symbols: [Int],
  start: List<Int>,
  predict: pure fn(List<Int>) -> Choices<Int> fails ModelError,
  update: pure fn(edit List<Int>, Int) fails ModelError,
) -> List<Int> {
  claim never fails DecodeError
  claim if succeeds { result == symbols }

  run = run_choices(symbols, start, predict, update)
  choices_trip(symbols, start, predict, update, symbols.size, run).decoded
}
