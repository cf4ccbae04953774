// Laws about the models, and about coding a symbol at a time with an Encoder and a Decoder. This
// file is only here for its proofs, and users can't import it. The other laws are in proofs/.

import ./ans { Adaptive, Alphabet, Choices, Decoder, Encoder, Prediction, Table }
import ./proofs/message_odds { bytes_for, is_possible, slots_for }
import ./proofs/overhead { is_within_overhead, stays_within_overhead }
import ./src/odds { Odds }

// Possible symbols read back, and leave the bytes that follow them. Each has a prediction of its
// own, so this covers any model that makes the same predictions in both directions.
fn reads_back<P: Prediction>(symbols: [P.Symbol], predictions: [P], after: [u8]) -> Bool {
  require predictions.size == symbols.size

  claim succeeds == every i in 0..symbols.size { predictions[i].slots_of(symbols[i]) is not none }
  claim if succeeds { result }

  var encoder = Encoder.new()
  for i, symbol in symbols {
    invariant encoder.message().size == i
    invariant every done in 0..i {
      predictions[done].slots_of(symbols[done]) == encoder.message()[done]
    }

    encoder.put(predictions[i], symbol)
  }

  bytes = encoder.finish() + after
  var decoder = Decoder.new(bytes)
  for i, symbol in symbols {
    invariant decoder.holds(encoder.message()[i..], after)

    if decoder.next(predictions[i]) != symbol { return false }
  }

  if after.is_empty() { decoder.finish() }
  decoder.remaining == 0 and decoder.rest() == after
}

pub fn each_kind_reads_back(
  symbols: [Int],
  tables: [Table<Int>],
  learners: [Adaptive<Int>],
  choices: [Choices<Int>],
  after: [u8],
) -> Bool {
  require tables.size == symbols.size, learners.size == symbols.size, choices.size == symbols.size

  claim if succeeds { result }

  reads_back(symbols, tables, after)
    and reads_back(symbols, learners, after)
    and reads_back(symbols, choices, after)
}

// Each kind of model starts by refusing just the symbols that weren't given a count above zero,
// however large the other counts are.
pub fn is_accepted_by_each_kind(
  alphabet: Alphabet<Int>,
  counts: [Int],
  learning: ans.Learning,
  symbol: Int,
) -> (Bool, Bool, Bool) {
  spec is_counted = any i in 0..alphabet.size() {
    alphabet.symbols()[i] == symbol and counts.get(i) is some(count) and count > 0
  }

  claim if succeeds { result.0 == is_counted }
  claim if succeeds { result.1 == is_counted }
  claim if succeeds { result.2 == is_counted }

  (
    accepts(Table.new(alphabet, counts), symbol),
    accepts(Adaptive.with_counts(alphabet, counts, learning), symbol),
    accepts(Choices.new(copy alphabet.symbols(), counts), symbol),
  )
}

// A table that's fitted to a message accepts each of its symbols, and so does a new adaptive model.
pub fn fitted_models_accept(take listed: List<Int>, sample: [Int], symbol: Int) -> Bool {
  claim if succeeds and sample.has(symbol) { result }
  claim never panics

  alphabet = Alphabet.of(listed)
  accepts(Table.new(alphabet, alphabet.count(sample)), symbol)
    and accepts(Adaptive.new(alphabet), symbol)
}

// However much an adaptive model has learned, and however often it has halved, it accepts just the
// symbols that it started with a count for, and those that it has been shown since.
pub fn is_accepted_after_learning(start: Adaptive<Int>, seen: [Int], symbol: Int) -> Bool {
  spec is_counted = any i, count in start.frequencies() {
    start.alphabet.symbols()[i] == symbol and count > 0
  }

  claim succeeds == every each in seen { start.alphabet.symbols().has(each) }
  claim if succeeds { result == (is_counted or seen.has(symbol)) }

  var model = copy start
  for i, each in seen {
    invariant (model.slots_of(symbol) is not none) == (is_counted or seen[..i].has(symbol))

    model.update(each)
  }

  accepts(model, symbol)
}

fn accepts<P: Prediction>(prediction: P, symbol: P.Symbol) -> Bool {
  var encoder = Encoder.new()
  encoder.put(prediction, symbol) catch _ { return false }
  true
}

pub type AnyPrediction = fixed(Table<Int>) | learner(Adaptive<Int>) | choices(Choices<Int>)

spec fn odds_given(prediction: AnyPrediction, symbol: Int) -> Odds? {
  match prediction {
    :fixed(model) => model.odds_of(symbol)
    :learner(model) => model.odds_of(symbol)
    :choices(model) => model.odds_of(symbol)
  }
}

// Even damaged bytes give only a possible symbol, which a user's `update` may rely on.
pub fn decode_mixed(edit decoder: Decoder, prediction: AnyPrediction) -> Int {
  claim if succeeds { odds_given(prediction, result) is not none }

  match prediction {
    :fixed(model) => decoder.next(model)
    :learner(model) => decoder.next(model)
    :choices(model) => decoder.next(model)
  }
}

// That holds of floats too, though a NaN can be listed with a count and still be impossible.
pub fn decoded_float_is_accepted(edit decoder: Decoder, choices: Choices<F64>) -> Bool {
  claim if succeeds { result }

  accepts(choices, decoder.next(choices))
}

// An Encoder writes the format's bytes, within the overhead, however its predictions are mixed.
pub fn encode_mixed(steps: [(AnyPrediction, Int)]) -> List<u8> {
  spec message = steps.map(step => odds_given(step.0, step.1))

  claim succeeds == is_possible(message)
  claim if succeeds {
    result == bytes_for(message) and is_within_overhead(result, message)
  } by {
    stays_within_overhead(message)
  }

  var encoder = Encoder.new()
  for i, (prediction, symbol) in steps {
    invariant is_possible(message[..i]) and encoder.message() == slots_for(message)[..i]

    prove odds_given(prediction, symbol) == message[i]
    match prediction {
      :fixed(model) => encoder.put(model, symbol)
      :learner(model) => encoder.put(model, symbol)
      :choices(model) => encoder.put(model, symbol)
    }
  }

  encoder.finish()
}

// An Encoder asks nothing of its caller, however many symbols it has been given.
pub fn any_encoder_never_panics(edit encoder: Encoder, prediction: AnyPrediction, symbol: Int) {
  claim never panics

  match prediction {
    :fixed(model) => encoder.put(model, symbol)
    :learner(model) => encoder.put(model, symbol)
    :choices(model) => encoder.put(model, symbol)
  }

  _ = encoder.finish()
}
