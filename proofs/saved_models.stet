// Laws about saving a model and loading it again.

import ans { Adaptive, Alphabet, Table }
import /src/saved { are_frequencies, first_run, runs_bytes }
import ./learning { twins_learn_alike }
import ./plain
import ./varints { number_is_short }

// A table loads from its bytes, whatever follows them, and then encodes or refuses any message just
// as the original does.
pub fn loaded_table_codes_alike(model: Table<Int>, after: [u8], symbols: [Int]) -> Bool {
  claim succeeds and result

  file = model.save() + after
  (loaded, rest) = Table.load_first(file, model.alphabet)
  loaded.frequencies == model.frequencies
    and rest == after
    and static_message(symbols, loaded) == static_message(symbols, model)
}

pub fn loaded_adaptive_codes_alike(model: Adaptive<Int>, after: [u8], symbols: [Int]) -> Bool {
  claim succeeds and result

  file = model.save() + after
  (loaded, rest) = Adaptive.load_first(file, model.alphabet)
  proof twins_learn_alike(loaded, model, symbols)
  loaded.frequencies() == model.frequencies()
    and loaded.learning == model.learning
    and rest == after
    and adaptive_message(symbols, loaded) == adaptive_message(symbols, model)
}

// This and the next give a message's bytes, or none if it's refused.
fn static_message(symbols: [Int], model: Table<Int>) -> List<u8>? {
  _ = plain.encode_static(symbols, model) catch _ { [] }
  ans.encode_static(symbols, model) catch _ { return none }
}

fn adaptive_message(symbols: [Int], model: Adaptive<Int>) -> List<u8>? {
  _ = plain.encode_adaptive(symbols, model) catch _ { [] }
  ans.encode_adaptive(symbols, model) catch _ { return none }
}

// `load` takes a model's own bytes, and refuses any more.
pub fn load_table(model: Table<Int>, after: [u8]) -> Table<Int> {
  claim if after.is_empty() {
    succeeds and result.frequencies == model.frequencies
  } else {
    fails :left_over
  }

  Table.load(model.save() + after, model.alphabet)
}

pub fn load_adaptive(model: Adaptive<Int>, after: [u8]) -> Adaptive<Int> {
  claim if after.is_empty() {
    succeeds and result.frequencies() == model.frequencies() and result.learning == model.learning
  } else {
    fails :left_over
  }

  Adaptive.load(model.save() + after, model.alphabet)
}

// Whatever the bytes are, the usual constructors can make the model that they give.
pub fn could_be_made(bytes: [u8], alphabet: Alphabet<Int>) -> Bool {
  claim succeeds and result

  (fixed, _) = Table.load_first(bytes, alphabet) catch _ {
    (learner, _) = Adaptive.load_first(bytes, alphabet) catch _ { return true }
    remade = Adaptive.with_counts(alphabet, learner.frequencies(), learner.learning)
    return remade.frequencies() == learner.frequencies()
  }

  Table.new(alphabet, fixed.frequencies).frequencies == fixed.frequencies
}

// Each symbol starts a run, unless it has the frequency of the one before it.
spec fn run_count(frequencies: [Int]) -> Int {
  if frequencies.size <= 1 { return frequencies.size }
  run_count(frequencies[1..]) + if frequencies[0] == frequencies[1] { 0 } else { 1 }
}

pub fn saved_sizes(fixed: Table<Int>, learner: Adaptive<Int>) -> (Size, Size) {
  claim result.0 <= 24 + 9 * run_count(fixed.frequencies)
  claim result.1 <= 24 + 9 * run_count(learner.frequencies())

  // The runs take 9 bytes each, and the numbers before them fit in the other 24.
  proof runs_are_short(fixed.frequencies)
  proof runs_are_short(learner.frequencies())
  proof number_is_short(fixed.alphabet.size())
  proof number_is_short(learner.alphabet.size())
  proof number_is_short(learner.learning.increment)
  proof number_is_short(learner.learning.limit)
  (fixed.save().size, learner.save().size)
}

proof fn runs_are_short(frequencies: [Int]) {
  require are_frequencies(frequencies, 1 << 24), frequencies.size < 1 << 35

  claim runs_bytes(frequencies).size <= 9 * run_count(frequencies)

  if frequencies.is_empty() { return }
  length = first_run(frequencies)
  runs_are_short(frequencies[length..])
  number_is_short(2 * frequencies[0])
}
