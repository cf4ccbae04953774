// Laws that coding under a user's own model never panics and always ends. That depends on their
// `predict` and `update`, so each law is about a sample model.

import ans { Adaptive, Choices, Prediction, Table }

// With a `predict` and an `update` that don't panic, nor does coding under a user's own model. This
// one builds Choices from any lists at all, and the symbols so far pick which, so damaged bytes can
// lead it to counts that are negative, huge or missing.
pub fn built_choices_never_panic(symbols: [Int], bytes: [u8], lists: [(List<Int>, List<Int>)]) {
  claim never panics
  claim terminates

  _ = ans.encode_choices(symbols, 0, state => build(lists, state), follow) catch _ {}
  _ = ans.decode_choices(bytes, 0, state => build(lists, state), follow) catch _ {}
}

fn build(lists: [(List<Int>, List<Int>)], state: Int) -> Choices<Int> {
  (symbols, counts) = lists.get(state) else return Choices<Int>.new([], [])
  Choices.new(symbols, counts)
}

fn follow(edit state: Int, symbol: Int) { state +%= symbol }

// The same, for a model that picks among predictions that it keeps.
pub fn kept_predictions_never_panic(
  symbols: [Int],
  bytes: [u8],
  tables: [Table<Int>],
  learners: [Adaptive<Int>],
  choices: [Choices<Int>],
) {
  require tables.size > 0, learners.size > 0, choices.size > 0

  claim never panics
  claim terminates

  code_under_kept(symbols, bytes, tables)
  code_under_kept(symbols, bytes, learners)
  code_under_kept(symbols, bytes, choices)
}

fn code_under_kept<P: Prediction>(symbols: [P.Symbol], bytes: [u8], kept: [P]) {
  require kept.size > 0

  _ = ans.encode(
    symbols,
    0,
    at => kept[at.floor_mod(kept.size)],
    (edit at, _) => at +%= 1,
  ) catch _ {}
  _ = ans.decode(bytes, 0, at => kept[at.floor_mod(kept.size)], (edit at, _) => at +%= 1) catch _ {}
}
