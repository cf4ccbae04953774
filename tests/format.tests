import ans { Adaptive, Alphabet, Choices, Learning, Table }
import codec
import ./numbered { UpTo300, alphabet_of_size, numbers }
import ./plain

// These bytes came from a separate coder, in Python. If they change, stored messages won't decode.
test "the bytes are the same everywhere" {
  alphabet = Alphabet.of("abcdr".char_list())
  spell = "abracadabra".repeat(3).char_list()
  billion = 1_000_000_000
  fixed = Table.new(alphabet, [5 * billion, 2 * billion, 1, billion, 2 * billion])
  expect codec.hex(ans.encode_static(spell, fixed))
    == "210e35f8e778f8ab97735b0551255bb1ec75e51a1655cf"

  learner = Adaptive.new(alphabet, Learning { limit: 100 })
  expect codec.hex(ans.encode_adaptive(spell, learner)) == "214ce2c32a1dc96ba8398e1a3a7177884e2f4a"
  expect Learning {} == Learning { increment: 16, limit: 1 << 24 }
}

// Codes under each kind of model, starting from counts that may have to be scaled.
fn check_each_kind(counts: [Int], picks: [Size], learning: Learning = Learning {}) {
  listed = numbers(counts.size)
  possible = listed.filter(symbol => counts[symbol] > 0)
  symbols = picks.map(pick => possible[pick % possible.size])
  frequencies = plain.scaled(counts, 1 << 24)
  bytes = plain.encode(plain.static_odds(symbols, frequencies))

  model = Table.new(Alphabet.of(listed), counts)
  expect model.frequencies == frequencies
  expect ans.encode_static(symbols, model) == bytes
  expect ans.decode_static(bytes, model) == symbols

  choices = Choices.new(listed, counts)
  expect choices.frequencies == frequencies
  expect ans.encode_choices(symbols, (), _ => choices, (edit _, _) => {}) == bytes
  expect ans.decode_choices(bytes, (), _ => choices, (edit _, _) => {}) == symbols

  learner = Adaptive.with_counts(Alphabet.of(listed), counts, learning)
  learned = plain.encode(plain.adaptive_odds(symbols, counts, learning.increment, learning.limit))
  expect learner.frequencies() == plain.scaled(counts, learning.limit)
  expect ans.encode_adaptive(symbols, learner) == learned
  expect ans.decode_adaptive(learned, learner) == symbols
}

type Count = Int where it >= 0

test "each kind's bytes are the plain coder's" (
  large: [Count],
  counts: [u32],
  picks: [Size],
  room: u16,
) {
  all = large.map(Int) + counts.map(Int) + [1]
  check_each_kind(all, picks, Learning { limit: 2 * (all.size + 16) + room })
}

test "so they are for counts that add up to the limit, or just under or over it" {
  total = (1 << 24) + each(-1..=2)
  check_each_kind([total - 1000, 0, 998, 1, 1], [0, 1, 2, 3, 0, 0])
}

fn check_adaptive(symbols: [Int], size: Size, increment: ans.Total, limit: ans.Total) {
  model = Adaptive.new(alphabet_of_size(size), Learning { increment, limit })
  bytes = plain.encode(plain.adaptive_odds(symbols, List.filled(size, 1), increment, limit))
  expect ans.encode_adaptive(symbols, model) == bytes
  expect ans.decode_adaptive(bytes, model) == symbols
}

test "an adaptive model's bytes are the plain coder's" (
  size: UpTo300,
  increment: UpTo300,
  room: u16,
  picks: [Size],
) {
  check_adaptive(picks.map(pick => pick % size), size, increment, 2 * (size + increment) + room)
}

test "so are those of several blocks" {
  check_adaptive(plain.skewed_sample(each(65_536, 140_000), 11), 11, 400, 1 << 24)
}
