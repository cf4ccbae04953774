import ans { Adaptive, Alphabet, Learning, Table }
import codec
import ./plain

// These bytes came from a separate coder, in Python. If they change, stored messages won't decode.
test "the bytes are the same everywhere" {
  alphabet = Alphabet.of("abcdr".char_list())
  spell = "abracadabra".repeat(3).char_list()
  billion = 1_000_000_000
  fixed = Table.new(alphabet, [5 * billion, 2 * billion, 1, billion, 2 * billion])
  expect codec.hex(ans.encode_static(spell, fixed))
    == "210e35f8e778f8ab97735b0551255bb1ec75e51a1655cf"

  learner = Adaptive.new(alphabet, Learning { limit: 100 })
  expect codec.hex(ans.encode_adaptive(spell, learner)) == "214ce2c32a1dc96ba8398e1a3a7177884e2f4a"
  expect Learning {} == Learning { increment: 16, limit: 1 << 24 }
}

test "a table's bytes are the plain coder's" (counts: [u32], picks: [Size]) {
  size = counts.size + 1
  model = Table.new(Alphabet.of(plain.numbers(size)), counts.map(count => Int(count) + 1) + [1])
  symbols = picks.map(pick => pick % size)
  bytes = plain.encode(plain.static_odds(symbols, model.frequencies))
  expect ans.encode_static(symbols, model) == bytes
  expect ans.decode_static(bytes, model) == symbols
}

fn check_adaptive(symbols: [Int], size: Size, increment: ans.Total, limit: ans.Total) {
  model = Adaptive.new(Alphabet.of(plain.numbers(size)), Learning { increment, limit })
  bytes = plain.encode(plain.adaptive_odds(symbols, size, increment, limit))
  expect ans.encode_adaptive(symbols, model) == bytes
  expect ans.decode_adaptive(bytes, model) == symbols
}

type Small = Int where 1 <= it <= 300

test "an adaptive model's bytes are the plain coder's" (
  size: Small,
  increment: Small,
  room: u16,
  picks: [Size],
) {
  check_adaptive(picks.map(pick => pick % size), size, increment, 2 * (size + increment) + room)
}

test "so are those of several blocks" {
  check_adaptive(plain.skewed_sample(each(65_536, 140_000), 11), 11, 400, 1 << 24)
}
