import ans { Adaptive, Alphabet, Learning, Table }
import ./plain

// The limits are those in README.md.
fn check_overhead(bytes: [u8], message: [plain.Odds]) {
  per_symbol = if message.all(odds => odds.total <= 65_536) { 0.0011 } else { 0.007 }
  expect F64(8 * bytes.size)
    <= plain.information_bits(message) + 88.0 + per_symbol * F64(message.size)
}

fn check_static(symbols: [Int], counts: [Int]) {
  model = Table.new(Alphabet.of(plain.numbers(counts.size)), counts)
  check_overhead(
    ans.encode_static(symbols, model),
    plain.static_odds(symbols, plain.scaled(counts, 1 << 24)),
  )
}

test "any table stays within the overhead" (counts: [u32], picks: [Size]) {
  check_static(
    picks.map(pick => pick % (counts.size + 1)),
    counts.map(count => Int(count) + 1) + [1],
  )
}

// Its exact share is 256.99999 slots, and it gets 256.
test "so does the symbol that loses the most to rounding" {
  check_static(List.filled(200_000, 0), [1, 16_711_935])
}

test "so do symbols that are certain, or nearly, where the overhead is all there is" {
  check_static(List.filled(each(1, 16_384, 65_537, 200_000), 1), [each(0, 1), 65_535])
}

test "so does an adaptive model" {
  limit = each(1000, 1 << 24)
  symbols = plain.skewed_sample(100_000, 20)
  model = Adaptive.new(Alphabet.of(plain.numbers(20)), Learning { increment: 400, limit })
  check_overhead(
    ans.encode_adaptive(symbols, model),
    plain.adaptive_odds(symbols, List.filled(20, 1), 400, limit),
  )
}
