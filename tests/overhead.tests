import ans { Adaptive, Choices, Learning }
import ./numbered { alphabet_of_size, numbers, table_of }
import ./plain

// The limits are those in README.md.
fn check_overhead(bytes: [u8], message: [plain.Odds]) {
  per_symbol = if message.all(odds => odds.total <= 65_536) { 0.0011 } else { 0.007 }
  expect F64(8 * bytes.size)
    <= plain.information_bits(message) + 88.0 + per_symbol * F64(message.size)
}

fn check_static(symbols: [Int], counts: [Int]) {
  model = table_of(counts)
  check_overhead(
    ans.encode_static(symbols, model),
    plain.static_odds(symbols, plain.scaled(counts, 1 << 24)),
  )
}

test "any table stays within the overhead" (counts: [u32], picks: [Size]) {
  check_static(
    picks.map(pick => pick % (counts.size + 1)),
    counts.map(count => Int(count) + 1) + [1],
  )
}

// Its exact share is 256.99999 slots, and it gets 256.
test "so does the symbol that loses the most to rounding" {
  check_static(List.filled(200_000, 0), [1, 16_711_935])
}

test "so do symbols that are certain, or nearly, where the overhead is all there is" {
  check_static(List.filled(each(1, 16_384, 65_537, 200_000), 1), [each(0, 1), 65_535])
}

test "so does an adaptive model" {
  limit = each(1000, 1 << 24)
  symbols = plain.skewed_sample(100_000, 20)
  model = Adaptive.new(alphabet_of_size(20), Learning { increment: 400, limit })
  check_overhead(
    ans.encode_adaptive(symbols, model),
    plain.adaptive_odds(symbols, List.filled(20, 1), 400, limit),
  )
}

// Codes under a model of our own, in which each symbol picks the next row of counts.
fn check_own(symbols: [Int], rows: [List<Int>]) {
  follow = symbols.map(symbol => symbol % rows.size)
  message = List.filled_by(symbols.size, i => {
    counts = rows[if i == 0 { 0 } else { follow[i - 1] }]
    plain.odds_of(symbols[i], plain.scaled(counts, 1 << 24))
  })

  tables = rows.map(counts => table_of(counts))
  kept = ans.encode(symbols, 0, row => tables[row], (edit row, symbol) => row = symbol % rows.size)
  built = ans.encode_choices(
    symbols,
    0,
    row => Choices.new(numbers(rows[row].size), rows[row]),
    (edit row, symbol) => row = symbol % rows.size,
  )

  for bytes in [kept, built] {
    check_overhead(bytes, message)
    expect bytes == plain.encode(message)
  }
}

test "so does a user's own model" (first: [u32; 4], others: [[u32; 4]], picks: [Size]) {
  // Shifting makes the totals small enough for the lower figure.
  shift = each(0, 19)
  rows = ([first].list() + others).map(row => row.map(count => 1 + (Int(count) >> shift)))
  check_own(picks.map(pick => pick % 4), rows)
}

// Each symbol is the rarest in its row, and its share of the slots is rounded down.
test "so does one that rounds badly for several blocks, with large totals or small" {
  rest = each(16_711_935, 65_534)
  check_own(List.filled_by(140_000, i => 1 - i % 2), [[0, 1, rest], [1, rest, 0]])
}
