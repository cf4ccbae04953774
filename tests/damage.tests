import ans { Adaptive, Alphabet, Choices, Table }
import ./numbered { numbers, table_of }
import ./plain
import ./skewed { Kind, adaptive, choices, counts, decode, encode, fixed }

test "a message that's cut anywhere is refused" {
  kind = each(Kind.all)
  bytes = encode(kind, plain.skewed_sample(200, 5))
  for size in 0..bytes.size {
    expect decode(kind, bytes[..size]) fails ans.DecodeError.truncated
  }
}

// Not every flip is noticed under every model, but under these they are.
test "a flip of any bit is refused" {
  kind = each(Kind.all)
  bytes = encode(kind, plain.skewed_sample(60, 5))
  for bit in 0..8 * bytes.size {
    var damaged = copy bytes
    damaged[bit / 8] ^= u8(1) << (bit % 8)
    expect decode(kind, damaged) fails ans.DecodeError(_)
  }
}

// Two whole blocks and a short one. Nearly every symbol is the likeliest, so the bytes are few.
fn long_message() -> List<Int> {
  List.filled_by(2 * 65_536 + 50, i => if i % 65_536 < 4 or i % 65_536 > 65_531 {
    1 + i % 4
  } else {
    0
  })
}

// Where each block starts, and where the last one ends, going by the plain coder.
fn block_edges(kind: Kind, symbols: [Int]) -> List<Int> {
  message = match kind {
    :fixed | :choices => plain.static_odds(symbols, counts)
    :adaptive => plain.adaptive_odds(symbols, counts, 16, 200)
  }

  var edges: List<Int> = [3]
  for block in message.chunks(65_536) {
    edges.push(edges[edges.size - 1] + plain.encode_block(block).size)
  }

  edges
}

// The count, and each block's state, first word and last word.
fn near_edges(edges: [Int]) -> List<Int> {
  numbers(edges[edges.size - 1]).filter(at => edges.any(edge => edge - 3 <= at < edge + 10))
}

test "a message of several blocks is refused if it's cut anywhere" {
  set_time_limit(120s)
  kind = each(Kind.all)
  bytes = encode(kind, long_message())
  for size in 0..bytes.size {
    expect decode(kind, bytes[..size]) fails ans.DecodeError.truncated
  }
}

test "it's refused if any bit is flipped near the edge of a block" {
  set_time_limit(120s)
  (kind, bit, symbols) = (each(Kind.all), each(0..8), long_message())
  (bytes, edges) = (encode(kind, symbols), block_edges(kind, symbols))
  expect edges.size == 4 and edges[3] == bytes.size
  for at in near_edges(edges) {
    var damaged = copy bytes
    damaged[at] ^= u8(1) << bit
    expect decode(kind, damaged) fails ans.DecodeError(_)
  }
}

fn read_block(edit decoder: ans.Decoder, model: Table<Int>) {
  for _ in 0..min(decoder.remaining, 65_536) { _ = decoder.next(model) }
}

test "a damaged block is noticed by its own end, and spares the blocks before it" {
  (symbols, model, block) = (long_message(), fixed(), each(0..3))
  var bytes = encode(:fixed, symbols)
  bytes[block_edges(:fixed, symbols)[block] + 7] ^= 1
  var decoder = ans.Decoder.new(bytes)
  for symbol in symbols[..block * 65_536] { expect decoder.next(model) == symbol }
  expect read_block(edit decoder, model) fails ans.DecodeError(_)
}

// A user's update may rely on a symbol being possible, as a game relies on a move being legal.
test "any bytes give only possible symbols, until the damage is noticed" (
  kind: Kind,
  state: u64,
  words: [u8],
) {
  bytes = concat([[100], state.be_bytes(), words])
  var decoder = ans.Decoder.new(bytes)
  for _ in 0..100 {
    symbol = match kind {
      :fixed => decoder.next(fixed())
      :adaptive => decoder.next(adaptive())
      :choices => decoder.next(choices())
    } catch _ {
      return
    }

    expect counts[symbol] > 0
  }
}

// The format has no checksum, and this is why README.md tells users to add one.
test "under equal frequencies, a flipped word gives a wrong symbol and no error" {
  flat = table_of(List.filled(256, 1))
  symbols = plain.skewed_sample(100, 256)
  var bytes = ans.encode_static(symbols, flat)
  bytes[50] ^= 1
  expect ans.decode_static(bytes, flat) != symbols
}

type ShortList = List<u32> where it.size <= 40

test "under any counts, a cut or an extra byte is refused" (
  drawn: ShortList,
  picks: ShortList,
  extra: u8,
) {
  weights = drawn.map(count => Int(count) + 1) + [1]
  symbols = picks.map(pick => Int(pick) % weights.size)
  listed = numbers(weights.size)
  check_ends(symbols, Table.new(Alphabet.of(listed), weights), extra)
  check_ends(symbols, Adaptive.with_counts(Alphabet.of(listed), weights), extra)
  check_ends(symbols, Choices.new(listed, weights), extra)
}

fn check_ends<P: ans.Prediction>(symbols: [P.Symbol], model: P, extra: u8) {
  bytes = ans.encode(symbols, (), _ => model, (edit _, _) => {})
  expect ans.decode(bytes + [extra], (), _ => model, (edit _, _) => {}) fails :left_over
  for size in 0..bytes.size {
    expect ans.decode(bytes[..size], (), _ => model, (edit _, _) => {}) fails :truncated
  }
}
