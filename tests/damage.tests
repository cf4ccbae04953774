import ans { Adaptive, Alphabet, Choices, Learning, Table }
import ./plain

type Kind = fixed | adaptive | choices

const counts: List<Int> = [9_000_000, 70_000, 500, 3, 1, 0]

fn fixed() -> Table<Int> { Table.new(Alphabet.of(plain.numbers(6)), counts) }

fn adaptive() -> Adaptive<Int> {
  Adaptive.with_counts(Alphabet.of(plain.numbers(6)), counts, Learning { limit: 200 })
}

fn choices() -> Choices<Int> { Choices.new(plain.numbers(6), counts) }

fn encode(kind: Kind, symbols: [Int]) -> List<u8> {
  match kind {
    :fixed => ans.encode_static(symbols, fixed())
    :adaptive => ans.encode_adaptive(symbols, adaptive())
    :choices => ans.encode_choices(symbols, (), _ => choices(), (edit _, _) => {})
  }
}

fn decode(kind: Kind, bytes: [u8]) -> List<Int> {
  match kind {
    :fixed => ans.decode_static(bytes, fixed())
    :adaptive => ans.decode_adaptive(bytes, adaptive())
    :choices => ans.decode_choices(bytes, (), _ => choices(), (edit _, _) => {})
  }
}

test "a message that's cut anywhere is refused" {
  kind = each(Kind.all)
  bytes = encode(kind, plain.skewed_sample(200, 5))
  for size in 0..bytes.size {
    expect decode(kind, bytes[..size]) fails ans.DecodeError.truncated
  }
}

// Not every flip is noticed under every model, but under these they are.
test "a flip of any bit is refused" {
  kind = each(Kind.all)
  bytes = encode(kind, plain.skewed_sample(60, 5))
  for bit in 0..8 * bytes.size {
    var damaged = copy bytes
    damaged[bit / 8] ^= u8(1) << (bit % 8)
    expect decode(kind, damaged) fails ans.DecodeError(_)
  }
}

// A user's update may rely on a symbol being possible, as a game relies on a move being legal.
test "any bytes give only possible symbols, until the damage is noticed" (
  kind: Kind,
  state: u64,
  words: [u8],
) {
  bytes = concat([[100], state.be_bytes(), words])
  var decoder = ans.Decoder.new(bytes)
  for _ in 0..100 {
    symbol = match kind {
      :fixed => decoder.next(fixed())
      :adaptive => decoder.next(adaptive())
      :choices => decoder.next(choices())
    } catch _ {
      return
    }

    expect counts[symbol] > 0
  }
}
