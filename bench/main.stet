// Times each kind of model on the residuals of a 12-megapixel color image, and on a large alphabet.

import ans { Adaptive, Alphabet, Choices, Table }
import random

const symbol_count = 36_000_000

// Numbers from 0 up to `size`, of which the larger are exponentially rarer.
fn sample(count: Size, size: Int, mean: F64) -> List<Int> {
  var rng = random.new(1)
  List.filled_by(count, _ => (-mean * rng.float().ln()).to_int_clamped(0, size - 1))
}

fn time<E>(
  name: Str,
  symbols: [Int],
  encode: fn() -> List<u8> fails E,
  decode: fn([u8]) -> List<Int> fails E,
) {
  start = Clock.monotonic()
  bytes = encode()
  middle = Clock.monotonic()
  decoded = decode(bytes)
  end = Clock.monotonic()
  if decoded != symbols { panic("the symbols didn't read back") }

  count = F64(symbols.size)
  bits = (F64(8 * bytes.size) / count).to_fixed(4)
  encoding = ((middle - start).float_seconds() * 1e9 / count).to_fixed(1)
  decoding = ((end - middle).float_seconds() * 1e9 / count).to_fixed(1)
  Console.print(
    "{name}: a symbol takes {bits} bits, {encoding} ns to encode, {decoding} ns to decode"
  )
}

fn main() {
  for (size, mean) in [(256, 6.0), (1_000_000, 50_000.0)] {
    alphabet = Alphabet.of(List.filled_by(size, i => i))
    symbols = sample(symbol_count, size, mean)
    fixed = Table.new(alphabet, alphabet.count(symbols))
    time(
      "static, {size}",
      symbols,
      () => ans.encode_static(symbols, fixed),
      bytes => ans.decode_static(bytes, fixed),
    )
    learner = Adaptive.new(alphabet)
    time(
      "adaptive, {size}",
      symbols,
      () => ans.encode_adaptive(symbols, learner),
      bytes => ans.decode_adaptive(bytes, learner),
    )
  }

  moves = sample(1_000_000, 30, 3.0)
  time(
    "choices, 30",
    moves,
    () => ans.encode_choices(moves, 30, ranked, (edit _, _) => {}),
    bytes => ans.decode_choices(bytes, 30, ranked, (edit _, _) => {}),
  )
}

fn ranked(count: Int) -> Choices<Int> {
  Choices<Int>.new(
    List.filled_by(count, rank => rank),
    List.filled_by(count, rank => 1000 / (rank + 1)),
  )
}
