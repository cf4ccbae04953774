// Codes under the largest alphabets that the package allows.

import ans { Adaptive, Alphabet, Table }

const max_table_size = 1 << 24
const max_adaptive_size = (1 << 23) - 16

fn numbers(size: Size) -> Alphabet<Int> { Alphabet.of(List.filled_by(size, i => i)) }

// Several blocks of symbols from all over an alphabet, including its first and last.
fn scattered(size: Int) -> List<Int> { List.filled_by(300_000, i => i * 7919 % size) + [size - 1] }

fn check_table() {
  model = Table.new(numbers(max_table_size), List.filled_by(max_table_size, i => 1 + i * i))
  symbols = scattered(max_table_size)
  bytes = ans.encode_static(symbols, model)
  if ans.decode_static(bytes, model) != symbols { panic("the table's symbols didn't read back") }

  // Every frequency was scaled to 1, so a symbol has 24 bits of information.
  if 8 * bytes.size > 88 + symbols.size * 24_007 / 1000 { panic("the overhead is too large") }
}

fn check_adaptive() {
  counts = List.filled(max_adaptive_size, 2)  // These are halved after a few symbols.
  model = Adaptive.with_counts(numbers(max_adaptive_size), counts)
  symbols = scattered(max_adaptive_size)
  if ans.decode_adaptive(ans.encode_adaptive(symbols, model), model) != symbols {
    panic("the adaptive model's symbols didn't read back")
  }
}

fn main() {
  check_table()
  check_adaptive()
}
