// Codes under the largest alphabets that the package allows, and saves their models.

import ans { Adaptive, Alphabet, Table }
import /tests/numbered { alphabet_of_size, table_of }

const max_table_size = 1 << 24
const max_adaptive_size = (1 << 23) - 16

// Several blocks of symbols from all over an alphabet, including its first and last.
fn scattered(size: Int) -> List<Int> { List.filled_by(300_000, i => i * 7919 % size) + [size - 1] }

fn check_table() {
  model =
    Table.new(alphabet_of_size(max_table_size), List.filled_by(max_table_size, i => 1 + i * i))
  symbols = scattered(max_table_size)
  bytes = ans.encode_static(symbols, model)
  if ans.decode_static(bytes, model) != symbols { panic("the table's symbols didn't read back") }

  // Every frequency was scaled to 1, so a symbol has 24 bits of information.
  if 8 * bytes.size > 88 + symbols.size * 24_007 / 1000 { panic("the overhead is too large") }

  saved = model.save()
  if saved.size > 24 + 9 { panic("one run took too many bytes") }
  if Table.load(saved, model.alphabet).frequencies != model.frequencies {
    panic("the table didn't load")
  }
}

// README.md warns of this, with these figures.
fn check_flattened_counts() {
  var counts = List.filled(max_table_size, 1)
  counts[0] = 1_000_000_000
  colours = table_of(counts)
  if colours.frequencies.any(frequency => frequency != 1) { panic("a frequency isn't 1") }
  black_size = ans.encode_static(List.filled(10_000, 0), colours).size
  if black_size != 30_010 { panic("the black pixels took {black_size} bytes") }
}

// Half of the total is on one symbol, and every other one of the rest is rare, so none share a run.
fn check_coarser_table() {
  var counts = List.filled_by(max_table_size, i => i % 2)
  counts[0] = max_table_size / 2
  model = Table.new(alphabet_of_size(max_table_size), counts)
  coarse = model.coarsened(63)
  if coarse.frequencies[0] != 63 or coarse.frequencies[1..] != counts[1..] {
    panic("the coarser table has the wrong frequencies")
  }

  if coarse.save().size > model.save().size { panic("the coarser table saved larger") }
}

fn check_adaptive() {
  counts = List.filled(max_adaptive_size, 2)  // These are halved after a few symbols.
  model = Adaptive.with_counts(alphabet_of_size(max_adaptive_size), counts)
  symbols = scattered(max_adaptive_size)
  loaded = Adaptive.load(model.save(), model.alphabet)
  if ans.decode_adaptive(ans.encode_adaptive(symbols, model), loaded) != symbols {
    panic("the adaptive model's symbols didn't read back")
  }
}

fn packed_size(symbols: [Int], alphabet: Alphabet<Int>) -> Size {
  bytes = ans.pack(symbols, alphabet)
  if ans.unpack(bytes, alphabet, symbols.size) != symbols { panic("a message didn't unpack") }
  bytes.size
}

// The counts add up to more than a table's total can.
fn check_scaled_message() {
  if packed_size(List.filled(1 << 24, 0) + [1], alphabet_of_size(2)) > 2100 {
    panic("it carried no table")
  }
}

// This alphabet is too large for equal frequencies, or for a message that uses all of it.
fn check_message_beyond_equal() {
  alphabet = alphabet_of_size(max_table_size + 1)
  if packed_size([], alphabet) > 2 { panic("an empty message is too long") }
  _ = packed_size(scattered(max_table_size + 1), alphabet)
  _ = ans.pack(alphabet.symbols(), alphabet) catch :too_many_symbols(_) { return }
  panic("too many different symbols were packed")
}

fn main() {
  check_table()
  check_flattened_counts()
  check_coarser_table()
  check_adaptive()
  check_scaled_message()
  check_message_beyond_equal()
}
