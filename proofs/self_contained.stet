// Laws about `pack` and `unpack`. Like those in round_trip.stet, they call a stand-in before the
// real function reaches `encode_static` or `decode_static`.

import ans { Alphabet, DecodeError, Table }
import ./message_odds { is_possible, static_odds }
import ./plain

// Symbols that were packed come back.
pub fn packed_trip(symbols: [Int], alphabet: Alphabet<Int>, max_symbols: Size) -> List<Int> {
  require symbols.size <= max_symbols

  claim never fails DecodeError
  claim if succeeds { result == symbols }

  if not symbols.is_empty() {
    fitted = fitted_table(symbols, alphabet)
    file = fitted.save() + plain.encode_static(symbols, fitted)
    (loaded, message) = Table.load_first(file, alphabet)
    prove static_odds(loaded, symbols) == static_odds(fitted, symbols)
    _ = plain.decode_static(message, loaded, max_symbols, symbols)
    if equal_table(alphabet) is some(equal) {
      prove is_possible(static_odds(equal, symbols))
      _ = plain.decode_static(plain.encode_static(symbols, equal), equal, max_symbols, symbols)
    }
  }

  ans.unpack(ans.pack(symbols, alphabet), alphabet, max_symbols)
}

// A message is one byte longer than the shorter of its two forms, and a tie carries no table.
pub fn takes_the_shorter_form(symbols: [Int], alphabet: Alphabet<Int>) -> Bool {
  require not symbols.is_empty()

  claim if succeeds { result }

  fitted = fitted_table(symbols, alphabet)
  with_table = fitted.save() + plain.encode_static(symbols, fitted)
  if equal_table(alphabet) is some(equal) {
    without_table = plain.encode_static(symbols, equal)
    if without_table.size <= with_table.size {
      return ans.pack(symbols, alphabet) == ['E'] + without_table
    }
  }

  ans.pack(symbols, alphabet) == ['F'] + with_table
}

// Packing refuses a symbol that's outside the alphabet, and otherwise only a message that no table
// could hold.
pub fn packed(symbols: [Int], alphabet: Alphabet<Int>) -> List<u8> {
  claim succeeds
    == (symbols.all(symbol => alphabet.symbols().has(symbol))
      and alphabet.symbols().count(symbol => symbols.has(symbol)) <= 1 << 24)
  claim if symbols.is_empty() { succeeds and result == ['E', 0] }

  if not symbols.is_empty() {
    counts = alphabet.count(symbols) catch _ { return ans.pack(symbols, alphabet) }
    proof counts_show_what_is_used(counts, alphabet.symbols(), symbols)
    fitted = fitted_table(symbols, alphabet) catch _ { return ans.pack(symbols, alphabet) }
    _ = plain.encode_static(symbols, fitted)
    if equal_table(alphabet) is some(equal) {
      prove is_possible(static_odds(equal, symbols))
      _ = plain.encode_static(symbols, equal)
    }
  }

  ans.pack(symbols, alphabet)
}

fn fitted_table(symbols: [Int], alphabet: Alphabet<Int>) -> Table<Int> {
  claim if succeeds { is_possible(static_odds(result, symbols)) }

  Table.new(alphabet, alphabet.count(symbols))
}

fn equal_table(alphabet: Alphabet<Int>) -> Table<Int>? {
  claim (result is not none) == (1 <= alphabet.size() <= 1 << 24)

  Table.new(alphabet, List.filled(alphabet.size(), 1)) catch _ { return none }
}

proof fn counts_show_what_is_used(counts: [Int], listed: [Int], symbols: [Int]) {
  require counts.size == listed.size
  require every i, symbol in listed { counts[i] == symbols.count_of(symbol) }

  claim counts.count(count => count > 0) == listed.count(symbol => symbols.has(symbol))

  if not counts.is_empty() { counts_show_what_is_used(counts[1..], listed[1..], symbols) }
}
