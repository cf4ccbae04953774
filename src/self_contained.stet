// The bytes of a self-contained message, as docs/format.md gives them. They're built from the
// package's own public calls, and `pack` and `unpack` have their claims in ans.stet.

import ../ans {
  Alphabet, DecodeError, Decoder, Encoder, ModelError, Table, decode_static, encode_static,
}

// The first byte says which frequencies the message is coded under.
const equal_tag: u8 = 'E'
const fitted_tag: u8 = 'F'

pub fn pack<S: Key + Copy + Owned>(symbols: [S], alphabet: Alphabet<S>) -> List<u8>
    fails ModelError {
  // No table can be fitted to no symbols, and their bytes are the same under any model.
  if symbols.is_empty() { return [equal_tag] + Encoder.new().finish() }

  fitted = Table.new(alphabet, alphabet.count(symbols))
  with_table = fitted.save() + encode_counted(symbols, fitted)
  if equal_table(alphabet) is some(equal) {
    without_table = encode_counted(symbols, equal)
    if without_table.size <= with_table.size { return [equal_tag] + without_table }
  }

  [fitted_tag] + with_table
}

pub fn unpack<S: Key + Copy + Owned>(
  bytes: [u8],
  alphabet: Alphabet<S>,
  max_symbols: Size,
) -> List<S> fails DecodeError {
  tag = bytes.first() else fail :truncated
  body = bytes[1..]
  if tag == fitted_tag {
    (fitted, message) = Table.load_first(body, alphabet) catch e {
      fail if e is :truncated { :truncated } else { :damaged }
    }

    return decode_static(message, fitted, max_symbols)
  }

  if tag != equal_tag { fail :damaged }

  // An empty message has to read back even if the alphabet has no equal frequencies.
  decoder = Decoder.new(body, max_symbols)
  if decoder.remaining == 0 {
    decoder.finish()
    return []
  }

  equal = equal_table(alphabet) else fail :damaged
  decode_static(body, equal, max_symbols)
}

// This is none if the alphabet is empty, or has more symbols than can be possible at once.
fn equal_table<S: Key + Copy + Owned>(alphabet: Alphabet<S>) -> Table<S>? {
  Table.new(alphabet, List.filled(alphabet.size(), 1)) catch _ { return none }
}

// Both of pack's tables give a chance to each symbol that it counted, so this never fails there, as
// proofs/self_contained.stet shows. A `panic` would keep callers from claiming that they never do.
fn encode_counted<S: Key + Copy + Owned>(symbols: [S], model: Table<S>) -> List<u8>
    fails ModelError {
  encode_static(symbols, model) catch e { fail :not_in_alphabet(e.position) }
}
