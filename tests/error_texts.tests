// What a user reads when an error is printed.

import ans { Table }
import ./numbered { alphabet_of_size, table_of }

fn error_text<E: Shown>(call: fn() fails E) -> Text {
  call() catch e { return "{e}" }
  "no error"
}

test "a message that's too long names the limit" {
  alphabet = alphabet_of_size(256)
  bytes = ans.pack([1, 2, 3], alphabet)
  expect error_text(() => _ = ans.unpack(bytes, alphabet, 2))
    == "the message is longer than max_symbols, which is 2"
}

test "an impossible symbol names its position" {
  model = table_of([1, 1])
  expect error_text(() => _ = ans.encode_static([0, 2], model))
    == "the symbol at position 1 is impossible under the model"
}

fn load_error_text(bytes: [u8], size: Size) -> Text {
  alphabet = alphabet_of_size(size)
  error_text(() => _ = Table.load(bytes, alphabet))
}

test "a table that doesn't load says why" {
  expect load_error_text([0x41, 0x03, 0x04, 0x10, 0x03, 0x00, 0x00], 4)
    == "the bytes hold the other kind of model"
  expect load_error_text([0x54, 0x03], 4) == "the model was saved for an alphabet of size 3"
  expect load_error_text([0x54, 0x03], 3) == "the bytes end before the model does"
}
