// Coding a symbol at a time, with an Encoder and a Decoder.

import ans { Adaptive, Decoder, Encoder }
import codec
import ./numbered { alphabet_of_size, table_of }

test "an Encoder goes on after it's finished, and its copy goes its own way" {
  coin = table_of([1, 1])
  var original = Encoder.new()
  original.put(coin, 1)
  expect codec.hex(original.finish()) == "010001000080000000"

  var copied = copy original
  original.put(coin, 0)
  copied.put(coin, 1)
  expect codec.hex(original.finish()) == "020002000080000000"
  expect codec.hex(copied.finish()) == "020002000180000000"
}

fn send(edit model: Adaptive<Int>, symbols: [Int]) -> List<u8> {
  var encoder = Encoder.new()
  for symbol in symbols {
    encoder.put(model, symbol)
    model.update(symbol)
  }

  encoder.finish()
}

fn receive(edit model: Adaptive<Int>, edit decoder: Decoder) -> List<Int> {
  var symbols = List<Int>()
  while decoder.remaining > 0 {
    symbol = decoder.next(model)
    model.update(symbol)
    symbols.push(symbol)
  }

  symbols
}

test "a model carries on to the next message" {
  var sender = Adaptive.new(alphabet_of_size(3))
  first = send(edit sender, [0, 0, 1])
  second = send(edit sender, [0, 2])
  expect codec.hex(first) == "03003aad3019eb23d1"
  expect codec.hex(second) == "020033c5d14b5bcb4b"

  joined = first + second
  var receiver = Adaptive.new(alphabet_of_size(3)), first_decoder = Decoder.new(joined)
  expect receive(edit receiver, edit first_decoder) == [0, 0, 1]
  var second_decoder = Decoder.new(first_decoder.rest())
  expect receive(edit receiver, edit second_decoder) == [0, 2]
  expect receiver.frequencies() == [49, 17, 17]
  expect second_decoder.rest().is_empty()
}
