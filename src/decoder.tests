import ./choices { Choices }
import ./encoder { Encoder }

fn loaded_die() -> Choices<Int> {
  Choices<Int>.new([0, 1, 2, 3, 4, 5], [9_999_999, 1, 2, 30, 4000, 500_000])
}

fn encoded(rolls: [Int]) -> List<u8> {
  die = loaded_die()
  var encoder = Encoder.new()
  for roll in rolls { encoder.put(die, roll) }
  encoder.finish()
}

test "messages that end around a block's edge read back, and leave what follows them" {
  count = each(0, 1, block_size - 1, block_size, block_size + 1, 2 * block_size)
  rolls = List.filled_by(count, i => i * i / 7 % 6)
  bytes = encoded(rolls) + [1, 2, 3]
  die = loaded_die()
  var decoder = Decoder.new(bytes)
  expect decoder.remaining == count
  for roll in rolls { expect decoder.next(die) == roll }
  expect decoder.next(die) fails :no_more_symbols
  expect decoder.rest() == [1, 2, 3]
}

test "one message can mix alphabets" {
  names = Choices<Text>.new(["Ada", "Grace"], [1, 2])
  var encoder = Encoder.new()
  encoder.put(names, "Grace")
  encoder.put(loaded_die(), 4)
  bytes = encoder.finish()

  var decoder = Decoder.new(bytes)
  expect decoder.next(names) == "Grace"
  expect decoder.finish() fails :left_over
  expect decoder.next(loaded_die()) == 4
  expect decoder.finish() succeeds
}

test "a count that's too large is refused before any symbol is read" {
  bytes = encoded([1, 2, 3])
  expect Decoder.new(bytes, max_symbols: 3) succeeds
  expect Decoder.new(bytes, max_symbols: 2) fails :over_limit(2)
  expect Decoder.new([]) fails :truncated
  expect Decoder.new(concat([[0xff, 0xff, 0xff], bytes])) fails :truncated
  expect Decoder.new(List.filled(each(8, 20), u8(0xff)) + bytes) fails :damaged
}

test "a block that starts or ends in the wrong state is refused, each time that it's tried" {
  bytes: List<u8> = [1, each(0x00, 0x01, 0x80), 0, 0, 0, 0, 0, 0, 0]
  var decoder = Decoder.new(bytes)
  expect decoder.next(loaded_die()) fails :damaged
  expect decoder.next(loaded_die()) fails :damaged
}
