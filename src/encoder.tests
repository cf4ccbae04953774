import ./choices { Choices }

fn coin() -> Choices<Bool> { Choices<Bool>.new([false, true], [1, 1]) }

test "an empty message is one byte" { expect Encoder.new().finish() == [0] }

// Going backward from 2^47, tails gives 2^48, and then heads gives 2^49 + 2^31.
test "two coin tosses, worked by hand" {
  var encoder = Encoder.new()
  encoder.put(coin(), true)
  encoder.put(coin(), false)
  expect encoder.finish() == [2, 0x00, 0x02, 0x00, 0x00, 0x80, 0x00, 0x00, 0x00]
}

test "an impossible symbol is refused, and leaves no trace" {
  var encoder = Encoder.new()
  encoder.put(coin(), true)
  before = encoder.finish()
  two_headed = Choices<Bool>.new([false, true], [0, 1])
  expect encoder.put(two_headed, false) fails Impossible { position: 1 }
  expect encoder.finish() == before
}
