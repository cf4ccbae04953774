// Listed symbols that aren't `==` to themselves, and so have slots but can't be encoded.

import ans { Choices, Decoder }

const nan = 0.0 / 0.0
const one: List<u8> = [0x01, 0x00, 0x01, 0x00, 0x00, 0x00, 0x00, 0x00, 0x00]
const flipped: List<u8> = [0x01, 0x00, 0x01, 0x00, 0x00, 0x80, 0x00, 0x00, 0x00]

fn one_or_nan() -> Choices<F64> { Choices<F64>.new([1.0, nan], [1, 1]) }

test "bytes that lead to a NaN are damaged, however they're read" {
  kept = one_or_nan()
  expect ans.decode(flipped, (), _ => kept, (edit _, _) => {}) fails :damaged
  expect ans.decode_choices(flipped, (), _ => one_or_nan(), (edit _, _) => {}) fails :damaged

  var decoder = Decoder.new(flipped)
  expect decoder.next(kept) fails :damaged
  expect decoder.remaining == 1 and decoder.rest() == flipped[1..]
  expect decoder.next(Choices<F64>.new([1.0, 2.0], [1, 1])) == 2.0
}

test "a NaN keeps its share of the slots, and can't be encoded" {
  kept = one_or_nan()
  expect ans.encode([1.0], (), _ => kept, (edit _, _) => {}) == one
  expect ans.decode(one, (), _ => kept, (edit _, _) => {}) == [1.0]
  expect ans.encode([nan], (), _ => kept, (edit _, _) => {}) fails ans.Impossible { position: 0 }
}
