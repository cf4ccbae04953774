// Listed symbols that aren't `==` to themselves, and so have slots but can't be encoded.

import ans { Choices, Decoder, Encoder }
import ./numbered { numbers }

const nan = 0.0 / 0.0
const one: List<u8> = [0x01, 0x00, 0x01, 0x00, 0x00, 0x00, 0x00, 0x00, 0x00]
const flipped: List<u8> = [0x01, 0x00, 0x01, 0x00, 0x00, 0x80, 0x00, 0x00, 0x00]

fn one_or_nan() -> Choices<F64> { Choices<F64>.new([1.0, nan], [1, 1]) }

test "bytes that lead to a NaN are damaged, however they're read" {
  kept = one_or_nan()
  expect ans.decode(flipped, (), _ => kept, (edit _, _) => {}) fails :damaged
  expect ans.decode_choices(flipped, (), _ => one_or_nan(), (edit _, _) => {}) fails :damaged

  var decoder = Decoder.new(flipped)
  expect decoder.next(kept) fails :damaged
  expect decoder.remaining == 1 and decoder.rest() == flipped[1..]
  expect decoder.next(Choices<F64>.new([1.0, 2.0], [1, 1])) == 2.0
}

test "a NaN keeps its share of the slots, and can't be encoded" {
  kept = one_or_nan()
  expect ans.encode([1.0], (), _ => kept, (edit _, _) => {}) == one
  expect ans.decode(one, (), _ => kept, (edit _, _) => {}) == [1.0]
  expect ans.encode([nan], (), _ => kept, (edit _, _) => {}) fails ans.Impossible { position: 0 }
}

type Face = Int where 0 <= it < 3

// This `==` needn't be reflexive, symmetric or transitive.
type Domino { left: Face, right: Face }

Domino is Equal {
  fn equals(self, other: Self) -> Bool { @right == other.left }
}

fn can_encode(choices: Choices<Domino>, domino: Domino) -> Bool {
  var encoder = Encoder.new()
  encoder.put(choices, domino) catch _ { return false }
  true
}

test "under any `==`, an entry decodes just if its symbol can be encoded" (
  first: Domino,
  others: [(Domino, Face)],
) {
  (listed, counts) = ([first] + others.map(each => each.0), [1] + others.map(each => Int(each.1)))
  (choices, places) = (Choices.new(listed, counts), Choices.new(numbers(counts.size), counts))
  for place, domino in listed {
    if counts[place] == 0 { continue }
    bytes = ans.encode([place], (), _ => places, (edit _, _) => {})
    var decoder = Decoder.new(bytes)
    if can_encode(choices, domino) {
      decoded = decoder.next(choices)
      expect (decoded.left, decoded.right) == (domino.left, domino.right)
    } else {
      expect decoder.next(choices) fails :damaged
    }
  }
}
