// Messages that can't be encoded.

import ans
import ./skewed { Kind, encode }

type Symbol = Int where 0 <= it <= 6

// The count of 5 is zero, and 6 isn't in the alphabet.
test "a refusal names the first impossible symbol" (kind: Kind, drawn: [Symbol]) {
  symbols = drawn.map(Int)
  expect refused_at(kind, symbols) == symbols.find_where(symbol => symbol >= 5)
}

fn refused_at(kind: Kind, symbols: [Int]) -> Int? {
  _ = encode(kind, symbols) catch ans.Impossible { position } { return position }
  none
}
