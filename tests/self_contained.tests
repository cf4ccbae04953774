import ans { Alphabet, DecodeError, Table }
import codec
import ./numbered { UpTo300, alphabet_of_size, numbers }
import ./plain

test "a tile of 16-bit residuals carries a small table" {
  alphabet = alphabet_of_size(65_536)
  tile = List.filled_by(4096, i => 32_768 + Int(u16(i).count_ones()))
  fitted = Table.new(alphabet, alphabet.count(tile))
  expect fitted.save().size <= 50
  expect ans.encode_static(tile, fitted).size == 1462

  bytes = ans.pack(tile, alphabet)
  expect bytes.size <= 1513
  expect ans.unpack(bytes, alphabet, 4096) == tile
  expect ans.unpack(bytes, alphabet, 4095) fails :over_limit(4095)
}

test "a handful of symbols, or noise, carries no table" {
  alphabet = alphabet_of_size(256)
  hello = "hello".bytes.map(Int)
  expect ans.encode_static(hello, Table.new(alphabet, List.filled(256, 1))).size == 13

  (symbols, most) = each((hello, 14), (numbers(256), 267))
  bytes = ans.pack(symbols, alphabet)
  expect bytes.size <= most
  expect ans.unpack(bytes, alphabet, symbols.size) == symbols
  expect ans.unpack(bytes, alphabet, symbols.size - 1) fails :over_limit(_)
  expect ans.unpack(bytes[..bytes.size - 1], alphabet, 256) fails :truncated
  expect ans.unpack(bytes + [0], alphabet, 256) fails :left_over
}

test "an empty list reads back, even under an empty alphabet" {
  alphabet = alphabet_of_size(each(0, 1, 256))
  bytes = ans.pack([], alphabet)
  expect bytes == ['E', 0]
  expect ans.unpack(bytes, alphabet, 0) == []
  expect ans.unpack(bytes[..each(0, 1)], alphabet, 0) fails :truncated
  expect ans.unpack(bytes + [0], alphabet, 0) fails :left_over
}

test "a symbol outside the alphabet is refused, with its position" {
  expect ans.pack([5, 6, 300], alphabet_of_size(256)) fails :not_in_alphabet(2)
  expect ans.pack([5], alphabet_of_size(0)) fails :not_in_alphabet(0)
}

test "a table is carried only once it's shorter, so a tie carries none" {
  var savings = Set<Int>()
  for symbol in 0..2 {
    for count in 1..40 {
      symbols = List.filled(count, symbol)
      saving = plain.without_table(symbols, 16).size - plain.with_table(symbols, 16).size
      expect ans.pack(symbols, alphabet_of_size(16))[0] == if saving > 0 { 'F' } else { 'E' }
      savings.add(saving)
    }
  }

  expect savings.has_all(Set.of([-1, 0, 1]))
}

type FewPicks = List<Size> where 1 <= it.size <= 12
type Repeats = Int where 1 <= it <= 20

// A few symbols pay for a table if they're repeated enough, so this reaches both forms.
test "any message is the shorter of the two forms, and reads back only if it's whole" (
  size: UpTo300,
  picks: FewPicks,
  repeats: Repeats,
  extra: u8,
) {
  alphabet = alphabet_of_size(size)
  symbols = picks.flat_map(pick => List.filled(repeats, pick % size))
  (fitted, equal) = (plain.with_table(symbols, size), plain.without_table(symbols, size))
  bytes = ans.pack(symbols, alphabet)
  expect bytes
    == if fitted.size < equal.size { concat(["F", fitted]) } else { concat(["E", equal]) }
  expect ans.unpack(bytes, alphabet, symbols.size) == symbols
  expect ans.unpack(bytes + [extra], alphabet, symbols.size) fails :left_over
  for end in 0..bytes.size {
    expect ans.unpack(bytes[..end], alphabet, symbols.size) fails :truncated
  }
}

test "an unknown first byte is refused, and so is a model that doesn't fit the alphabet" {
  alphabet = alphabet_of_size(16)
  expect ans.unpack(['T', 0], alphabet, 9) fails DecodeError.damaged
  expect ans.unpack(
    ans.pack(List.filled(99, 3), alphabet),
    alphabet_of_size(17),
    99,
  ) fails DecodeError.damaged
  expect ans.unpack(ans.pack([3], alphabet), alphabet_of_size(0), 9) fails DecodeError.damaged
}

test "an alphabet in another order gives other symbols, and no error" {
  bytes = ans.pack([1, 2, 3], alphabet_of_size(256))
  expect codec.hex(bytes) == "450300800002010003000000"
  expect ans.unpack(bytes, Alphabet.of(numbers(256).reversed()), 3) == [254, 253, 252]
}

test "a flipped bit gives an error, or no more symbols than the limit" {
  alphabet = alphabet_of_size(40)
  bytes = ans.pack(plain.skewed_sample(60, each(3, 40)), alphabet)
  for bit in 0..8 * bytes.size {
    var damaged = copy bytes
    damaged[bit / 8] ^= u8(1) << (bit % 8)
    symbols = ans.unpack(damaged, alphabet, 70) catch _ { continue }
    expect symbols.size <= 70
  }
}
