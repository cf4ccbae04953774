import ans { ModelError, Table }
import ./numbered { numbers, table_of }
import ./plain
import ./weather { Weather, climate }

fn long_tail() -> Table<Int> { table_of(List.filled_by(256, i => 4_000_000 / (i + 8))) }

test "the largest frequency becomes the top, and the original is left as it was" {
  original = climate()
  coarse = original.coarsened(63)
  expect coarse.frequencies == [63, 6, 1]
  expect coarse.alphabet.symbols() == Weather.all
  expect coarse.save() == [0x54, 0x03, 0x7e, 0x0c, 0x02]
  expect original.frequencies == [90, 9, 1]
}

test "a half rounds up, and an impossible symbol stays impossible" {
  coarse = table_of([8, 3, 0, 5, 8]).coarsened(4)
  expect coarse.frequencies == [4, 2, 0, 3, 4]
  expect ans.encode_static([2], coarse) fails ans.Impossible { position: 0 }
}

test "nothing is scaled up" {
  expect climate().coarsened(each(90, 91, 1 << 40, Int.max_value())).frequencies == [90, 9, 1]
}

test "a top under 1 is refused" {
  expect climate().coarsened(each(0, -1, Int.min_value())) fails :top_too_low
  expect "{ModelError.top_too_low}" == "the top frequency has to be at least 1"
}

test "a rare symbol that would round to 0 can still be encoded" {
  coarse = climate().coarsened(10)
  expect coarse.frequencies == [10, 1, 1]
  expect ans.decode_static(ans.encode_static(Weather.all, coarse), coarse) == Weather.all
  expect table_of([1, 0, (1 << 24) - 1]).coarsened(1).frequencies == [1, 0, 1]
}

test "a table with a long tail saves much smaller" {
  coarse = long_tail().coarsened(63)
  expect coarse.frequencies[..5] == [63, 56, 50, 46, 42] and coarse.frequencies.last() == 2
  expect long_tail().save().size == 771
  expect coarse.save().size == 56
}

test "a message is hardly longer under a coarser table, and reads back once that's loaded" {
  message = numbers(256).flat_map(i => List.filled(1024 / (i + 8), i))
  coarse = long_tail().coarsened(63)
  bytes = ans.encode_static(message, coarse)
  expect message.size == 3521
  expect ans.encode_static(message, long_tail()).size == 3204
  expect bytes.size == 3206
  expect ans.decode_static(bytes, Table.load(coarse.save(), coarse.alphabet)) == message
}

test "a table with the largest total shrinks exactly" {
  full = table_of([10_000_000, 6_777_216])
  expect full.coarsened(9_999_999).frequencies == [9_999_999, 6_777_215]
  expect full.coarsened(1).frequencies == [1, 1]
}

test "two runs that join save in no more bytes, even if their length takes another" {
  (first, second) = (each(1, 2, 128, 129, 16_385), each(1, 2, 129))
  original = table_of(List.filled(first, 2) + List.filled(second, 1))
  expect original.coarsened(1).save().size <= original.save().size
}

type Top = Int where it >= 1

test "any table shrinks as the plain model does, keeps its order and saves no larger" (
  large: [u32],
  small: [u8],
  top: Top,
) {
  original = table_of(large.map(Int) + [1] + small.map(Int))
  coarse = original.coarsened(top)
  (before, after) = (original.frequencies, coarse.frequencies)
  expect after == plain.coarsened(before, top)
  expect coarse.save().size <= original.save().size
  for i in 0..before.size {
    expect (after[i] > 0) == (before[i] > 0)
    for j in 0..before.size {
      if before[i] >= before[j] { expect after[i] >= after[j] }
    }
  }
}
