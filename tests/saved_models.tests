import ans { Adaptive, Decoder, Learning, LoadError, Table }
import ./numbered { alphabet_of_size, table_of }
import ./plain
import ./weather { climate, days, weather }

test "a loaded table has the saved frequencies, and codes to the same bytes" {
  expect climate().save() == ['T', 3, 0xb4, 0x01, 18, 2]
  loaded = Table.load(climate().save(), weather())
  expect loaded.frequencies == [90, 9, 1]
  expect ans.encode_static(days(), loaded) == ans.encode_static(days(), climate())
  expect ans.encode_static(days(), loaded).size == 70
}

test "a saved table is refused with an alphabet of another size, or if it's cut" {
  bytes = climate().save()
  expect Table.load(bytes, alphabet_of_size(each(0, 2, 4))) fails :wrong_alphabet_size(3)
  for size in 0..bytes.size { expect Table.load(bytes[..size], weather()) fails :truncated }
}

test "a table with a long tail is small" {
  model = table_of(List.filled_by(256, i => 4096 / (i + 1)))
  expect model.save().size <= 300
  expect Table.load(model.save(), alphabet_of_size(256)).frequencies == model.frequencies
}

test "one symbol can have all of the total" {
  model = Table.new(alphabet_of_size(3), [0, 1 << 24, 0])
  expect Table.load(model.save(), alphabet_of_size(3)).frequencies == [0, 1 << 24, 0]
}

type Length = Int where 1 <= it <= 140
type Runs = List<(u32, Length)> where it.size <= 8

fn counts_of(runs: Runs) -> List<Int> {
  runs.flat_map(((count, length)) => List.filled(length, Int(count))) + [1]
}

test "any table saves as the format says, and loads just from those bytes" (
  runs: Runs,
  after: [u8],
) {
  counts = counts_of(runs)
  alphabet = alphabet_of_size(counts.size)
  model = Table.new(alphabet, counts)
  bytes = model.save()
  expect bytes == plain.saved_table(model.frequencies)
  expect bytes.size <= 24 + 9 * plain.run_count(model.frequencies)

  file = bytes + after
  (loaded, rest) = Table.load_first(file, alphabet)
  expect loaded.frequencies == model.frequencies and rest == after
  expect Table.load(file + [0], alphabet) fails :left_over
  for size in 0..bytes.size {
    expect Table.load_first(bytes[..size], alphabet) fails :truncated
  }
}

test "padded numbers and short runs load, and are saved in the usual way" {
  loaded = Table.load([0x54, 0x83, 0x00, 0x82, 0x00, 0x02, 0x02], alphabet_of_size(3))
  expect loaded.frequencies == [1, 1, 1]
  expect loaded.save() == [0x54, 0x03, 0x03, 0x01]
}

test "loading reports the first fault that it reads" {
  adaptive: List<u8> = [0x41, 0x03, 0x04, 0x10, 0x03, 0x00, 0x00]
  expect Table.load(adaptive, alphabet_of_size(4)) fails :wrong_kind
  expect Table.load([0x54, 0x03], alphabet_of_size(4)) fails :wrong_alphabet_size(3)
  expect Table.load([0x54, 0x03], alphabet_of_size(3)) fails :truncated
}

fn varints(tag: u8, values: [Int]) -> List<u8> { [tag] + values.flat_map(plain.varint) }

test "a table that couldn't have been saved is refused" {
  expect Table.load(varints('T', [3, 3, 1]), weather()).frequencies == [1, 1, 1]

  // An unknown kind, and no possible symbol.
  expect Table.load(varints('X', [3, 3, 1]), weather()) fails LoadError.damaged
  expect Table.load(varints('T', [3, 1, 1]), weather()) fails LoadError.damaged
  expect Table.load(varints('T', [0]), alphabet_of_size(0)) fails LoadError.damaged

  // A total that's over the limit, and a number of over 64 bits.
  expect Table.load(varints('T', [3, 2 << 24, 2, 0]), weather()) fails LoadError.damaged
  expect Table.load(
    varints('T', [3]) + List.filled(11, u8(0xff)),
    weather(),
  ) fails LoadError.damaged
}

test "a huge size, run or frequency is refused before anything is made of it" {
  huge = each(1 << 26, 1 << 40, 1 << 56, Int.max_value())
  expect Table.load(varints('T', [huge, 3, huge - 2]), weather()) fails LoadError(_)
  expect Table.load(varints('T', [3, 3, each(2, huge)]), weather()) fails LoadError.damaged
  expect Table.load(varints('T', [3, huge | 1, 1]), weather()) fails LoadError.damaged
}

test "any bytes give an error, or a table that could have been made" (body: [u8]) {
  bytes = varints('T', [3]) + body
  (loaded, _) = Table.load_first(bytes, weather()) catch _ { return }
  expect Table.new(weather(), loaded.frequencies).frequencies == loaded.frequencies
}

fn trained() -> Adaptive<Int> {
  var model =
    Adaptive.with_counts(alphabet_of_size(3), [1, 1, 0], Learning { increment: 4, limit: 16 })
  for _ in 0..3 { model.update(0) }
  model
}

test "a loaded adaptive model goes on learning and halving" {
  expect trained().save() == ['A', 3, 4, 16, 26, 2, 0]
  var loaded = Adaptive.load(trained().save(), alphabet_of_size(3))
  expect loaded.frequencies() == [13, 1, 0]
  loaded.update(1)
  expect loaded.frequencies() == [7, 3, 0]
  expect ans.encode_adaptive([2], loaded) fails ans.Impossible { position: 0 }
}

test "counts that have just reached the limit load as they are" {
  model =
    Adaptive.with_counts(alphabet_of_size(3), [15, 1, 0], Learning { increment: 5, limit: 16 })
  expect Adaptive.load(model.save(), alphabet_of_size(3)).frequencies() == [15, 1, 0]
}

test "each kind of model refuses the other's bytes" {
  expect Adaptive.load(climate().save(), weather()) fails :wrong_kind
  expect Table.load(trained().save(), alphabet_of_size(3)) fails :wrong_kind
}

test "models and messages read back in turn, with no lengths between them" {
  message = ans.encode_static(days(), climate())
  file = climate().save() + trained().save() + message
  (fixed, after_table) = Table.load_first(file, weather())
  (learner, after_learner) = Adaptive.load_first(after_table, alphabet_of_size(3))
  expect fixed.frequencies == [90, 9, 1] and learner.frequencies() == [13, 1, 0]
  expect ans.decode_static(after_learner, fixed) == days()

  turned = message + trained().save()
  var decoder = Decoder.new(turned)
  for day in days() { expect decoder.next(fixed) == day }
  expect Adaptive.load(decoder.rest(), alphabet_of_size(3)).frequencies() == [13, 1, 0]
}

test "a new adaptive model is small, however large its alphabet" {
  alphabet = alphabet_of_size(65_536)
  bytes = Adaptive.new(alphabet).save()
  expect bytes.size <= 33
  expect Adaptive.load(bytes, alphabet).frequencies() == List.filled(65_536, 1)
}

test "any adaptive model saves as the format says, and then codes as the original does" (
  runs: Runs,
  increment: u16,
  room: u16,
  seen: [Size],
  picks: [Size],
  after: [u8],
) {
  counts = counts_of(runs)
  alphabet = alphabet_of_size(counts.size)
  step = 1 + Int(increment)
  learning = Learning { increment: step, limit: 2 * (counts.size + step) + room }
  var model = Adaptive.with_counts(alphabet, counts, learning)
  for pick in seen { model.update(pick % counts.size) }
  bytes = model.save()
  expect bytes == plain.saved_adaptive(model.frequencies(), learning.increment, learning.limit)
  expect bytes.size <= 24 + 9 * plain.run_count(model.frequencies())

  file = bytes + after
  (loaded, rest) = Adaptive.load_first(file, alphabet)
  expect loaded.frequencies() == model.frequencies() and loaded.learning == learning
  expect rest == after
  possible = alphabet.symbols().filter(symbol => model.frequencies()[symbol] > 0)
  symbols = picks.map(pick => possible[pick % possible.size])
  expect ans.encode_adaptive(symbols, loaded) == ans.encode_adaptive(symbols, model)

  expect Adaptive.load(file + [0], alphabet) fails :left_over
  expect Adaptive.load(bytes, alphabet_of_size(counts.size + 1)) fails :wrong_alphabet_size(_)
  for size in 0..bytes.size {
    expect Adaptive.load_first(bytes[..size], alphabet) fails :truncated
  }
}

test "an adaptive model that couldn't have been saved is refused" {
  (increment, limit, counts) = each<(Int, Int, List<Int>)>(
    (0, 16, [13, 1, 0]),
    (4, 0, [13, 1, 0]),
    (4, (1 << 24) + 1, [13, 1, 0]),
    (6, 17, [13, 1, 0]),  // The limit is too low for the increment.
    (4, 16, [13, 4, 0]),  // The counts are over the limit.
    (4, 16, [0, 0, 0]),
  )

  bytes = plain.saved_adaptive(counts, increment, limit)
  expect Adaptive.load(bytes, alphabet_of_size(3)) fails LoadError.damaged
}

test "a changed byte gives an error, or an adaptive model that could have been made" {
  alphabet = alphabet_of_size(3)
  var bytes = trained().save()
  at = each(0..bytes.size)
  for byte in 0..256 {
    bytes[at] = u8(byte)
    loaded = Adaptive.load(bytes, alphabet) catch _ { continue }
    remade = Adaptive.with_counts(alphabet, loaded.frequencies(), loaded.learning)
    expect remade.frequencies() == loaded.frequencies()
  }
}
