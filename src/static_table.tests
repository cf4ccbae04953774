import ../tests/numbered { alphabet_of_size, numbers }
import ./choices { Choices }

test "a table agrees with a plain list of choices" (before: [Size], after: [u8], slot: Slot) {
  counts = before.map(Int) + [1] + after.map(Int)
  symbols = numbers(counts.size)
  (model, plain) = (Table.new(Alphabet.of(symbols), counts), Choices.new(symbols, counts))
  expect model.symbol_at(slot) == plain.symbol_at(slot)
  for symbol in -1..=counts.size {
    expect model.slots_of(symbol) == plain.slots_of(symbol)
    slots = model.slots_of(symbol) else continue
    expect model.symbol_at(slots.start) == (symbol, slots)
    expect model.symbol_at(slots.end - 1) == (symbol, slots)
  }
}

test "a table's frequencies make the same table again" {
  model = Table.new(alphabet_of_size(4), [1 << 60, 0, 1, 1 << 50])
  expect Table.new(model.alphabet, model.frequencies).boundaries == model.boundaries
}

expect Table.new(alphabet_of_size(3), [1, 2]) fails :wrong_number_of_counts(3)
