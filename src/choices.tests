const quarter = 1 << 30

test "the slots are shared out in order, and an impossible symbol has none" {
  choices = Choices<F64>.new([0.5, 1.5, 2.5], [3, 0, 1])
  expect choices.slots_of(0.5) == Slots { start: 0, end: 3 * quarter }
  expect choices.slots_of(each(1.5, 9.0)) is none
  expect choices.symbol_at(3 * quarter - 1).0 == 0.5
  expect choices.symbol_at(3 * quarter) == (2.5, Slots { start: 3 * quarter, end: 4 * quarter })
}

test "a repeated symbol is coded by its first count above zero" {
  choices = Choices<Char>.new(['a', 'a', 'a'], [0, 1, 3])
  expect choices.slots_of('a') == Slots { start: 0, end: quarter }
}

test "each symbol needs a count" {
  expect Choices<Int>.new([7, 8], [1]) fails :wrong_number_of_counts(2)
  expect Choices<Int>.new([], []) fails :no_possible_symbol
}
