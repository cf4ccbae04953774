test "counts that fit are left alone" { expect scale([3, 0, 7], 10) == [3, 0, 7] }

test "larger counts keep their proportions" { expect scale([300, 0, 700], 102) == [31, 0, 71] }

test "a count of 1 survives beside counts whose sum overflows" {
  huge = Int.max_value()
  expect scale([huge, 1, 0, huge], 1000) == [499, 1, 0, 499]
  expect scale([huge, 1, 0, huge], 3) == [1, 1, 0, 1]
}

test "counts that have no frequencies are refused" {
  expect scale([], 10) fails :no_possible_symbol
  expect scale([0, 0], 10) fails :no_possible_symbol
  expect scale([5, -1], 10) fails :negative_count(1)
  expect scale([1, 1, 1], 2) fails :too_many_symbols(2)
}

test "scaling keeps the order of counts, and a second scaling changes nothing" (a: Size, b: Size) {
  scaled = scale([a, b, 1], 100)
  if a <= b { expect scaled[0] <= scaled[1] }
  expect scale(scaled, 100) == scaled
}
