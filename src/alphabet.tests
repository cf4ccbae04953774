test "symbols keep their order" {
  alphabet = Alphabet<Text>.of(["rook", "pawn"])
  expect alphabet.symbols() == ["rook", "pawn"]
  expect alphabet.index_of("pawn") == 1
  expect alphabet.index_of("king") is none
}

expect Alphabet<Int>.of([4, 5, 4]) fails :repeated_symbol(2)

test "a sample is counted, unless it has a stranger" {
  alphabet = Alphabet<Char>.of(['a', 'b', 'c', 'n'])
  expect alphabet.count("banana".char_list()) == [3, 1, 0, 2]
  expect alphabet.count("band".char_list()) fails :not_in_alphabet(3)
}
