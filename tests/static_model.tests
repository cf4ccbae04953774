import ans { Alphabet, Table }

// One of these symbols holds a value, and their counts have to be scaled.
type Sky = sun | rain(heavy: Bool) | snow

fn desert() -> Table<Sky> {
  Table.new(Alphabet<Sky>.of([:sun, :rain(false), :rain(true), :snow]), [1 << 40, 900, 1, 0])
}

test "any possible symbols read back" (days: [Sky]) {
  possible = days.filter(day => day != :snow)
  expect ans.decode_static(ans.encode_static(possible, desert()), desert()) == possible
}

test "a symbol whose count is 0 is refused" {
  expect ans.encode_static([Sky.sun, :snow], desert()) fails ans.Impossible { position: 1 }
}

test "a table can be fitted to its message" {
  words = "to be or not to be".words().map(word => Text(word))
  alphabet = Alphabet<Text>.of(["be", "not", "or", "to"])
  model = Table.new(alphabet, alphabet.count(words))
  bytes = ans.encode_static(words, model)
  expect ans.decode_static(bytes, model) == words
  expect ans.decode_static(bytes, model, max_symbols: 5) fails :over_limit(5)
  expect ans.encode_static([Text("sleep")], model) fails ans.Impossible { position: 0 }
}
