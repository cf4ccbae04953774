import ./counts { ModelError }

// Some different symbols, in a fixed order. Copies share their memory, so a model can have a table
// for each of many contexts.
pub type Alphabet<S: Key + Copy + Owned> { entries: Frozen<Entries<S>> }

type Entries<S: Key + Copy + Owned> { symbols: List<S>, indexes: Map<S, Int> }
  claim @indexes.size == @symbols.size
  claim every index, symbol in @symbols { @indexes.get(symbol) == index }
  claim every symbol, index in @indexes { 0 <= index < @symbols.size and @symbols[index] == symbol }

// The order is part of the model, so the encoder and the decoder have to agree on it.
pub fn Alphabet.of(take symbols: List<S>) -> Alphabet<S> fails ModelError {
  claim fails == any index in 0..symbols.size { symbols[..index].has(symbols[index]) }
  claim if succeeds { result.symbols() == symbols }
  claim never panics
  claim terminates

  var indexes = Map<S, Int>()
  for index, symbol in symbols {
    prove indexes.has(symbol) == symbols[..index].has(symbol)
    if indexes.put(symbol, index) is not none { fail :repeated_symbol(index) }
  }

  Alphabet { entries: Frozen.of(Entries { symbols, indexes }) }
}

pub fn Alphabet.symbols(self) -> [S] { @entries.symbols }
pub fn Alphabet.size(self) -> Size { @entries.symbols.size }
pub fn Alphabet.index_of(self, symbol: S) -> Int? { @entries.indexes.get(symbol) }

// How often each symbol occurs in a sample, in the alphabet's order.
pub fn Alphabet.count(self, sample: [S]) -> List<Int> fails ModelError {
  claim succeeds == every symbol in sample { @symbols().has(symbol) }
  claim if succeeds {
    result.size == @size()
      and every index, symbol in @symbols() { result[index] == sample.count_of(symbol) }
  }

  claim never panics
  claim terminates

  var counts = List.filled(@size(), 0)
  for position, symbol in sample {
    index = @index_of(symbol) else fail :not_in_alphabet(position)
    counts[index] += 1
  }

  counts
}
