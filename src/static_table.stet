import cursor
import ./alphabet { Alphabet }
import ./buckets {
  Shift, are_buckets_of, boundaries_of, bucket_shift_for, buckets_of, divide_the_slots, index_at,
}
import ./coarsening { are_coarsened, shrink }
import ./counts { ModelError, are_scaled, can_scale, scale }
import ./odds { Odds, are_slots_for, odds_at }
import ./prediction { Prediction }
import ./saved { LoadError, are_frequencies, header_bytes, runs_bytes }
import ./slots { Slot, Slots, Total, boundary_before, max_total, slot_bits }

// A static model, whose frequencies never change. They're in the alphabet's order, and passing them
// to `Table.new` makes the same table again.
pub type Table<S: Key + Copy + Owned> {
  pub readonly alphabet: Alphabet<S>,
  pub readonly frequencies: List<Int>,
  pub readonly total: Total,
  // The symbol at index i has the slots from boundaries[i] up to boundaries[i + 1].
  boundaries: List<Int>,
  // The slots are split into buckets of 2^bucket_shift. Those in bucket b belong to the symbols
  // from the index buckets[b] to buckets[b + 1].
  buckets: List<u32>,
  bucket_shift: Shift,
}
  claim @frequencies.size == @alphabet.size() and @boundaries.size == @alphabet.size() + 1
  claim @total == @frequencies.sum()
  claim @frequencies.all(frequency => frequency >= 0)
  claim every index, start in @boundaries { start == boundary_before(@frequencies, index) }
  claim divide_the_slots(@boundaries)
  claim every index, frequency in @frequencies {
    (frequency > 0) == (@boundaries[index] < @boundaries[index + 1])
  }
  claim @buckets.size == (1 << (slot_bits - @bucket_shift)) + 1
  claim are_buckets_of(@buckets, @boundaries, @bucket_shift)
  // A model may keep a table for each of many contexts.
  claim @buckets.size <= 8 * @alphabet.size()

// Takes a count for each symbol, in the alphabet's order. A count of 0 makes its symbol impossible.
// Counts that add up to more than 2^24 are scaled down, but never to 0.
pub fn Table.new(take alphabet: Alphabet<S>, counts: [Int]) -> Table<S> fails ModelError {
  claim succeeds == (counts.size == alphabet.size() and can_scale(counts, 1 << 24))
  claim if succeeds { identical(result.alphabet, alphabet) }
  claim if succeeds { are_scaled(result.frequencies, counts, 1 << 24) }
  claim never panics
  claim terminates

  if counts.size != alphabet.size() { fail :wrong_number_of_counts(alphabet.size()) }
  frequencies = scale(counts, max_total)
  total: Total = frequencies.sum()
  boundaries = boundaries_of(frequencies, total)
  bucket_shift = bucket_shift_for(counts.size)
  buckets = buckets_of(boundaries, bucket_shift)
  Table { alphabet, frequencies, total, boundaries, buckets, bucket_shift }
}

pub Table<S> is Prediction {
  Symbol = S

  spec fn odds_of(self, symbol: S) -> Odds? {
    odds_at(@frequencies, try @alphabet.index_of(symbol))
  }

  fn slots_of(self, symbol: S) -> Slots? {
    claim are_slots_for(result, @odds_of(symbol))
    claim never panics
    claim terminates

    index = try @alphabet.index_of(symbol)
    (start, end) = (@boundaries[index], @boundaries[index + 1])
    if start < end { Slots { start, end } } else { none }
  }

  // Keys that are equal can't be told apart.
  fn as_decoded(self, symbol: S) -> S { symbol }

  fn symbol_at(self, slot: Slot) -> (S, Slots) {
    claim every symbol: S {
      if @slots_of(symbol) is some(slots) and slots.has(slot) { result == (symbol, slots) }
    }

    claim never panics
    claim terminates

    bucket = slot >> @bucket_shift
    index = index_at(@boundaries, slot, @buckets[bucket], @buckets[bucket + 1])
    (@alphabet.symbols()[index], Slots { start: @boundaries[index], end: @boundaries[index + 1] })
  }

  // A key is always equal to itself.
  fn could_have_encoded(self, _decoded: S) -> Bool { true }
}

// Returns a table whose frequencies are shrunk in proportion, so that none is over `top` and it
// saves smaller. A possible symbol stays possible. It's a different model, so decode a message
// under the table that encoded it.
pub fn Table.coarsened(self, top: Int) -> Table<S> fails ModelError {
  claim if top < 1 { fails :top_too_low } else { succeeds }
  claim if succeeds { identical(result.alphabet, @alphabet) }
  claim if succeeds { are_coarsened(result.frequencies, @frequencies, top) }
  claim never panics
  claim terminates

  if top < 1 { fail :top_too_low }
  largest = @frequencies.max() else panic("a table has a possible symbol")
  if largest <= top { return self }
  coarse = @frequencies.map(frequency => shrink(frequency, top, largest))

  // No frequency grows, so `Table.new` doesn't scale them again.
  prove every i, frequency in @frequencies { min(frequency, 1) <= coarse[i] <= frequency }
  prove 1 <= coarse.sum() <= @total
  prove can_scale(coarse, max_total)
  Table.new(@alphabet, coarse)
}

// Returns bytes that hold the frequencies and the alphabet's size, but not its symbols.
pub fn Table.save(self) -> List<u8> {
  claim result == saved_table_bytes(@frequencies)
  claim never panics
  claim terminates

  var bytes = List<u8>()
  saved.put_header(edit bytes, :fixed, @alphabet.size())
  saved.put_frequencies(edit bytes, @frequencies)
  bytes
}

// Undoes `save`, given the same alphabet.
pub fn Table.load(bytes: [u8], take alphabet: Alphabet<S>) -> Table<S> fails LoadError {
  claim never panics
  claim terminates

  (model, rest) = Table.load_first(bytes, alphabet)
  if not rest.is_empty() { fail :left_over }
  model
}

// Loads the table at the front of `bytes`, and also returns the bytes that follow it.
pub fn Table.load_first(bytes: [u8], take alphabet: Alphabet<S>) -> (Table<S>, [u8])
    fails LoadError {
  claim every sent: List<Int> {
    if sent.size == alphabet.size()
        and are_frequencies(sent, 1 << 24)
        and sent.sum() > 0
        and bytes.starts_with(saved_table_bytes(sent)) {
      succeeds and result.0.frequencies == sent and bytes == saved_table_bytes(sent) + result.1
    }
  }

  claim if succeeds { identical(result.0.alphabet, alphabet) }
  claim never panics
  claim terminates

  var input = cursor.new(bytes)
  saved.read_header(edit input, :fixed, alphabet.size())
  frequencies = saved.read_frequencies(edit input, alphabet.size(), max_total)
  model = Table.new(alphabet, frequencies) catch _ { fail :damaged }
  (model, input.rest)
}

// The rest of this file is only for proofs.

pub spec fn saved_table_bytes(frequencies: [Int]) -> [u8] {
  require frequencies.all(frequency => frequency >= 0)

  header_bytes(:fixed, frequencies.size) + runs_bytes(frequencies)
}
