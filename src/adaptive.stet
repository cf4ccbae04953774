import cursor
import leb128
import ./alphabet { Alphabet }
import ./counts { ModelError, are_scaled, can_scale, scale }
import ./odds { Odds, are_slots_for, odds_at }
import ./prediction { Prediction }
import ./saved { LoadError, are_frequencies, header_bytes, runs_bytes }
import ./slots { Slot, Slots, Total, max_total, unit_at }
import ./sum_tree { SumTree }

// How an adaptive model learns. Each symbol that it sees adds `increment` to that symbol's count.
// When the counts add up to more than `limit` they're all halved, rounding up. So a lower limit
// forgets sooner, which suits data that drifts.
pub data Learning { increment: Total = 16, limit: Total = max_total }

// A model that counts the symbols that it has seen.
pub type Adaptive<S: Key + Copy + Owned> {
  pub readonly alphabet: Alphabet<S>,
  pub readonly learning: Learning,
  tree: SumTree,
  // The indexes of the counts that are over 1, since halving changes no others.
  over_one: List<Int>,
}
  claim @tree.size == @alphabet.size() and 1 <= @tree.total() <= @learning.limit
  claim 2 * (@alphabet.size() + @learning.increment) <= @learning.limit
  claim are_indexes_over_one(@over_one, @tree.counts())

pub data UnknownSymbol {}

UnknownSymbol is Shown {
  fn text(self) -> Text { "the symbol isn't in the model's alphabet" }
}

// Starts every symbol with a count of 1.
pub fn Adaptive.new(take alphabet: Alphabet<S>, learning: Learning = Learning {}) -> Adaptive<S>
    fails ModelError {
  claim succeeds == (alphabet.size() > 0 and learning.has_room_for(alphabet.size()))
  claim if succeeds {
    identical(result.alphabet, alphabet) and result.learning == learning
  }

  claim if succeeds { result.frequencies().all(frequency => frequency == 1) }
  claim never panics
  claim terminates

  ones = List.filled(alphabet.size(), 1)
  Adaptive.with_counts(alphabet, ones, learning)
}

// Starts from a count for each symbol, in the alphabet's order. A count of 0 makes its symbol
// impossible. Counts that add up to more than the limit are scaled down, but never to 0.
pub fn Adaptive.with_counts(
  take alphabet: Alphabet<S>,
  counts: [Int],
  learning: Learning = Learning {},
) -> Adaptive<S> fails ModelError {
  claim succeeds
    == (counts.size == alphabet.size()
      and can_scale(counts, learning.limit)
      and learning.has_room_for(alphabet.size()))
  claim if succeeds {
    identical(result.alphabet, alphabet) and result.learning == learning
  }

  claim if succeeds { are_scaled(result.frequencies(), counts, learning.limit) }
  claim never panics
  claim terminates

  if counts.size != alphabet.size() { fail :wrong_number_of_counts(alphabet.size()) }

  // With less room than this, the model could learn little, and would keep halving every count.
  needed = 2 * (alphabet.size() + learning.increment)
  if learning.limit < needed { fail :limit_too_low(needed) }
  frequencies = scale(counts, learning.limit)
  over_one = indexes_over_one(frequencies)
  Adaptive { alphabet, learning, tree: SumTree.of(frequencies), over_one }
}

fn indexes_over_one(counts: [Int]) -> List<Int> {
  claim are_indexes_over_one(result, counts)

  var indexes = List<Int>()
  for index, count in counts {
    if count > 1 { indexes.push(index) }
  }

  indexes
}

// The counts as they are now, in the alphabet's order.
pub fn Adaptive.frequencies(self) -> [Int] { @tree.counts() }
pub fn Adaptive.total(self) -> Total { @tree.total() }

// Counts a symbol, which makes it possible if it wasn't.
pub fn Adaptive.update(edit self, symbol: S) fails UnknownSymbol {
  claim succeeds == @alphabet.symbols().has(symbol)

  claim identical(@alphabet, old @alphabet) and @learning == old @learning
  claim match @alphabet.index_of(symbol) {
    some(index) => @frequencies() == after_counting((old self).frequencies(), index, @learning)
    none => identical(self, old self)
  }

  // A count of 0 stays 0 while other symbols are counted.
  claim every index, before in (old self).frequencies() {
    if before == 0 {
      (@frequencies()[index] > 0) == (@alphabet.symbols()[index] == symbol)
    }
  }

  // Halving never makes a possible symbol impossible.
  claim every index, before in (old self).frequencies() {
    if before > 0 { @frequencies()[index] > 0 }
  }

  claim never panics
  claim terminates

  index = @alphabet.index_of(symbol) else fail UnknownSymbol {}
  count = @tree.counts()[index]
  if count <= 1 < count + @learning.increment { @over_one.push(index) }
  @tree.add(index, @learning.increment)
  if @tree.total() > @learning.limit { halve(edit @tree, edit @over_one) }
}

// A high increment brings this on every few symbols, so its time has to depend on how many counts
// it changes, and not on the alphabet's size.
fn halve(edit tree: SumTree, edit over_one: List<Int>) {
  proved require are_indexes_over_one(over_one, tree.counts())

  claim tree.counts() == halved((old tree).counts())
  claim are_indexes_over_one(over_one, tree.counts())
  claim never panics

  // Changing a count takes a walk up the tree, so with this many it's quicker to make a new one.
  if over_one.size > tree.size / 4 {
    tree = SumTree.of(halved(tree.counts()))
  } else {
    for at, index in over_one {
      invariant tree.size == old tree.size
      invariant every each, count in (old tree).counts() {
        tree.counts()[each] == if over_one[..at].has(each) { count - count / 2 } else { count }
      }

      tree.add(index, -(tree.counts()[index] / 2))
    }
  }

  over_one.retain(index => tree.counts()[index] > 1)
}

fn halved(counts: [Int]) -> List<Int> {
  claim 2 * result.sum() <= counts.sum() + counts.size

  counts.map(count => count - count / 2)
}

// Returns bytes that hold the counts as they are now, how the model learns and the alphabet's size,
// but not its symbols.
pub fn Adaptive.save(self) -> List<u8> {
  claim result == saved_adaptive_bytes(@frequencies(), @learning)
  claim never panics
  claim terminates

  var bytes = List<u8>()
  saved.put_header(edit bytes, :adaptive, @alphabet.size())
  saved.put_total(edit bytes, @learning.increment)
  saved.put_total(edit bytes, @learning.limit)
  saved.put_frequencies(edit bytes, @frequencies())
  bytes
}

// Undoes `save`, given the same alphabet.
pub fn Adaptive.load(bytes: [u8], take alphabet: Alphabet<S>) -> Adaptive<S> fails LoadError {
  claim never panics
  claim terminates

  (model, rest) = Adaptive.load_first(bytes, alphabet)
  if not rest.is_empty() { fail :left_over }
  model
}

// Loads the model at the front of `bytes`, and also returns the bytes that follow it.
pub fn Adaptive.load_first(bytes: [u8], take alphabet: Alphabet<S>) -> (Adaptive<S>, [u8])
    fails LoadError {
  claim every sent: List<Int> {
    every learning: Learning {
      if sent.size == alphabet.size()
          and learning.has_room_for(sent.size)
          and are_frequencies(sent, learning.limit)
          and sent.sum() > 0
          and bytes.starts_with(saved_adaptive_bytes(sent, learning)) {
        succeeds
          and result.0.frequencies() == sent
          and result.0.learning == learning
          and bytes == saved_adaptive_bytes(sent, learning) + result.1
      }
    }
  }

  claim if succeeds { identical(result.0.alphabet, alphabet) }
  claim never panics
  claim terminates

  var input = cursor.new(bytes)
  saved.read_header(edit input, :adaptive, alphabet.size())
  increment = saved.read_total(edit input)
  limit = saved.read_total(edit input)
  counts = saved.read_frequencies(edit input, alphabet.size(), limit)
  model = Adaptive.with_counts(alphabet, counts, Learning { increment, limit }) catch _ {
    fail :damaged
  }

  (model, input.rest)
}

pub Adaptive<S> is Prediction {
  Symbol = S

  spec fn odds_of(self, symbol: S) -> Odds? {
    odds_at(@frequencies(), try @alphabet.index_of(symbol))
  }

  fn slots_of(self, symbol: S) -> Slots? {
    claim are_slots_for(result, @odds_of(symbol))
    claim (result is not none)
      == (@alphabet.index_of(symbol) is some(at) and @frequencies()[at] > 0)
    claim never panics
    claim terminates

    index = try @alphabet.index_of(symbol)
    frequency = @tree.counts()[index]
    if frequency == 0 { return none }
    Slots.of_frequency(@tree.sum_before(index), frequency, @total())
  }

  // Keys that are equal can't be told apart.
  fn as_decoded(self, symbol: S) -> S { symbol }

  fn symbol_at(self, slot: Slot) -> (S, Slots) {
    claim every symbol: S {
      if @slots_of(symbol) is some(slots) and slots.has(slot) { result == (symbol, slots) }
    }

    claim never panics
    claim terminates

    (index, below) = @tree.find(unit_at(slot, @total()))
    (@alphabet.symbols()[index], Slots.of_frequency(below, @tree.counts()[index], @total()))
  }

  // A key is always equal to itself.
  fn could_have_encoded(self, _decoded: S) -> Bool { true }
}

// The rest of this file is only for proofs.

// Whether each count that's over 1 is listed just once, and no other is.
spec fn are_indexes_over_one(indexes: [Int], counts: [Int]) -> Bool {
  (every at, index in indexes { 0 <= index < counts.size and not indexes[..at].has(index) })
    and every index, count in counts { indexes.has(index) == (count > 1) }
}

spec fn Learning.has_room_for(self, size: Int) -> Bool { 2 * (size + @increment) <= @limit }

pub spec fn saved_adaptive_bytes(counts: [Int], learning: Learning) -> [u8] {
  require counts.all(count => count >= 0)

  header_bytes(:adaptive, counts.size)
    + leb128.encoding(learning.increment)
    + leb128.encoding(learning.limit)
    + runs_bytes(counts)
}

// The counts once the symbol at `index` has been seen.
pub spec fn after_counting(counts: [Int], index: Int, learning: Learning) -> [Int] {
  require 0 <= index < counts.size

  claim result.size == counts.size
  claim if learning.has_room_for(counts.size) and are_frequencies(counts, learning.limit) {
    are_frequencies(result, learning.limit)
  }

  grown = counts.with_item_at(index, counts[index] + learning.increment)
  halves = grown.map(count => count.ceil_div(2))
  prove grown.sum() == counts.sum() + learning.increment
  prove 2 * halves.sum() <= grown.sum() + grown.size
  if grown.sum() > learning.limit { halves } else { grown }
}
