import ans { Adaptive, Alphabet, Learning }
import ./numbered { alphabet_of_size, numbers }
import ./plain

type Base = a | c | g | t

fn bases() -> Alphabet<Base> { Alphabet<Base>.of([:a, :c, :g, :t]) }

test "any symbols read back, however often the counts are halved" (strand: [Base]) {
  model = Adaptive.new(bases(), Learning { limit: each(40, 100, 1 << 24) })
  expect ans.decode_adaptive(ans.encode_adaptive(strand, model), model) == strand
}

test "counts grow up to the limit, and are then halved, rounding up" {
  var model = Adaptive.with_counts(bases(), [1, 0, 3, 4], Learning { increment: 6, limit: 20 })
  model.update(:g)
  model.update(:t)
  expect model.frequencies() == [1, 0, 9, 10]
  model.update(:t)
  expect model.frequencies() == [1, 0, 5, 8]
  expect model.total() == 14
}

type Below64 = Int where 0 <= it < 64

// Few counts are over 1 at first, and they're halved another way once many are.
test "a larger alphabet learns as a plain list does" (
  raised: [(Below64, Below64)],
  seen: [Below64],
) {
  var start = List.filled_by(64, i => i % 2)
  for (index, count) in raised { start[index] += count }
  increment = each(1, 2, 50, 5000)
  limit = 2 * (64 + increment)
  alphabet = alphabet_of_size(64)
  var model = Adaptive.with_counts(alphabet, start, Learning { increment, limit })
  var counts = plain.scaled(start, limit)
  for step in 0..20 * seen.size {
    symbol = seen[step % seen.size]
    model.update(symbol)
    counts[symbol] += increment
    if counts.sum() > limit { counts = counts.map(count => count.ceil_div(2)) }
    expect model.frequencies() == counts
  }

  possible = numbers(64).filter(symbol => counts[symbol] > 0)
  expect ans.encode_adaptive(possible, model)
    == plain.encode(plain.adaptive_odds(possible, counts, increment, limit))
}

test "a symbol whose count is 0 is refused until it has been counted" {
  var model = Adaptive.with_counts(bases(), [1, 0, 1 << 60, 1])
  expect ans.encode_adaptive([Base.a, :c], model) fails ans.Impossible { position: 1 }
  model.update(:c)
  expect ans.encode_adaptive([Base.a, :c], model) succeeds
}

test "a symbol outside the alphabet is neither encoded nor counted" {
  var model = Adaptive.new(Alphabet<Base>.of([:a, :c, :g]))
  expect ans.encode_adaptive([Base.t], model) fails ans.Impossible { position: 0 }
  expect model.update(:t) fails ans.UnknownSymbol {}
  expect model.frequencies() == [1, 1, 1]
}

test "a model that couldn't work is refused" {
  expect Adaptive.new(bases(), Learning { limit: 39 }) fails :limit_too_low(40)
  expect Adaptive.new(Alphabet<Base>.of([])) fails :no_possible_symbol
  expect Adaptive.with_counts(bases(), [1]) fails :wrong_number_of_counts(4)
}

test "a message that's over max_symbols is refused" {
  model = Adaptive.new(bases())
  bytes = ans.encode_adaptive([Base.a, :c], model)
  expect ans.decode_adaptive(bytes, model, max_symbols: 1) fails :over_limit(1)
}
