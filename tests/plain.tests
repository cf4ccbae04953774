// A slow, obvious coder, written from the pages in docs/, that calls nothing of the package's.

import random
import ./numbered { numbers }

// What a model said of one symbol: its frequency, the sum of those before it, and the sum of all.
pub data Odds { below: Int, frequency: Int, total: Int }

pub fn odds_of(symbol: Int, frequencies: [Int]) -> Odds {
  Odds {
    below: frequencies[..symbol].sum(),
    frequency: frequencies[symbol],
    total: frequencies.sum(),
  }
}

// The frequencies that a model gets from these counts.
pub fn scaled(counts: [Int], limit: Int) -> List<Int> {
  total = counts.sum(count => i128(count))
  if total <= limit { return copy counts }
  possible = counts.count(count => count > 0)
  counts.map(count => if count == 0 {
    0
  } else {
    Int(1 + i128(count) * (limit - possible) / total)
  })
}

pub fn coarsened(frequencies: [Int], top: Int) -> List<Int> {
  if frequencies.all(frequency => frequency <= top) { return copy frequencies }
  largest = frequencies.sorted()[frequencies.size - 1]
  frequencies.map(frequency => {
    (whole, left) = (frequency * top / largest, frequency * top % largest)
    nearest = if 2 * left >= largest { whole + 1 } else { whole }
    if nearest == 0 and frequency > 0 { 1 } else { nearest }
  })
}

pub fn static_odds(symbols: [Int], frequencies: [Int]) -> List<Odds> {
  symbols.map(symbol => odds_of(symbol, frequencies))
}

pub fn adaptive_odds(symbols: [Int], start: [Int], increment: Int, limit: Int) -> List<Odds> {
  var counts = scaled(start, limit), message = List<Odds>()
  for symbol in symbols {
    message.push(odds_of(symbol, counts))
    counts[symbol] += increment
    if counts.sum() > limit { counts = counts.map(count => count.ceil_div(2)) }
  }

  message
}

pub fn varint(number: Int) -> List<u8> {
  var bytes = List<u8>(), rest = number
  while rest >= 128 {
    bytes.push(u8(128 + rest % 128))
    rest /= 128
  }

  bytes.push(u8(rest))
  bytes
}

pub fn encode(message: [Odds]) -> List<u8> {
  var bytes = varint(message.size)
  for block in message.chunks(65_536) { bytes += encode_block(block) }
  bytes
}

pub fn encode_block(block: [Odds]) -> List<u8> {
  var x: i128 = 1 << 47, backward = List<u8>()
  for odds in reverse block {
    start = odds.below * (1 << 32) / odds.total
    size = i128((odds.below + odds.frequency) * (1 << 32) / odds.total - start)
    while x >= size * (1 << 31) {
      backward.put_le16(u16(x % 65_536))
      x /= 65_536
    }

    x = x / size * (1 << 32) + x % size + start
  }

  backward.put_le64(u64(x))
  backward.reversed()
}

pub fn saved_table(frequencies: [Int]) -> List<u8> {
  concat(["T", varint(frequencies.size), runs(frequencies)])
}

pub fn saved_adaptive(counts: [Int], increment: Int, limit: Int) -> List<u8> {
  concat(["A", varint(counts.size), varint(increment), varint(limit), runs(counts)])
}

fn runs(frequencies: [Int]) -> List<u8> {
  var bytes = List<u8>()
  for run in frequencies.chunks_by(frequency => frequency) {
    bytes += if run.size == 1 {
      varint(2 * run[0])
    } else {
      varint(2 * run[0] + 1) + varint(run.size - 2)
    }
  }

  bytes
}

// The two things that may follow a self-contained message's first byte.
pub fn with_table(symbols: [Int], size: Size) -> List<u8> {
  frequencies = scaled(numbers(size).map(symbol => symbols.count(each => each == symbol)), 1 << 24)
  saved_table(frequencies) + encode(static_odds(symbols, frequencies))
}

pub fn without_table(symbols: [Int], size: Size) -> List<u8> {
  encode(static_odds(symbols, List.filled(size, 1)))
}

pub fn run_count(frequencies: [Int]) -> Int {
  numbers(frequencies.size).count(i => i == 0 or frequencies[i] != frequencies[i - 1])
}

pub fn information_bits(message: [Odds]) -> F64 {
  message.sum(odds => (F64(odds.total) / F64(odds.frequency)).log2())
}

// Numbers below `size`, of which the smaller are likelier.
pub fn skewed_sample(count: Size, size: Int) -> List<Int> {
  var rng = random.new(7)
  List.filled_by(count, _ => Int(rng.below(1 + rng.below(size))))
}
