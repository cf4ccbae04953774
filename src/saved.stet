// The bytes of a saved model, as docs/format.md gives them. This module knows only of numbers, and
// each kind of model makes itself from those by its usual constructor.

import cursor { Cursor }
import leb128
import ./slots { Total, max_total }

// Why bytes couldn't be loaded as a model.
pub type LoadError = truncated | wrong_kind | wrong_alphabet_size(saved: Size) | damaged | left_over

LoadError is Shown {
  fn text(self) -> Text {
    match self {
      :truncated => "the bytes end before the model does"
      :wrong_kind => "the bytes hold the other kind of model"
      :wrong_alphabet_size(saved) => "the model was saved for an alphabet of size {saved}"
      :damaged => "the bytes are damaged, or aren't a saved model"
      :left_over => "bytes are left over after the model"
    }
  }
}

pub table Kind | tag: u8 {
  fixed        | 'T'
  adaptive     | 'A'
}

pub fn put_header(edit bytes: List<u8>, kind: Kind, alphabet_size: Size) {
  claim bytes == old bytes + header_bytes(kind, alphabet_size)

  bytes.push(kind.tag)
  leb128.put(edit bytes, u64(alphabet_size))
}

pub fn read_header(edit input: Cursor, kind: Kind, alphabet_size: Size) fails LoadError {
  claim if (old input.rest).starts_with(header_bytes(kind, alphabet_size)) {
    succeeds and old input.rest == header_bytes(kind, alphabet_size) + input.rest
  }

  tag = input.u8() catch _ { fail :truncated }
  if tag != kind.tag {
    fail if Kind.all.any(other => other.tag == tag) { :wrong_kind } else { :damaged }
  }

  saved = read_number(edit input)
  if saved != alphabet_size { fail :wrong_alphabet_size(saved) }
}

pub fn put_total(edit bytes: List<u8>, total: Total) {
  claim bytes == old bytes + leb128.encoding(total)

  leb128.put(edit bytes, u64(total))
}

pub fn read_total(edit input: Cursor) -> Total fails LoadError {
  claim every total: Total {
    if (old input.rest).starts_with(leb128.encoding(total)) {
      succeeds and result == total and old input.rest == leb128.encoding(total) + input.rest
    }
  }

  Total.of(read_number(edit input)) else fail :damaged
}

// Writes each run of equal frequencies. Most runs in a noisy table have one symbol, so the lowest
// bit of the first number says whether a length follows.
pub fn put_frequencies(edit bytes: List<u8>, frequencies: [Int]) {
  proved require are_frequencies(frequencies, max_total)

  claim bytes == old bytes + runs_bytes(frequencies)
  claim never panics
  claim terminates

  var at = 0
  while at < frequencies.size {
    invariant bytes + runs_bytes(frequencies[at..]) == old bytes + runs_bytes(frequencies)

    length = run_length(frequencies[at..])
    leb128.put(edit bytes, u64(2 * frequencies[at] + Int(length > 1)))
    if length > 1 { leb128.put(edit bytes, u64(length - 2)) }
    at += length
  }
}

fn run_length(frequencies: [Int]) -> Size {
  require not frequencies.is_empty()

  claim 1 <= result <= frequencies.size
  claim result == first_run(frequencies)

  frequencies.find_where(frequency => frequency != frequencies[0]) else frequencies.size
}

// No run is empty or passes the alphabet's end, so the bytes can't ask for more work than that.
// A constructor would scale frequencies that are over `limit`, and so hide the damage.
pub fn read_frequencies(edit input: Cursor, alphabet_size: Size, limit: Total) -> List<Int>
    fails LoadError {
  claim every sent: List<Int> {
    if sent.size == alphabet_size
        and are_frequencies(sent, limit)
        and (old input.rest).starts_with(runs_bytes(sent)) {
      succeeds and result == sent and old input.rest == runs_bytes(sent) + input.rest
    }
  }

  claim if succeeds {
    result.size == alphabet_size and are_frequencies(result, limit)
  }

  claim never panics
  claim terminates

  var frequencies = List<Int>()
  while frequencies.size < alphabet_size {
    invariant frequencies.size <= alphabet_size
    invariant every sent: List<Int> {
      if sent.size == alphabet_size
          and are_frequencies(sent, limit)
          and (old input.rest).starts_with(runs_bytes(sent)) {
        frequencies == sent[..frequencies.size]
          and input.rest
            == runs_bytes(sent[frequencies.size..]) + (old input.rest)[runs_bytes(sent).size..]
      }
    }

    (frequency, length) = read_run(edit input)
    if length > alphabet_size - frequencies.size { fail :damaged }
    frequencies.grow_by(length, frequency)
  }

  if frequencies.sum(frequency => i128(frequency)) > limit { fail :damaged }
  frequencies
}

// Returns a frequency, and how many symbols have it.
fn read_run(edit input: Cursor) -> (Int, Int) fails LoadError {
  claim every frequency: Size {
    every length: Size {
      if frequency <= max_total
          and length >= 1
          and (old input.rest).starts_with(run_bytes(frequency, length)) {
        succeeds
          and result == (frequency, length)
          and old input.rest == run_bytes(frequency, length) + input.rest
      }
    }
  }

  claim if succeeds { result.0 >= 0 and result.1 >= 1 }

  number = read_number(edit input)
  (number / 2, if number % 2 == 1 { 2 + read_number(edit input) } else { 1 })
}

fn read_number(edit input: Cursor) -> Size fails LoadError {
  claim every number: Size {
    if (old input.rest).starts_with(leb128.encoding(number)) {
      succeeds and result == number and old input.rest == leb128.encoding(number) + input.rest
    }
  }

  input.varint_size() catch e {
    fail if e.kind == :truncated { :truncated } else { :damaged }
  }
}

// The rest of this file is only for proofs.

pub spec fn are_frequencies(frequencies: [Int], limit: Int) -> Bool {
  frequencies.all(frequency => frequency >= 0) and frequencies.sum() <= limit
}

pub spec fn header_bytes(kind: Kind, alphabet_size: Int) -> [u8] {
  require alphabet_size >= 0

  [u8(if kind == :fixed { 0x54 } else { 0x41 })] + leb128.encoding(alphabet_size)
}

pub spec fn runs_bytes(frequencies: [Int]) -> [u8] {
  require frequencies.all(frequency => frequency >= 0)

  if frequencies.is_empty() { return [] }
  length = first_run(frequencies)
  run_bytes(frequencies[0], length) + runs_bytes(frequencies[length..])
}

pub spec fn run_bytes(frequency: Int, length: Int) -> [u8] {
  require frequency >= 0, length >= 1

  if length == 1 { return leb128.encoding(2 * frequency) }
  leb128.encoding(2 * frequency + 1) + leb128.encoding(length - 2)
}

// How many frequencies at the front are equal.
pub spec fn first_run(frequencies: [Int]) -> Int {
  require not frequencies.is_empty()

  claim 1 <= result <= frequencies.size
  claim every i in 0..result { frequencies[i] == frequencies[0] }
  claim result == frequencies.size or frequencies[result] != frequencies[0]

  if frequencies.get(1) == frequencies[0] { 1 + first_run(frequencies[1..]) } else { 1 }
}
