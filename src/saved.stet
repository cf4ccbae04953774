// The bytes of a saved model, as README.md gives them. This module knows only of numbers, and each
// kind of model makes itself from those by its usual constructor.

import cursor { Cursor }
import leb128
import ./slots { Total, max_total }

// Why bytes couldn't be loaded as a model.
pub type LoadError = truncated | wrong_kind | wrong_alphabet_size(saved: Size) | damaged | left_over

LoadError is Shown {
  fn text(self) -> Text {
    match self {
      :truncated => "the bytes end before the model does"
      :wrong_kind => "the bytes hold the other kind of model"
      :wrong_alphabet_size(saved) => "the model was saved for an alphabet of size {saved}"
      :damaged => "the bytes are damaged, or aren't a saved model"
      :left_over => "bytes are left over after the model"
    }
  }
}

pub table Kind | tag: u8 {
  fixed        | 'T'
  adaptive     | 'A'
}

pub fn put_header(edit bytes: List<u8>, kind: Kind, alphabet_size: Size) {
  bytes.push(kind.tag)
  leb128.put(edit bytes, u64(alphabet_size))
}

pub fn read_header(edit input: Cursor, kind: Kind, alphabet_size: Size) fails LoadError {
  tag = input.u8() catch _ { fail :truncated }
  if tag != kind.tag {
    fail if Kind.all.any(other => other.tag == tag) { :wrong_kind } else { :damaged }
  }

  saved = read_number(edit input)
  if saved != alphabet_size { fail :wrong_alphabet_size(saved) }
}

pub fn put_total(edit bytes: List<u8>, total: Total) { leb128.put(edit bytes, u64(total)) }

pub fn read_total(edit input: Cursor) -> Total fails LoadError {
  Total.of(read_number(edit input)) else fail :damaged
}

// Writes each run of equal frequencies. Most runs in a noisy table have one symbol, so the lowest
// bit of the first number says whether a length follows.
pub fn put_frequencies(edit bytes: List<u8>, frequencies: [Int]) {
  var at = 0
  while at < frequencies.size {
    length = run_length(frequencies[at..])
    leb128.put(edit bytes, u64(2 * frequencies[at] + Int(length > 1)))
    if length > 1 { leb128.put(edit bytes, u64(length - 2)) }
    at += length
  }
}

fn run_length(frequencies: [Int]) -> Size {
  require not frequencies.is_empty()

  frequencies.find_where(frequency => frequency != frequencies[0]) else frequencies.size
}

// No run is empty or passes the alphabet's end, so the bytes can't ask for more work than that.
// A constructor would scale frequencies that are over `limit`, and so hide the damage.
pub fn read_frequencies(edit input: Cursor, alphabet_size: Size, limit: Total) -> List<Int>
    fails LoadError {
  var frequencies = List<Int>()
  while frequencies.size < alphabet_size {
    number = read_number(edit input)
    length = if number % 2 == 1 { 2 + read_number(edit input) } else { 1 }
    if number / 2 > max_total or length > alphabet_size - frequencies.size { fail :damaged }
    frequencies.grow_by(length, number / 2)
  }

  if frequencies.sum() > limit { fail :damaged }
  frequencies
}

fn read_number(edit input: Cursor) -> Size fails LoadError {
  input.varint_size() catch e {
    fail if e.kind == :truncated { :truncated } else { :damaged }
  }
}
