// A model of each kind over the same very skewed counts, for tests to share.

import ans { Adaptive, Choices, Learning, Table }
import ./numbered { alphabet_of_size, numbers, table_of }

pub type Kind = fixed | adaptive | choices

pub const counts: List<Int> = [9_000_000, 70_000, 500, 3, 1, 0]

pub fn fixed() -> Table<Int> { table_of(counts) }

pub fn adaptive() -> Adaptive<Int> {
  Adaptive.with_counts(alphabet_of_size(6), counts, Learning { limit: 200 })
}

pub fn choices() -> Choices<Int> { Choices.new(numbers(6), counts) }

pub fn encode(kind: Kind, symbols: [Int]) -> List<u8> {
  match kind {
    :fixed => ans.encode_static(symbols, fixed())
    :adaptive => ans.encode_adaptive(symbols, adaptive())
    :choices => ans.encode_choices(symbols, (), _ => choices(), (edit _, _) => {})
  }
}

pub fn decode(kind: Kind, bytes: [u8]) -> List<Int> {
  match kind {
    :fixed => ans.decode_static(bytes, fixed())
    :adaptive => ans.decode_adaptive(bytes, adaptive())
    :choices => ans.decode_choices(bytes, (), _ => choices(), (edit _, _) => {})
  }
}
