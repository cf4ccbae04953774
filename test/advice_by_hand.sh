#!/bin/sh
# Releases a program that follows README.md's advice on panics, and that encodes a symbol at a time
# in one function and under an adaptive model in another. A user's release once failed on just
# this mix, so it's kept as they wrote it.
. test/importer.inc

release_and_run > printed <<'END'
must only panic explicitly

import you/ans { Adaptive, Alphabet, Table }

fn by_hand(symbols: [Int], model: Table<Int>) -> List<u8> {
  claim never panics

  var encoder = ans.Encoder.new()
  for symbol in symbols { encoder.put(model, symbol) }
  encoder.finish()
}

fn learned(symbols: [Int], alphabet: Alphabet<Int>) -> List<u8> {
  claim never panics

  ans.encode_adaptive(symbols, Adaptive.new(alphabet))
}

fn main() {
  model = Table.new(Alphabet<Int>.of([0, 1]), [9, 1])
  Console.print("{by_hand([0, 1], model).size} {learned([0, 1], model.alphabet).size}")
}
END

test "$(cat printed)" = "9 9"
