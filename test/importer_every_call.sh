#!/bin/sh
# Releases a program that makes every call, and claims that none of them panics.
. test/every_call.inc

cat > src/main.stet <<'END'
must only panic explicitly

import you/ans { Learning }
import ./calls { chosen, fixed, learned }

fn main() {
  words: List<Text> = ["yes", "no"]
  floats: List<F64> = [0.5, 1.5]
  is_right = fixed(words, words, 1) == words
    and learned(words, words, Learning {}) == words
    and chosen(floats, floats, [1, 2]) == floats
  if not is_right { panic("the symbols didn't read back") }
}
END

release_and_run
