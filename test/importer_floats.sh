#!/bin/sh
# Releases a program whose symbols are floats.
. test/symbol_types.inc

cat > src/main.stet <<'END'
import ./trips { chosen, keyed }

fn main() {
  is_right = keyed<Int>([1, 2]) == [1, 2] and chosen<F64>([0.5, 1.5]) == [0.5, 1.5]
  if not is_right { panic("the symbols didn't read back") }
}
END

release_and_run
