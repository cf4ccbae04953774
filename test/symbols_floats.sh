#!/bin/sh
# Releases a program whose symbols are floats.
. test/calls.inc

write_calls src/calls.stet
release_and_run <<'END'
import ./calls

fn main() {
  calls.check_keys<Int>([1, 2])
  calls.check_choices<F64>([0.5, 1.5])
}
END
