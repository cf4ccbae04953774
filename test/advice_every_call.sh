#!/bin/sh
# Releases a program that follows README.md's advice on panics, and makes every call.
. test/calls.inc

write_calls src/calls.stet 'claim never panics'
release_and_run <<'END'
must only panic explicitly

import ./calls

fn main() {
  calls.check_keys<Text>(["yes", "no"])
  calls.check_choices<F64>([0.5, 1.5])
}
END
