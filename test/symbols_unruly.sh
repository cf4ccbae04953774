#!/bin/sh
# Releases a program whose symbols have an `==` that nothing can be proved of.
. test/calls.inc

write_calls src/calls.stet
release_and_run <<'END'
import ./calls

// This type's `==` may panic, may never end, and follows no law. So if a program that uses it
// passes, the package asks nothing of any symbol's `==`.
type Unruly { number: Int }

Unruly is Equal {
  fn equals(self, other: Self) -> Bool {
    if other.number < 0 { panic("it's negative") }
    var rest = @number
    while rest != 0 { rest -%= 2 }
    @number == other.number % 100
  }
}

fn main() {
  calls.check_keys<Int>([1, 2])
  calls.check_choices<Unruly>([Unruly { number: 2 }, Unruly { number: 4 }])
}
END
