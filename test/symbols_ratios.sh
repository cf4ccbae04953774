#!/bin/sh
# Releases a program whose symbols are ratios, which have an `==` of their own.
. test/calls.inc

write_calls src/calls.stet
release_and_run <<'END'
import ./calls

type Ratio { top: Int, bottom: Int }

Ratio is Equal {
  fn equals(self, other: Self) -> Bool { @top * other.bottom == other.top * @bottom }
}

fn main() {
  calls.check_keys<Int>([1, 2])
  calls.check_choices<Ratio>([Ratio { top: 1, bottom: 2 }, Ratio { top: 3, bottom: 4 }])
}
END
