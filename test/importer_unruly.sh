#!/bin/sh
# Releases a program whose symbols have an `==` that nothing can be proved of.
. test/symbol_types.inc

cat > src/main.stet <<'END'
import ./trips { chosen, keyed }

// This type's `==` may panic, may never end, and follows no law. So if a program that uses it
// passes, the package asks nothing of any symbol's `==`.
type Unruly { number: Int }

Unruly is Equal {
  fn equals(self, other: Self) -> Bool {
    if other.number < 0 { panic("it's negative") }
    var rest = @number
    while rest != 0 { rest -%= 2 }
    @number == other.number % 100
  }
}

fn main() {
  unruly: List<Unruly> = [Unruly { number: 2 }, Unruly { number: 4 }]
  is_right = keyed<Int>([1, 2]) == [1, 2] and chosen(unruly) == unruly
  if not is_right { panic("the symbols didn't read back") }
}
END

release_and_run
