#!/bin/sh
# Releases a program that makes every call on a recursive type of symbol, as README.md advises.
. test/every_call.inc

sed 's/claim never panics/& except ["deep values"]/' src/calls.stet > src/deep_calls.stet
rm src/calls.stet
cat > src/main.stet <<'END'
must only panic explicitly

import you/ans { Learning }
import ./deep_calls { chosen, fixed, learned }

type Tree = leaf | branch(List<Tree>)

fn main() {
  trees: List<Tree> = [:leaf, :branch([:leaf])]
  is_right = fixed(trees, trees, 1) == trees
    and learned(trees, trees, Learning {}) == trees
    and chosen(trees, trees, [1, 2]) == trees
  if not is_right { panic("the symbols didn't read back") }
}
END

release_and_run
