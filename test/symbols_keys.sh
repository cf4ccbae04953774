#!/bin/sh
# Releases a program whose symbols are texts and trees. It claims only that reading untrusted texts
# never panics, which has to be provable without `must only panic explicitly` too.
. test/calls.inc

write_calls src/calls.stet
write_calls src/claimed.stet 'claim never panics'
release_and_run <<'END'
import you/ans { Alphabet }
import ./calls
import ./claimed

type Tree = leaf | branch(List<Tree>)

fn main() {
  calls.check_keys<Text>(["yes", "no"])
  calls.check_keys<Tree>([:leaf, :branch([:leaf])])
  claimed.read_untrusted("F".bytes, Alphabet<Text>.of(["yes", "no"]))
}
END
