#!/bin/sh
# Releases a program that follows README.md's advice for a recursive type of symbol.
. test/calls.inc

write_calls src/calls.stet 'claim never panics except ["deep values"]'
release_and_run <<'END'
must only panic explicitly

import ./calls

type Tree = leaf | branch(List<Tree>)

fn main() { calls.check_keys<Tree>([:leaf, :branch([:leaf])]) }
END
