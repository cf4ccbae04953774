#!/bin/sh
# Releases a program whose symbols are texts and trees.
. test/symbol_types.inc

cat > src/main.stet <<'END'
import you/ans { Adaptive, Alphabet, Table }
import ./trips { keyed }

// This is what README.md suggests in place of `must not panic`.
fn read_untrusted(bytes: [u8], alphabet: Alphabet<Text>) {
  claim never panics

  _ = ans.pack(ans.unpack(bytes, alphabet, 100), alphabet) catch _ {}
  _ = ans.decode_static(bytes, Table.load(bytes, alphabet), 100) catch _ {}
  _ = Table.load(bytes, alphabet).coarsened(bytes.size) catch _ {}
  _ = ans.decode_adaptive(bytes, Adaptive.load(bytes, alphabet), 100) catch _ {}
}

type Tree = leaf | branch(List<Tree>)

fn main() {
  words: List<Text> = ["yes", "no"]
  trees: List<Tree> = [:leaf, :branch([:leaf])]
  if keyed(words) != words or keyed(trees) != trees { panic("the symbols didn't read back") }
  read_untrusted("F".bytes, Alphabet.of(words))
}
END

release_and_run
