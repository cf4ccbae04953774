#!/bin/sh
# A program that imports this package has some of its claims proved again, for the program's own
# types. So a claim that's only true or provable of Int would stop that program's release.
set -eu

package=$PWD
folder=$(mktemp -d)
trap 'rm -rf "$folder"' EXIT

stet new "$folder/importer" tool empty
cd "$folder/importer"
stet add "$package" you/ans
rm -f src/*.tests
cat > src/main.stet <<'END'
import you/ans { Adaptive, Alphabet, Choices, Table }

fn chosen<S: Equal + Copy + Owned>(symbols: List<S>) -> List<S> {
  choices = Choices.new(symbols, [1, 2])
  bytes = ans.encode(symbols, (), _ => choices, (edit _, _) => {})
  ans.decode(bytes, (), _ => choices, (edit _, _) => {}, 2)
}

fn main() {
  words: List<Text> = ["yes", "no"]
  fixed = Table.new(Alphabet.of(words), [1, 2])
  learner = Adaptive.new(Alphabet.of(words))
  is_right = ans.decode_static(ans.encode_static(words, fixed), fixed, 2) == words
    and ans.decode_adaptive(ans.encode_adaptive(words, learner), learner, 2) == words
    and chosen(words) == words
    and chosen<F64>([0.5, 1.5]) == [0.5, 1.5]
  if not is_right { panic("the symbols didn't read back") }
}
END

stet prove --thorough
stet run
