#!/bin/sh
# A program that imports this package has some of its claims proved again, for the program's own
# types. So a claim that's only true or provable of Int would stop that program's release.
set -eu

package=$PWD
folder=$(mktemp -d)
trap 'rm -rf "$folder"' EXIT

stet new "$folder/importer" tool empty
cd "$folder/importer"
stet add "$package" you/ans
rm -f src/*.tests
cat > src/main.stet <<'END'
import you/ans { Adaptive, Alphabet, Choices, Table }

fn chosen<S: Equal + Copy + Owned>(symbols: List<S>) -> List<S> {
  choices = Choices.new(symbols, [1, 2])
  bytes = ans.encode(symbols, (), _ => choices, (edit _, _) => {})
  unpacked = ans.decode(bytes, (), _ => choices, (edit _, _) => {}, 2)
  repacked = ans.encode_choices(unpacked, (), _ => choices, (edit _, _) => {})
  ans.decode_choices(repacked, (), _ => choices, (edit _, _) => {}, 2)
}

fn keyed<S: Key + Copy + Owned>(symbols: List<S>) -> List<S> {
  alphabet = Alphabet.of(symbols)
  fixed = Table.load(Table.new(alphabet, [1, 20]).coarsened(2).save(), alphabet)
  learner = Adaptive.load(Adaptive.new(alphabet).save(), alphabet)
  sent = ans.unpack(ans.pack(symbols, alphabet), alphabet, 2)
  unpacked = ans.decode_static(ans.encode_static(sent, fixed), fixed, 2)
  chosen(ans.decode_adaptive(ans.encode_adaptive(unpacked, learner), learner, 2))
}

// This is what README.md suggests in place of `must not panic`.
fn read_untrusted(bytes: [u8], alphabet: Alphabet<Text>) {
  claim never panics

  _ = ans.pack(ans.unpack(bytes, alphabet, 100), alphabet) catch _ {}
  _ = ans.decode_static(bytes, Table.load(bytes, alphabet), 100) catch _ {}
  _ = Table.load(bytes, alphabet).coarsened(bytes.size) catch _ {}
  _ = ans.decode_adaptive(bytes, Adaptive.load(bytes, alphabet), 100) catch _ {}
}

type Tree = leaf | branch(List<Tree>)
type Ratio { top: Int, bottom: Int }

Ratio is Equal {
  fn equals(self, other: Self) -> Bool { @top * other.bottom == other.top * @bottom }
}

// Nothing can be proved of this type's `==`, which may panic, may never end, and follows no law. So
// if a program that uses it passes, the package asks nothing of any symbol's `==`.
type Unruly { number: Int }

Unruly is Equal {
  fn equals(self, other: Self) -> Bool {
    if other.number < 0 { panic("it's negative") }
    var rest = @number
    while rest != 0 { rest -%= 2 }
    @number == other.number % 100
  }
}

fn main() {
  words: List<Text> = ["yes", "no"]
  trees: List<Tree> = [:leaf, :branch([:leaf])]
  ratios: List<Ratio> = [Ratio { top: 1, bottom: 2 }, Ratio { top: 3, bottom: 4 }]
  unruly: List<Unruly> = [Unruly { number: 2 }, Unruly { number: 4 }]
  is_right = keyed(words) == words
    and keyed(trees) == trees
    and chosen<F64>([0.5, 1.5]) == [0.5, 1.5]
    and chosen(ratios) == ratios
    and chosen(unruly) == unruly
  if not is_right { panic("the symbols didn't read back") }
  read_untrusted("F".bytes, Alphabet.of(words))
}
END

stet prove --thorough
stet run
