# A program that imports this package has some of its claims proved again, for the program's own
# types. So a claim that's only true or provable of Int would stop that program's release. The types
# are spread over several scripts, so that each takes under a minute with an empty cache.
. test/importer.inc

cat > src/trips.stet <<'END'
import you/ans { Adaptive, Alphabet, Choices, Table }

pub fn chosen<S: Equal + Copy + Owned>(symbols: List<S>) -> List<S> {
  choices = Choices.new(symbols, [1, 2])
  bytes = ans.encode(symbols, (), _ => choices, (edit _, _) => {})
  unpacked = ans.decode(bytes, (), _ => choices, (edit _, _) => {}, 2)
  repacked = ans.encode_choices(unpacked, (), _ => choices, (edit _, _) => {})
  ans.decode_choices(repacked, (), _ => choices, (edit _, _) => {}, 2)
}

// Each script calls this, since it's an adaptive model that makes a release prove those claims.
pub fn keyed<S: Key + Copy + Owned>(symbols: List<S>) -> List<S> {
  alphabet = Alphabet.of(symbols)
  fixed = Table.load(Table.new(alphabet, [1, 20]).coarsened(2).save(), alphabet)
  learner = Adaptive.load(Adaptive.new(alphabet).save(), alphabet)
  sent = ans.unpack(ans.pack(symbols, alphabet), alphabet, 2)
  unpacked = ans.decode_static(ans.encode_static(sent, fixed), fixed, 2)
  chosen(ans.decode_adaptive(ans.encode_adaptive(unpacked, learner), learner, 2))
}
END
