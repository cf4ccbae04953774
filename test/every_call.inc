# A program that follows README.md's advice on panics has to be released whichever calls it makes.
# These functions make all of them, on arguments that they know nothing about.
. test/importer.inc

cat > src/calls.stet <<'END'
import you/ans { Adaptive, Alphabet, Choices, Decoder, Encoder, Learning, Prediction, Table }

fn by_hand<P: Prediction>(edit encoder: Encoder, symbols: [P.Symbol], model: P) -> List<P.Symbol> {
  claim never panics

  for symbol in symbols {
    _ = model.slots_of(symbol).map(slots => slots.has(slots.size()))
    encoder.put(model, model.as_decoded(symbol))
  }

  bytes = encoder.finish()
  var decoder = Decoder.new(bytes), decoded = List<P.Symbol>()
  while decoder.remaining > 0 { decoded.push(decoder.next(model)) }
  if not decoder.rest().is_empty() { decoder.finish() }
  decoded
}

fn kept<P: Prediction>(symbols: [P.Symbol], model: P) -> List<P.Symbol> {
  claim never panics

  var encoder = Encoder.new()
  bytes = ans.encode(by_hand(edit encoder, symbols, model), (), _ => model, (edit _, _) => {})
  ans.decode(bytes, (), _ => model, (edit _, _) => {})
}

pub fn fixed<S: Key + Copy + Owned>(listed: List<S>, symbols: [S], top: Int) -> List<S> {
  claim never panics

  alphabet = Alphabet.of(listed)
  saved = Table.new(alphabet, alphabet.count(symbols)).coarsened(top).save()
  file = saved + ans.encode_static(symbols, Table.load(saved, alphabet))
  (model, message) = Table.load_first(file, alphabet)
  packed = ans.pack(kept(ans.decode_static(message, model), model), alphabet)
  ans.unpack(packed, alphabet, symbols.size)
}

pub fn learned<S: Key + Copy + Owned>(listed: List<S>, symbols: [S], learning: Learning)
    -> List<S> {
  claim never panics

  alphabet = Alphabet.of(listed)
  var trained = Adaptive.new(alphabet, learning)
  for symbol in symbols { trained.update(symbol) }
  _ = (trained.total(), alphabet.size(), alphabet.symbols().map(each => alphabet.index_of(each)))
  saved = Adaptive.with_counts(alphabet, trained.frequencies(), learning).save()
  file = saved + ans.encode_adaptive(symbols, Adaptive.load(saved, alphabet))
  (model, message) = Adaptive.load_first(file, alphabet)
  kept(ans.decode_adaptive(message, model), model)
}

pub fn chosen<S: Equal + Copy + Owned>(listed: List<S>, symbols: [S], counts: [Int]) -> List<S> {
  claim never panics

  bytes = ans.encode_choices(symbols, (), _ => Choices.new(listed, counts), (edit _, _) => {})
  decoded = ans.decode_choices(bytes, (), _ => Choices.new(listed, counts), (edit _, _) => {})
  kept(decoded, Choices.new(listed, counts))
}
END
