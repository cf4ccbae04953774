# Like importer.inc, for the scripts that make all of the package's calls.
. test/importer.inc

# `write_calls FILE [CLAIM]` writes a module that makes every call, on arguments that it knows
# nothing about. Each function that codes symbols begins with CLAIM, if that's given.
write_calls() {
  claim=${2-}
  cat > "$1" <<END
import you/ans { Adaptive, Alphabet, Choices, Decoder, Encoder, Learning, Prediction, Table }

fn by_hand<P: Prediction>(edit encoder: Encoder, symbols: [P.Symbol], model: P) -> List<P.Symbol> {
  $claim

  for symbol in symbols {
    _ = model.slots_of(symbol).map(slots => slots.has(slots.size()))
    encoder.put(model, model.as_decoded(symbol))
  }

  bytes = encoder.finish()
  var decoder = Decoder.new(bytes), decoded = List<P.Symbol>()
  while decoder.remaining > 0 { decoded.push(decoder.next(model)) }
  if not decoder.rest().is_empty() { decoder.finish() }
  decoded
}

fn kept<P: Prediction>(symbols: [P.Symbol], model: P) -> List<P.Symbol> {
  $claim

  var encoder = Encoder.new()
  bytes = ans.encode(by_hand(edit encoder, symbols, model), (), _ => model, (edit _, _) => {})
  ans.decode(bytes, (), _ => model, (edit _, _) => {})
}

fn fixed<S: Key + Copy + Owned>(listed: List<S>, symbols: [S], top: Int) -> List<S> {
  $claim

  alphabet = Alphabet.of(listed)
  saved = Table.new(alphabet, alphabet.count(symbols)).coarsened(top).save()
  file = saved + ans.encode_static(symbols, Table.load(saved, alphabet))
  (model, message) = Table.load_first(file, alphabet)
  packed = ans.pack(kept(ans.decode_static(message, model), model), alphabet)
  ans.unpack(packed, alphabet, symbols.size)
}

fn learned<S: Key + Copy + Owned>(listed: List<S>, symbols: [S], learning: Learning)
    -> List<S> {
  $claim

  alphabet = Alphabet.of(listed)
  var trained = Adaptive.new(alphabet, learning)
  for symbol in symbols { trained.update(symbol) }
  _ = (trained.total(), alphabet.size(), alphabet.symbols().map(each => alphabet.index_of(each)))
  saved = Adaptive.with_counts(alphabet, trained.frequencies(), learning).save()
  file = saved + ans.encode_adaptive(symbols, Adaptive.load(saved, alphabet))
  (model, message) = Adaptive.load_first(file, alphabet)
  kept(ans.decode_adaptive(message, model), model)
}

fn chosen<S: Equal + Copy + Owned>(listed: List<S>, symbols: [S], counts: [Int]) -> List<S> {
  $claim

  bytes = ans.encode_choices(symbols, (), _ => Choices.new(listed, counts), (edit _, _) => {})
  decoded = ans.decode_choices(bytes, (), _ => Choices.new(listed, counts), (edit _, _) => {})
  kept(decoded, Choices.new(listed, counts))
}

pub fn read_untrusted<S: Key + Copy + Owned>(bytes: [u8], alphabet: Alphabet<S>) {
  $claim

  _ = ans.pack(ans.unpack(bytes, alphabet, 100), alphabet) catch _ {}
  _ = ans.decode_static(bytes, Table.load(bytes, alphabet), 100) catch _ {}
  _ = Table.load(bytes, alphabet).coarsened(bytes.size) catch _ {}
  _ = ans.decode_adaptive(bytes, Adaptive.load(bytes, alphabet), 100) catch _ {}
}

// Makes the calls that only need a symbol to be comparable, on two different symbols.
pub fn check_choices<S: Equal + Copy + Owned>(symbols: List<S>) {
  if chosen(symbols, symbols, [1, 2]) != symbols { panic("the choices didn't read back") }
}

// Makes every call. It's the adaptive model that has a release prove the package's claims again, so
// a script whose own symbols can't be keys also calls this on some that can.
pub fn check_keys<S: Key + Copy + Owned>(symbols: List<S>) {
  if fixed(symbols, symbols, 1) != symbols { panic("a table's symbols didn't read back") }
  if learned(symbols, symbols, Learning {}) != symbols { panic("learned symbols didn't read back") }
  check_choices(symbols)
  read_untrusted("F".bytes, Alphabet.of(symbols))
}
END
}
