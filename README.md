# ans
A Stet package that packs symbols of any type into bytes, by the range variant of asymmetric numeral systems (rANS). You bring a model of how likely each symbol is, and the likelier ones take fewer bits.

Add it with `stet add DIR you/ans`, where DIR is this folder.

```stet
import you/ans { Adaptive, Alphabet, Table }

type Weather = sun | rain | snow

fn main() {
  alphabet = Alphabet<Weather>.of([:sun, :rain, :snow])
  days = List.filled_by(1000, day => if day % 10 == 0 { Weather.rain } else { Weather.sun })

  climate = Table.new(alphabet, [90, 9, 1])
  packed = ans.encode_static(days, climate)
  unpacked = ans.decode_static(packed, climate, max_symbols: 1000)
  Console.print("{packed.size} {unpacked == days}")  // 70 true

  learner = Adaptive.new(alphabet)
  learned = ans.encode_adaptive(days, learner)
  relearned = ans.decode_adaptive(learned, learner, max_symbols: 1000)
  Console.print("{learned.size} {relearned == days}")  // 68 true
}
```

- Decode with the same starting model. The bytes say how many symbols there are, but don't hold the model. You can save that too, or use `pack`.
- Pass `max_symbols` for bytes that you don't trust. There's no limit otherwise, and 8 bytes can hold 65,536 symbols.
- The `decode` functions refuse bytes that follow the message. A Decoder leaves them in `rest()`.
- Damage may fail with a `DecodeError`, or may give wrong symbols. That depends on the model: under 256 equal frequencies, nearly every flipped bit goes unnoticed. Add a checksum if you need to know.
- Encoding a symbol that the model rules out fails with `Impossible`, which has its position.
- A program that says `must not panic` can't be released with this package, since that line doesn't use a package's claims. Say `must only panic explicitly` instead, and put `claim never panics` on your own functions that call the package. Comparing symbols of a recursive type can run out of stack, so for those write `claim never panics except ["deep values"]`. The claim also covers your own `predict`, `update` and `==`, which both encoding and decoding call.

## Models
| Model | Made by | Coded by |
|-|-|-|
| Fixed frequencies | `Table.new(alphabet, counts)`. `alphabet.count(sample)` finds counts | `encode_static`, `decode_static` |
| Counts that learn | `Adaptive.new(alphabet)` or `Adaptive.with_counts(alphabet, counts)`. Both also take a `Learning { increment, limit }` | `encode_adaptive`, `decode_adaptive` |
| Your own, which picks a Table, an Adaptive or Choices that it keeps | A state, `predict` and `update` | `encode`, `decode` |
| Your own, which works out new counts for each symbol | The same, where `predict` returns `Choices.new(symbols, counts)` | `encode_choices`, `decode_choices` |

This model predicts each byte from the one before it.

```stet
import you/ans { Adaptive, Alphabet }

type Pairs { after: List<Adaptive<u8>>, last: u8 = 0 }

fn Pairs.predict(self) -> read Adaptive<u8> { @after[@last] }

fn Pairs.update(edit self, byte: u8) {
  @after[@last].update(byte)
  @last = byte
}

fn main() {
  alphabet = Alphabet.of(List.filled_by(256, i => u8(i)))
  start = Pairs { after: List.filled(256, Adaptive.new(alphabet)) }
  text = "to be or not to be ".repeat(100)
  packed = ans.encode(text.bytes, start, Pairs.predict, Pairs.update)
  unpacked = ans.decode(packed, start, Pairs.predict, Pairs.update, max_symbols: 10_000)
  Console.print("{packed.size} {unpacked == text.bytes}")  // 346 true
}
```

`Encoder` and `Decoder` work a symbol at a time. Use them to mix alphabets in one message, to carry a model on to the next message, or to read a message that other bytes follow. If equal symbols can differ, as 0.0 and -0.0 or two Sets can, then after each `put` update your model with `prediction.as_decoded(symbol)`, which is what the Decoder will return. Import `Prediction` to call it. demo/main.stet packs a picture's residuals and a game's ranked moves.

An Alphabet's symbols have to work as a Map's keys, while those of Choices only need `==`. Counts that add up to more than 2^24 are scaled down, but never to zero. So up to 2^24 symbols can be possible at once, or just under 2^23 in an adaptive model.

A symbol that isn't `==` to itself, such as NaN, can be listed in Choices, and its count adds to the total, but it doesn't match its own entry. So encoding NaN fails with `Impossible`, and bytes that lead to it are `damaged`.

## Time and memory
These figures are from bench/, on one Xeon core.
- With 256 symbols, it takes about 20 ns to encode one under a table and 12 ns to decode it. An adaptive model takes about 60 and 75 ns.
- A Table takes at most about 48 bytes for each symbol in its alphabet. 65,536 tables of 256 symbols take 0.4 s to make and save, and 532 MiB.
- Twelve million 12-bit values, in self-contained tiles of 16 by 16, take about 4 s to pack and 1.5 s to unpack.
- An adaptive model's halving takes time for each count that's over 1, and a high increment halves often. Two million 20-bit ids, of which four are in use at a time, take about 0.3 s each way, with an increment of 16 or of 65,536. Ids that never repeat take up to 2.5 µs each.

## Saving a model
`model.save()` gives a Table or an Adaptive as bytes, and `Table.load(bytes, alphabet)` or `Adaptive.load(bytes, alphabet)` makes it again. An adaptive model keeps its counts and its `learning`, and goes on from there. The bytes don't hold the symbols, so load with the same alphabet, in the same order. Only its size can be checked.

```stet
import you/ans { Alphabet, Table }

fn main() {
  alphabet = Alphabet<Text>.of(["sun", "rain", "snow"])
  days = List.filled_by(1000, day => Text(if day % 10 == 0 { "rain" } else { "sun" }))

  climate = Table.new(alphabet, [90, 9, 1])
  file = climate.save() + ans.encode_static(days, climate)
  (loaded, rest) = Table.load_first(file, alphabet)
  unpacked = ans.decode_static(rest, loaded, max_symbols: 1000)
  Console.print("{file.size} {unpacked == days}")  // 76 true
}
```

- `load` refuses bytes that follow the model. `load_first` returns them beside it, so models and messages can follow one another with no lengths between them. To get past a message, read it with a Decoder and take its `rest()`.
- A model takes at most 24 bytes, plus 9 for each run of neighbouring symbols that share a frequency. A lone frequency under 64 takes one byte.
- A `LoadError` says if the bytes are `truncated`, hold the `wrong_kind` of model or have the `wrong_alphabet_size`. Other damage gives an error, or a different model that you could have made yourself.
- Loading takes time and memory in proportion to your alphabet, whatever the bytes say.

## Making a table coarser
A table that's counted from a large sample saves more precision than coding needs. `table.coarsened(top)` gives a new one over the same alphabet, with no frequency over `top`. It's an ordinary Table, and the original is left as it was.

```stet
import you/ans { Alphabet, Table }

fn main() {
  alphabet = Alphabet.of(List.filled_by(256, i => i))
  message = alphabet.symbols().flat_map(i => List.filled(1024 / (i + 8), i))

  fine = Table.new(alphabet, List.filled_by(256, i => 4_000_000 / (i + 8)))
  coarse = fine.coarsened(63)
  Console.print("{fine.save().size} {coarse.save().size}")  // 771 56

  packed = ans.encode_static(message, coarse)
  unpacked = ans.decode_static(packed, Table.load(coarse.save(), alphabet), max_symbols: 4096)
  Console.print("{ans.encode_static(message, fine).size} {packed.size}")  // 3204 3206
  Console.print("{unpacked == message}")  // true
}
```

- Decode a message under the same table that encoded it, coarse or not. So make the table coarser before you encode. Under the other one you may get an error, or wrong symbols.
- Each frequency is multiplied by the top, divided by the largest, and rounded to the nearest whole number, with a half going up. But one that would round down to 0 becomes 1, so the same symbols stay possible: 90, 9, 1, 0 with a top of 10 becomes 10, 1, 1, 0.
- If no frequency is over the top, they all stay as they are. A top under 1 fails with the `ModelError` `top_too_low`.
- A symbol that was at least as frequent as another still is, and the table never saves in more bytes than the original.
- Messages can get longer, and much longer if the top is low and many symbols are rare, since each of those keeps a frequency of 1. Compare the sizes on a sample.

## Self-contained messages
`ans.pack(symbols, alphabet)` needs no model, and `ans.unpack(bytes, alphabet, max_symbols)` gives the symbols back. The message carries a table that's fitted to its symbols. Where that doesn't pay, as with noise or a handful of symbols, it's coded under equal frequencies and carries none. Choosing takes one byte.

```stet
import you/ans { Alphabet }

fn main() {
  alphabet = Alphabet.of(List.filled_by(65_536, i => u16(i)))
  tile = List.filled_by(4096, i => u16(32_768 + Int(u16(i).count_ones())))
  packed = ans.pack(tile, alphabet)
  unpacked = ans.unpack(packed, alphabet, max_symbols: 4096)
  Console.print("{packed.size} {unpacked == tile}")  // 1497 true
}
```

- `unpack` always takes a limit, since the bytes choose their own model. It fails with a `DecodeError`, and refuses a cut message and bytes after the end.
- `pack` fails with a `ModelError`. For a symbol outside the alphabet that's `not_in_alphabet`, which has its position.
- Use the same alphabet for both. A message under equal frequencies doesn't even hold its size.
- `pack` makes two tables and codes the message twice, and `unpack` makes one. For a short message that's most of the time, and it's in proportion to the alphabet's size. The example above takes about 1.5 ms to pack and 0.5 ms to unpack.

## Overhead
A symbol's information is log2(T / f) bits, where f is its frequency and T is the total, as the model had them just then. If Choices lists a symbol twice, f is only its first frequency above zero, so merge repeats yourself. For n symbols, whatever the model and the symbols are:

    output bits <= information + 88 + 0.007 * n

If no total is over 65,536, then 0.0011 can replace 0.007. Here is where the bits go.

| Cause | At most |
|-|-|
| The count, and the first block's state | 88 bits |
| Each later block's state, and a count that's over three bytes | 0.00099 bits a symbol |
| Rounding a frequency to whole slots | log2(257/256), which is under 0.00563 bits a symbol |
| Rounding the state | log2(1 + 2^-15), which is under 0.00005 bits a symbol |

## The format
[docs/format.md](docs/format.md) gives the bytes of a message and of a saved model, and the formula that scales counts.

## What's proved, and what's tested
These are proved for all three kinds of prediction (Table, Adaptive and Choices), with Int as the type of symbol. None of them covers running out of memory.
- **The round trip.** Each of the four `decode` functions returns the symbols that its `encode` was given, from the same starting model, if `max_symbols` allows that many (proofs/round_trip.stet). A Decoder does the same for an Encoder, if it gets the same prediction for each symbol, all of one kind (proved.stet). For `decode` and `decode_choices` it's also proved with F64 symbols, which come back `==`, even if the model can tell 0.0 from -0.0.
- **The bytes.** The `encode` functions and an Encoder write exactly what the format says, for the model's frequencies. Counts are scaled by the format's formula, and an adaptive model learns as `Learning` says.
- **The overhead.** Their output is within the formula above, with both of its figures (proofs/overhead.stet). The two kinds of rounding cost no more than its table says.
- **Refusals.** A message is refused just if its model calls one of its symbols impossible, and a refusal leaves an Encoder as it was. A new model refuses just the symbols that weren't given a count above zero. An adaptive model never loses a symbol, however often it halves its counts, and gains one just when you `update` it with that symbol. Making an alphabet or a model fails only on a repeated symbol, on counts that can't be scaled or don't match the symbols, or on a limit that's too low.
- **No panics.** Making an alphabet or a model, `Adaptive.update`, `Encoder.put`, `Encoder.finish`, `Decoder.new`, `Decoder.next` and the static and adaptive `encode` and `decode` functions never panic and always end, whatever the counts, symbols or bytes, and however many symbols an Encoder holds. For `encode`, `decode`, `encode_choices` and `decode_choices`, that's proved of just two sample models: one goes through any predictions that it keeps, and one builds Choices from any lists. Your own `predict` and `update` are up to you.
- **Damaged bytes.** The `decode` functions give no more than `max_symbols` symbols, and a new Decoder's `remaining` is no more than that. `Decoder.next` gives only a symbol that its prediction calls possible. That's also proved of Choices of F64, which may list a NaN.
- **Saved models.** `save` writes what the format says, within the size above. `load_first` gives back the same frequencies and learning, and the bytes that follow, which `load` refuses. `encode_static` and `encode_adaptive` then give the same bytes under the loaded model as under the original, and refuse the same messages (proofs/saved_models.stet). Saving and loading never panic and always end, and whatever the bytes are, a model that loads is one that `Table.new` or `Adaptive.with_counts` can make.
- **Coarser tables.** `coarsened` refuses just a top under 1, as `top_too_low`, and otherwise gives a table over the same alphabet with the frequencies described above. The same symbols have a frequency above zero, one that was at least as frequent as another still is, and `save` gives no more bytes than for the original (proofs/coarser_tables.stet). It never panics and always ends.
- **Self-contained messages.** `unpack` returns the symbols that `pack` was given, if `max_symbols` allows that many, and never more symbols than that, whatever the bytes. `pack` writes one byte and then the shorter of the two forms, with no table in a tie. It refuses just a message with a symbol outside the alphabet, or with over 2^24 different ones (proofs/self_contained.stet). Neither call panics, and both always end.

For a model of your own, the round trip, the bytes, the overhead and the refusals are proved of calls that end without a panic, for any `predict` and `update` that succeed on the whole message. In those proofs, the state is a list of numbers, along with any predictions that the model keeps.

These are only tested.
- Other types of symbol. The importer scripts in test/ release programs that use them.
- That a program which follows the advice on panics can be released. The scripts make every call, with texts, floats and trees as the symbols.
- That a decoded symbol could have been encoded, if its type has an `==` of its own.
- Time and memory, including that no `Learning` makes a symbol slow (test/limits.sh).
- Other types of state, including one that can't be copied.
- That a Decoder refuses to read past the message's last symbol, and that it reads back a message which mixes kinds of prediction.
- What happens when your `predict` or `update` fails, and which error a refusal gives. Of an `Impossible`'s position, only `Encoder.put`'s is proved.
- That a cut message or an extra byte is refused, under generated counts. Flipped bits are refused under one very skewed set of counts, in messages of one block and of three, but that doesn't hold of other models.
- That loading refuses a cut model, the other kind and another size of alphabet, and says which, and that it refuses a huge size or run before making anything of it.
- That `unpack` refuses a cut message or an extra byte, which error it gives, and the position in `pack`'s refusal.
- The default `Learning`, and that the compiled code gives the same bytes as a plain second coder and some fixed samples. The package uses only integers, but the tests have run on just one kind of machine.

The proofs reach the eight `encode` and `decode` functions through stand-ins in proofs/plain.stet, which are proved to do the same. If you change one of those loops, change its stand-in to match.
