# A guide to the rest of the package
This page goes on from [README.md](../README.md). For a longer example, demo/main.stet packs a picture's residuals and a game's ranked moves.

## Writing your own model
A model of your own is a state and two functions. Before each symbol, `predict` picks a Table, an Adaptive or Choices that the state keeps. Then `update` tells the state which symbol came. If `predict` makes new Choices each time, call `encode_choices` and `decode_choices` in place of `encode` and `decode`.

This model predicts each byte from the one before it.

```stet
import you/ans { Adaptive, Alphabet }

type Pairs { after: List<Adaptive<u8>>, last: u8 = 0 }

fn Pairs.predict(self) -> read Adaptive<u8> { @after[@last] }

fn Pairs.update(edit self, byte: u8) {
  @after[@last].update(byte)
  @last = byte
}

fn main() {
  alphabet = Alphabet.of(List.filled_by(256, i => u8(i)))
  start = Pairs { after: List.filled(256, Adaptive.new(alphabet)) }
  text = "to be or not to be ".repeat(100)
  packed = ans.encode(text.bytes, start, Pairs.predict, Pairs.update)
  unpacked = ans.decode(packed, start, Pairs.predict, Pairs.update, max_symbols: 10_000)
  Console.print("{packed.size} {unpacked == text.bytes}")  // 346 true
}
```

## Coding a symbol at a time
`Encoder` and `Decoder` work a symbol at a time. Use them to mix alphabets in one message, to carry a model on to the next message, or to read a message that other bytes follow. If equal symbols can differ, as 0.0 and -0.0 or two Sets can, then after each `put` update your model with `prediction.as_decoded(symbol)`, which is what the Decoder will return. Import `Prediction` to call it.

## Symbols and counts
An Alphabet's symbols have to work as a Map's keys, while those of Choices only need `==`. An Alphabet refuses a repeated symbol. Choices accepts one, and codes it by its first count above zero.

A count of 0 makes its symbol impossible, until you `update` an adaptive model with it. Counts that add up to more than 2^24 are scaled down, but never to zero. So up to 2^24 symbols can be possible at once, or just under 2^23 in an adaptive model.

A symbol that isn't `==` to itself, such as NaN, can be listed in Choices, and its count adds to the total, but it doesn't match its own entry. So encoding NaN fails with `Impossible`, and bytes that lead to it are `damaged`.

## Saving a model
`model.save()` gives a Table or an Adaptive as bytes, and `Table.load(bytes, alphabet)` or `Adaptive.load(bytes, alphabet)` makes it again. An adaptive model keeps its counts and its `learning`, and goes on from there. The bytes don't hold the symbols, so load with the same alphabet, in the same order. Only its size can be checked.

```stet
import you/ans { Alphabet, Table }

fn main() {
  alphabet = Alphabet<Text>.of(["sun", "rain", "snow"])
  days = List.filled_by(1000, day => Text(if day % 10 == 0 { "rain" } else { "sun" }))

  climate = Table.new(alphabet, [90, 9, 1])
  file = climate.save() + ans.encode_static(days, climate)
  (loaded, rest) = Table.load_first(file, alphabet)
  unpacked = ans.decode_static(rest, loaded, max_symbols: 1000)
  Console.print("{file.size} {unpacked == days}")  // 76 true
}
```

- `load` refuses bytes that follow the model. `load_first` returns them beside it, so models and messages can follow one another with no lengths between them. To get past a message, read it with a Decoder and take its `rest()`.
- A model takes at most 24 bytes, plus 9 for each run of neighbouring symbols that share a frequency. A lone frequency under 64 takes one byte.
- A `LoadError` says if the bytes are `truncated`, hold the `wrong_kind` of model or have the `wrong_alphabet_size`. Other damage gives an error, or a different model that you could have made yourself.
- Loading takes time and memory in proportion to your alphabet, whatever the bytes say.

## Making a table coarser
A table that's counted from a large sample saves more precision than coding needs. `table.coarsened(top)` gives a new one over the same alphabet, with no frequency over `top`. It's an ordinary Table, and the original is left as it was.

```stet
import you/ans { Alphabet, Table }

fn main() {
  alphabet = Alphabet.of(List.filled_by(256, i => i))
  message = alphabet.symbols().flat_map(i => List.filled(1024 / (i + 8), i))

  fine = Table.new(alphabet, List.filled_by(256, i => 4_000_000 / (i + 8)))
  coarse = fine.coarsened(63)
  Console.print("{fine.save().size} {coarse.save().size}")  // 771 56

  packed = ans.encode_static(message, coarse)
  unpacked = ans.decode_static(packed, Table.load(coarse.save(), alphabet), max_symbols: 4096)
  Console.print("{ans.encode_static(message, fine).size} {packed.size}")  // 3204 3206
  Console.print("{unpacked == message}")  // true
}
```

- Decode a message under the same table that encoded it, coarse or not. So make the table coarser before you encode. Under the other one you may get an error, or wrong symbols.
- Each frequency is multiplied by the top, divided by the largest, and rounded to the nearest whole number, with a half going up. But one that would round down to 0 becomes 1, so the same symbols stay possible: 90, 9, 1, 0 with a top of 10 becomes 10, 1, 1, 0.
- If no frequency is over the top, they all stay as they are. A top under 1 fails with the `ModelError` `top_too_low`.
- A symbol that was at least as frequent as another still is, and the table never saves in more bytes than the original.
- Messages can get longer, and much longer if the top is low and many symbols are rare, since each of those keeps a frequency of 1. Compare the sizes on a sample.

## Self-contained messages
`ans.pack(symbols, alphabet)` needs no model, and `ans.unpack(bytes, alphabet, max_symbols)` gives the symbols back. The message carries a table that's fitted to its symbols. Where that doesn't pay, as with noise or a handful of symbols, it's coded under equal frequencies and carries none. Choosing takes one byte.

```stet
import you/ans { Alphabet }

fn main() {
  alphabet = Alphabet.of(List.filled_by(65_536, i => u16(i)))
  tile = List.filled_by(4096, i => u16(32_768 + Int(u16(i).count_ones())))
  packed = ans.pack(tile, alphabet)
  unpacked = ans.unpack(packed, alphabet, max_symbols: 4096)
  Console.print("{packed.size} {unpacked == tile}")  // 1497 true
}
```

- `unpack` always takes a limit, since the bytes choose their own model. It fails with a `DecodeError`, and refuses a cut message and bytes after the end.
- `pack` fails with a `ModelError`. For a symbol outside the alphabet that's `not_in_alphabet`, which has its position.
- Use the same alphabet for both. A message under equal frequencies doesn't even hold its size.
- `pack` makes two tables and codes the message twice, and `unpack` makes one. For a short message that's most of the time, and it's in proportion to the alphabet's size. The example above takes about 1.5 ms to pack and 0.5 ms to unpack.

## Time and memory
These figures are from bench/, on one Xeon core.
- With 256 symbols, it takes about 20 ns to encode one under a table and 12 ns to decode it. An adaptive model takes about 60 and 75 ns.
- A Table takes at most about 48 bytes for each symbol in its alphabet. 65,536 tables of 256 symbols take 0.4 s to make and save, and 532 MiB.
- Twelve million 12-bit values, in self-contained tiles of 16 by 16, take about 4 s to pack and 1.5 s to unpack.
- An adaptive model's halving takes time for each count that's over 1, and a high increment halves often. Two million 20-bit ids, of which four are in use at a time, take about 0.3 s each way, with an increment of 16 or of 65,536. Ids that never repeat take up to 2.5 µs each.
