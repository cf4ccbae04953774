# ans
This Stet package compresses a list of symbols into bytes, and gives you exactly the same symbols back. They can be of any type, such as a picture's pixels or a game's moves. You bring a model of how likely each symbol is, and the likelier ones take fewer bits. The method is the range variant of asymmetric numeral systems (rANS).

## Encoding and decoding
Add the package with `stet add DIR you/ans`, where DIR is this folder. Then put this in src/main.stet, and run it with `stet run`. It packs 1,000 days of weather into about 70 bytes, first under fixed frequencies and then under a model that learns them.

```stet
import you/ans { Adaptive, Alphabet, Table }

type Weather = sun | rain | snow

fn main() {
  alphabet = Alphabet<Weather>.of([:sun, :rain, :snow])
  days = List.filled_by(1000, day => if day % 10 == 0 { Weather.rain } else { Weather.sun })

  climate = Table.new(alphabet, [90, 9, 1])
  packed = ans.encode_static(days, climate)
  unpacked = ans.decode_static(packed, climate, max_symbols: 1000)
  Console.print("{packed.size} {unpacked == days}")  // 70 true

  learner = Adaptive.new(alphabet)
  learned = ans.encode_adaptive(days, learner)
  relearned = ans.decode_adaptive(learned, learner, max_symbols: 1000)
  Console.print("{learned.size} {relearned == days}")  // 68 true
}
```

Choose a model by what you know about your symbols.

| If you | Make | And call |
|-|-|-|
| Know how often each occurs | `Table.new(alphabet, counts)`. `alphabet.count(sample)` finds the counts | `encode_static`, `decode_static` |
| Want to learn that as you go | `Adaptive.new(alphabet)` or `Adaptive.with_counts(alphabet, counts)`. Both also take a `Learning { increment, limit }` | `encode_adaptive`, `decode_adaptive` |
| Can predict each from those before it | A state, with your own `predict` and `update` | `encode`, `decode` |
| Work out new counts for each | The same, where `predict` returns `Choices.new(symbols, counts)` | `encode_choices`, `decode_choices` |
| Want the bytes to carry their own model | Only the alphabet | `pack`, `unpack` |

[The guide](docs/guide.md) shows how to write your own model, save one, make a table coarser and use `pack`, and it has figures for time and memory. [The format](docs/format.md) says exactly what the bytes are.

## What to watch for
- **Decode with the same starting model.** The bytes say how many symbols there are, but only `pack` puts the model in them.
- **Pass `max_symbols` for bytes that you don't trust.** There's no limit otherwise, and 8 bytes can hold 65,536 symbols.
- **Add a checksum if you need to notice damage.** Damaged bytes may fail with a `DecodeError`, or may give wrong symbols. Under 256 equal frequencies, nearly every flipped bit goes unnoticed.
- **Give a count to every symbol that may occur.** Encoding one that the model rules out fails with `Impossible`, which has its position.
- **Give the `decode` functions one whole message.** They refuse bytes that follow it, which a `Decoder` would leave in `rest()`.
- **Scaling flattens the counts when nearly 2^24 symbols are possible.** Counts are scaled down to frequencies that add up to at most 2^24. Each possible symbol gets 1, and only what's left is shared out in proportion. If each 24-bit colour has a count of 1, and black has a billion, every frequency becomes 1, and 10,000 black pixels take 30,010 bytes. To avoid that, code each channel by itself.

A program that says `must not panic` can't be released with this package, since that line doesn't use a package's claims. Say `must only panic explicitly` instead, and put `claim never panics` on your own functions that call the package. That claim also covers your own `predict`, `update` and `==`, which both encoding and decoding call. If your type of symbol is recursive, comparing two can run out of stack, so write `claim never panics except ["deep values"]`.

## How long the output is
A symbol's information is log2(T / f) bits, where f is its frequency and T is the total, as the model had them just then. If Choices lists a symbol twice, f is only its first frequency above zero, so merge repeats yourself. Whatever the model is, any n symbols take only a little more than their information:

    output bits <= information + 88 + 0.007 * n

If no total is over 65,536, then 0.0011 can replace 0.007.

## What's proved, and what's only tested
The proofs use Int as the type of symbol, and assume that memory doesn't run out. For the package's tables, adaptive models and Choices, they show these things.
- Decoding with the same starting model gives back the symbols that you encoded, and `unpack` gives back those that you packed, if `max_symbols` allows that many.
- The package writes the bytes that the format describes, and each `encode` function stays within the size above.
- A symbol that you gave a count above zero can always be encoded, however the counts are scaled or halved. A message with an impossible symbol is refused.
- Encoding, decoding, saving and loading never panic and always end, however damaged the bytes are. The `decode` functions and `unpack` never give more than `max_symbols` symbols, and a Decoder never gives an impossible one.
- A model that you save and load encodes every message to the same bytes as the original.
- A coarser table keeps the same symbols possible, never makes a rarer one outrank a commoner one, and never saves in more bytes.

With a model of your own, the proofs cover the calls in which your `predict` and `update` succeed and nothing panics. That nothing panics and each call ends is proved of just two sample models.

These things are only tested.
- The package works with other types of symbol and state, and a program that follows the advice on panics can be released.
- A message or a saved model that's cut short is refused, and so is a message with extra bytes. Which error you get is mostly only tested too.
- A message that mixes kinds of model reads back.
- Coding stays within its limits on time and memory.
- The compiled code gives the same bytes as a plain second coder. The package uses only integers, but the tests have run on just one kind of machine.

[The proofs' fine print](docs/proofs.md) has both lists in full, and says where each proof is.
