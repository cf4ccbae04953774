# Reviews

## 2027-01-06, of a671b50
I found one bug, which is about speed. I found no wrong bytes, no failed round trip and no panic.

### Bug: an adaptive model with a large alphabet and a high increment takes minutes
**Input.** Two million 20-bit ids, of which four are in use at a time.

    alphabet = Alphabet.of(List.filled_by(1 << 20, i => i))
    ids = List.filled_by(2_000_000, i => i / 500 * 4 + i % 4)
    bytes = ans.encode_adaptive(ids, Adaptive.new(alphabet, Learning { increment: 65_536 }))

A user who tunes for size would pick such an increment: it gives 769,009 bytes, where the default gives 3,432,443.

**The right answer** is those bytes, in seconds. The settings are accepted, and README.md doesn't say that they affect the time. A short Python coder gives the very same bytes in 8 s.

**What it did.** Built with `stet build`, it took 69 s to encode in one run and 101 s in another, and 82 s to decode. The answers were right. Encoding takes 0.3 s with the default increment, 3 s with one of 1,024, and 0.9 s with 65,536 if the alphabet has just the 16,000 ids that occur.

### Known gaps, for the owner to decide
README.md or NOTES.md names each of these, but they could still hurt a user.
1. **Damage can give wrong symbols and no error.** `pack` of 0 to 255, under that alphabet, has 2,136 bits. Flipping any one of 2,048 of them unpacks to other symbols. SPEC.md allows it. Should `pack` carry a checksum?
2. **So can an alphabet in another order.** 1, 2, 3 packed under 0 to 255 unpacks as 254, 253, 252 under 255 to 0.
3. **The `decode` functions have no limit by default.** Under the table 1, 0, a message of 8,004 bytes gave 65,536,000 Ints, which is over 500 MB.
4. **Choices drops a repeated symbol's later counts without a word.** With the symbols 7, 7, 8 and the counts 1, 998, 1, ten thousand 7s take 12,466 bytes. With the counts merged they take 10.
5. **A coarser table can cost far more than it saves.** Take one count of 4,000,000 and 65,535 of 1. A top of 63 takes the saved table from 12 bytes to 9, and 4,096 of the common symbol from 22 bytes to 5,142. That comes of keeping rare symbols at 1, which is the open question in NOTES.md. I agree that SPEC.md requires it.
6. **Damaged bytes can give a NaN, which NOTES.md calls impossible,** if Choices lists one. With the symbols 1.0 and NaN and the counts 1, 1, the bytes `01 00 01 00 00 80 00 00 00` decode to NaN, which `encode` refuses.

### What I tried
- About 77,000 cases against a coder that I wrote in Python from README.md's format, with no difference. They covered tables, coarser tables, adaptive models, Choices, saving, `pack` and the overhead, with tied, zero and 63-bit counts, the edges of the top, the increment and the limit, and lengths around a block. Most were saved models and packed messages that were flipped, cut, doubled, padded or given huge numbers.
- Symbols that are odd texts, extreme Ints, optionals, `()`, lists, tuples and variants.
- Times, as I changed the alphabet's size, the pattern of its keys, the learning, the number of contexts and the size of a user's state. Only the learning gave a surprise.
- A file of a million tables and two million messages, half of them empty, with no lengths between them.

### What's called proved
- README.md said that damaged bytes are proved to give at most `max_symbols` symbols. That's so of the `decode` functions and `unpack`, but not of a Decoder. In a copy whose `Decoder.next` went on giving symbols after the message's end, every claim was still proved. The real one stops, and a test checks that. README.md now says so.
- For a user's own model, the round trip is proved of calls that end without a panic, and only two sample models are proved to. README.md now says that too.

## 2027-01-06, of 68b4ca9
This review looked where the one above didn't. I found two more bugs, one about speed and one about releasing an importer. I found no wrong bytes, no failed round trip and no panic.

### Bug: packing one picture in small tiles takes minutes
**Input.** Twelve million 12-bit values, in tiles of 16 by 16.

    alphabet = Alphabet.of(List.filled_by(4096, i => i))
    tiles = List.filled_by(46_875, t => List.filled_by(256, i => 2040 + (t + i * i) % 17))
    packed = tiles.map(tile => ans.pack(tile, alphabet))
    unpacked = packed.map(bytes => ans.unpack(bytes, alphabet, 256))

**The right answer** is 6,272,979 bytes, in seconds. A short Python coder gives the very same bytes in 19 s. The package itself takes 2.5 s to fit and save a model for each tile and code it both ways, if the models are Adaptives that are never updated.

**What it did.** Built with `stet build`, it took 384 s to pack and 200 s to unpack. The answers were right. Other jobs were running, but 1,000 tiles on an idle machine went at much the same rate, in 7.6 s and 3.8 s. README.md does warn of about 6 ms a table, but for an alphabet that's 16 times as large.

### Bug: an importer that follows README.md's advice on panics can't be released
**Input.** `stet release`, in a new project that has added the package and has this src/main.stet.

    must only panic explicitly

    import you/ans { Adaptive, Alphabet, Table }

    fn by_hand(symbols: [Int], model: Table<Int>) -> List<u8> {
      claim never panics

      var encoder = ans.Encoder.new()
      for symbol in symbols { encoder.put(model, symbol) }
      encoder.finish()
    }

    fn learned(symbols: [Int], alphabet: Alphabet<Int>) -> List<u8> {
      claim never panics

      ans.encode_adaptive(symbols, Adaptive.new(alphabet))
    }

    fn main() {
      model = Table.new(Alphabet<Int>.of([0, 1]), [9, 1])
      Console.print("{by_hand([0, 1], model).size} {learned([0, 1], model.alphabet).size}")
    }

**The right answer** is a release. README.md tells an importer to write just that first line and those claims. `stet run` prints `9 9`.

**What it did.** The release failed at line 9, with "Can't prove `encoder.count < 1 << 56`, which `encoder.put` requires". That field is private, so an importer can't test it. A limit of 1,000 symbols and an invariant on `encoder.message().size` didn't help. The program is released if its first line is removed, or if `learned` calls `pack` instead. Since `by_hand` doesn't call `learned`, the fault may be the toolchain's.

### Known gaps, for the owner to decide
These are in addition to the six above.

7. **A Table for each of many contexts takes gigabytes.** README.md says only that memory is in proportion to the alphabet. I predicted each byte from the two before it, with 65,536 tables of 256 symbols, which save in 652,800 bytes. Making them took 19 s, and a round trip of a million bytes peaked at 8.7 GiB. With Adaptives of the same counts, those figures are 0.14 s and 535 MiB.
8. **Scaling erases the counts of the largest alphabet.** Give each 24-bit colour a count of 1, except for 1,000,000,000 for black. By the formula in NOTES.md every frequency becomes 1, with no warning. So 10,000 black pixels take 30,010 bytes, though their information under the counts is 30 bytes.

### What I tried
- Native, JavaScript and Wasm builds, on 2,000 generated sets of counts and messages. Each set went through every kind of model, `coarsened`, saving and `pack`, and then had bits flipped. A hash of the bytes, the results and the errors was the same in all three.
- In those same cases, calling `finish` midway and twice, a refused `put` before each symbol, copying an Encoder or a Decoder midway, and saving and loading an adaptive model within a message.
- Those cases in 16 tasks that share their alphabets, natively and in JavaScript.
- Releasing about 25 small importers, with and without `must only panic explicitly`.
- Time and memory for many short messages, for many contexts, and for a model that keeps its contexts in a Map.
- Unpacking 256 short messages under four other sizes of alphabet. All were refused.
- An Alphabet whose symbols have their own `==`, which the compiler refuses.

As the issue asked, I didn't go through what README.md calls proved.
