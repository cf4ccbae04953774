# The proofs' fine print
[README.md](../README.md) sums up what's proved. This page says exactly how far each proof goes, in the terms of [the format](format.md) and [the guide](guide.md).

## What's proved
These are proved for all three kinds of prediction (Table, Adaptive and Choices), with Int as the type of symbol. None of them covers running out of memory.
- **The round trip.** Each of the four `decode` functions returns the symbols that its `encode` was given, from the same starting model, if `max_symbols` allows that many (proofs/round_trip.stet). A Decoder does the same for an Encoder, if it gets the same prediction for each symbol, all of one kind (proved.stet). For `decode` and `decode_choices` it's also proved with F64 symbols, which come back `==`, even if the model can tell 0.0 from -0.0.
- **The bytes.** The `encode` functions and an Encoder write exactly what the format says, for the model's frequencies. Counts are scaled by the format's formula, and an adaptive model learns as `Learning` says.
- **The overhead.** Their output is within README.md's formula, with both of its figures (proofs/overhead.stet). The two kinds of rounding cost no more than the table below says.
- **Refusals.** A message is refused just if its model calls one of its symbols impossible, and a refusal leaves an Encoder as it was. A new model refuses just the symbols that weren't given a count above zero. An adaptive model never loses a symbol, however often it halves its counts, and gains one just when you `update` it with that symbol. Making an alphabet or a model fails only on a repeated symbol, on counts that can't be scaled or don't match the symbols, or on a limit that's too low.
- **No panics.** Making an alphabet or a model, `Adaptive.update`, `Encoder.put`, `Encoder.finish`, `Decoder.new`, `Decoder.next` and the static and adaptive `encode` and `decode` functions never panic and always end, whatever the counts, symbols or bytes, and however many symbols an Encoder holds. For `encode`, `decode`, `encode_choices` and `decode_choices`, that's proved of just two sample models: one goes through any predictions that it keeps, and one builds Choices from any lists (proofs/own_models.stet). Your own `predict` and `update` are up to you.
- **Damaged bytes.** The `decode` functions give no more than `max_symbols` symbols, and a new Decoder's `remaining` is no more than that. `Decoder.next` gives only a symbol that its prediction calls possible. That's also proved of Choices of F64, which may list a NaN.
- **Saved models.** `save` writes what the format says, within the size that the guide gives. `load_first` gives back the same frequencies and learning, and the bytes that follow, which `load` refuses. `encode_static` and `encode_adaptive` then give the same bytes under the loaded model as under the original, and refuse the same messages (proofs/saved_models.stet). Saving and loading never panic and always end, and whatever the bytes are, a model that loads is one that `Table.new` or `Adaptive.with_counts` can make.
- **Coarser tables.** `coarsened` refuses just a top under 1, as `top_too_low`, and otherwise gives a table over the same alphabet with the frequencies that the guide describes. The same symbols have a frequency above zero, one that was at least as frequent as another still is, and `save` gives no more bytes than for the original (proofs/coarser_tables.stet). It never panics and always ends.
- **Self-contained messages.** `unpack` returns the symbols that `pack` was given, if `max_symbols` allows that many, and never more symbols than that, whatever the bytes. `pack` writes one byte and then the shorter of the two forms, with no table in a tie. It refuses just a message with a symbol outside the alphabet, or with over 2^24 different ones (proofs/self_contained.stet). Neither call panics, and both always end.

For a model of your own, the round trip, the bytes, the overhead and the refusals are proved of calls that end without a panic, for any `predict` and `update` that succeed on the whole message. In those proofs, the state is a list of numbers, along with any predictions that the model keeps.

## What's only tested
- Other types of symbol. The scripts test/symbols_*.sh release programs that use them.
- That a program which follows the advice on panics can be released. The scripts test/advice_*.sh make every call, with texts, floats and trees as the symbols.
- That a decoded symbol could have been encoded, if its type has an `==` of its own.
- Time and memory, including that no `Learning` makes a symbol slow (test/limits.sh).
- Other types of state, including one that can't be copied.
- That a Decoder refuses to read past the message's last symbol, and that it reads back a message which mixes kinds of prediction.
- What happens when your `predict` or `update` fails, and which error a refusal gives. Of an `Impossible`'s position, only `Encoder.put`'s is proved.
- That a cut message or an extra byte is refused, under generated counts. Flipped bits are refused under one very skewed set of counts, in messages of one block and of three, but that doesn't hold of other models.
- That loading refuses a cut model, the other kind and another size of alphabet, and says which, and that it refuses a huge size or run before making anything of it.
- That `unpack` refuses a cut message or an extra byte, which error it gives, and the position in `pack`'s refusal.
- The default `Learning`, and that the compiled code gives the same bytes as a plain second coder and some fixed samples. The package uses only integers, but the tests have run on just one kind of machine.

## Where the overhead goes
README.md's formula allows for these four costs.

| Cause | At most |
|-|-|
| The count, and the first block's state | 88 bits |
| Each later block's state, and a count that's over three bytes | 0.00099 bits a symbol |
| Rounding a frequency to whole slots | log2(257/256), which is under 0.00563 bits a symbol |
| Rounding the state | log2(1 + 2^-15), which is under 0.00005 bits a symbol |

## Where the proofs are
- A module in src/ has its running code first, with the claims about each function. The specs and lemmas that it needs come last, under one heading. src/format.stet and src/odds.stet hold the specs that several modules share.
- Laws that take several calls are in proved.stet and proofs/, along with the specs and lemmas that only they need.

The proofs reach the eight `encode` and `decode` functions through stand-ins in proofs/plain.stet, which are proved to do the same. If you change one of those loops, change its stand-in to match.

The spec functions, the stand-ins and tests/plain.tests repeat the code on purpose. Don't merge one with the code that it checks, since one slip would then change both.
