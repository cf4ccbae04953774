# Notes

## Open questions about the spec
None.

## Rules that must always hold
1. I get back exactly what I encoded, if I decode with the same starting model.
2. My symbols and model give the same bytes on every machine.
3. My output is never longer than its information content plus the overhead that README.md states.
4. A symbol that I gave a count can always be encoded, however the counts are scaled or halved.
5. If my model calls a symbol impossible, I'm told so, and get no bytes for it.
6. No bytes, however damaged, crash loading or decoding.
7. A model that I save and load codes every message to the same bytes as the original.
8. A self-contained message gives back exactly my symbols. It's never more than one byte longer than the shorter of these, where each can be made: the saved fitted table followed by the message under it, or the message under equal frequencies.
9. In a coarser table, a symbol that was at least as frequent as another still is.
10. A coarser table never saves in more bytes than the original.
11. A program that follows README.md's advice on panics can be released, whichever of the package's calls it combines.
12. Decoding never gives me a symbol that the same model would refuse to encode at that point, whatever the bytes are.

## Other rules
- Counts that are over the limit scale to `1 + count * (limit - possible symbols) / total`, rounded down, and 0 stays 0. Stored messages depend on this.
- If a table's largest frequency is over the top that I give, each frequency in the coarser table is `frequency * top / largest`, rounded to the nearest with a half going up, but never from above 0 to 0. Otherwise they stay as they are. A top under 1 is refused.
- An adaptive model starts each count at 1, adds 16 for each symbol, and halves all counts, rounding up, once their total is over 2^24. Stored messages depend on these defaults too.
- An adaptive model is refused if its limit is under twice the sum of its alphabet's size and its increment.
- Calling an adaptive model's `update` on a symbol whose count is 0 makes that symbol possible. On one outside the alphabet, it fails.
- An Alphabet refuses a repeated symbol. Choices accepts one, and codes it by its first count above zero.
- Symbols are matched by `==`, which is all that "exactly" means. So in Choices, -0.0 decodes as the 0.0 that was listed, and NaN is impossible. A user's `update` is shown the listed symbol in both directions.
- Choices accepts a symbol that it can't encode, such as NaN, and its count still adds to the total. Bytes that lead to it are refused as damaged.
- The `decode` functions refuse bytes that follow the message. A Decoder leaves them in `rest()`.
- An Encoder has no limit on symbols. But a message of over 2^56, which would take decades to encode, is refused as damaged when it's decoded.
- The `decode` functions have no limit on symbols unless I pass one. Decoding a self-contained message always takes one.
- A user's model returns one of the package's predictions, and never its own cumulative frequencies.
- Loading reports the first fault that it reads: the kind of model, then the alphabet's size, then the rest. It can't tell apart two alphabets of one size.
- Saved frequencies that add up to more than their limit are refused as damaged, and not scaled.
- A self-contained message whose table is cut is `truncated`. Any other fault in its table, such as another size of alphabet, is `damaged`.
- An empty list makes a self-contained message under any alphabet, even an empty one.
- An alphabet of over 2^24 symbols has no equal frequencies, so its self-contained messages carry a table unless they're empty. One with over 2^24 different symbols is refused.
