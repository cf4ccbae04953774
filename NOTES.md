# Notes

## Open questions about the spec
- **Does running out of memory count as a crash on damaged input?** Under a model that's nearly certain, 8 bytes rightly decode to 65,536 symbols, so no decoder can tell a hostile message from a large one. Decoding takes `max_symbols`, which has no limit by default, as in Stet's other decoders.
- **May a user's model work out its own cumulative frequencies?** We took it that it needn't. Its prediction function returns one of the package's three kinds of prediction, so that a slip in a user's arithmetic can't make a message that doesn't decode.

## Rules that must always hold
1. I get back exactly what I encoded, if I decode with the same starting model.
2. My symbols and model give the same bytes on every machine.
3. My output is never longer than its information content plus the overhead that README.md states.
4. A symbol that I gave a count can always be encoded, however the counts are scaled or halved.
5. If my model calls a symbol impossible, I'm told so, and get no bytes for it.
6. No bytes, however damaged, crash the decoder.

## Other rules
- Counts that are over the limit scale to `1 + count * (limit - possible symbols) / total`, rounded down, and 0 stays 0. Stored messages depend on this.
- An adaptive model starts each count at 1, adds 16 for each symbol, and halves all counts, rounding up, once their total is over 2^24. Stored messages depend on these defaults too.
- An adaptive model is refused if its limit is under twice the sum of its alphabet's size and its increment.
- Calling an adaptive model's `update` on a symbol whose count is 0 makes that symbol possible. On one outside the alphabet, it fails.
- An Alphabet refuses a repeated symbol. Choices accepts one, and codes it by its first count above zero.
- Symbols are matched by `==`. So in Choices, -0.0 decodes as the 0.0 that was listed, and NaN is impossible. A user's `update` is shown the listed symbol in both directions.
- The `decode` functions refuse bytes that follow the message. A Decoder leaves them in `rest()`.
