# Notes

## Open questions about the spec
- **Does running out of memory count as a crash on damaged input?** Under a model that's nearly certain, 8 bytes rightly decode to 65,536 symbols, so no decoder can tell a hostile message from a large one. Decoding takes `max_symbols`, which has no limit by default, as in Stet's other decoders, and `stet check` warns a server that leaves it out. Without it, 8 KB can decode to 65 million symbols. The alternative is to make every caller pass it.
- **May a user's model work out its own cumulative frequencies?** We took it that it needn't. Its prediction function returns one of the package's three kinds of prediction, so that a slip in a user's arithmetic can't make a message that doesn't decode.
- **Does "exactly what was encoded" mean `==`?** We took it so. Under Choices, a float's zero and a Set's order come back as they were listed, and a NaN is refused even if it has a count. Generic code can't compare more finely. The alternative is for Choices to take only keys, as an Alphabet does, so that users would code a float by its `bits()`.
- **Is a symbol that Choices lists twice as likely as both of its counts together?** We took it that only the first above zero is its frequency. So under `[7, 7]` with counts `[1, 65535]`, each 7 costs 16 bits, though it's certain. Merging repeats would change stored messages, and merging or refusing them would compare every pair of symbols in each prediction.
- **Should a program that says `must not panic` be able to call the package?** Today its release is refused, since that line doesn't use a package's claims. It can put `claim never panics` on its own functions instead. The alternative is to put the line on the package, whose guards would then have to be proved for every type of symbol.

## Rules that must always hold
1. I get back exactly what I encoded, if I decode with the same starting model.
2. My symbols and model give the same bytes on every machine.
3. My output is never longer than its information content plus the overhead that README.md states.
4. A symbol that I gave a count can always be encoded, however the counts are scaled or halved.
5. If my model calls a symbol impossible, I'm told so, and get no bytes for it.
6. No bytes, however damaged, crash the decoder.

## Other rules
- Counts that are over the limit scale to `1 + count * (limit - possible symbols) / total`, rounded down, and 0 stays 0. Stored messages depend on this.
- An adaptive model starts each count at 1, adds 16 for each symbol, and halves all counts, rounding up, once their total is over 2^24. Stored messages depend on these defaults too.
- An adaptive model is refused if its limit is under twice the sum of its alphabet's size and its increment.
- Calling an adaptive model's `update` on a symbol whose count is 0 makes that symbol possible. On one outside the alphabet, it fails.
- An Alphabet refuses a repeated symbol. Choices accepts one, and codes it by its first count above zero.
- Symbols are matched by `==`. So in Choices, -0.0 decodes as the 0.0 that was listed, and NaN is impossible. A user's `update` is shown the listed symbol in both directions.
- The `decode` functions refuse bytes that follow the message. A Decoder leaves them in `rest()`.
