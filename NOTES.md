# Notes

## Open questions about the spec
- **Does running out of memory count as a crash on damaged input?** Under a model that's nearly certain, 8 bytes rightly decode to 65,536 symbols, so no decoder can tell a hostile message from a large one. Decoding takes `max_symbols`, which has no limit by default, as in Stet's other decoders.
- **May a user's model work out its own cumulative frequencies?** We took it that it needn't. Its prediction function returns one of the package's three kinds of prediction, so that a slip in a user's arithmetic can't make a message that doesn't decode.

## Rules that must always hold
1. I get back exactly what I encoded, if I decode with the same starting model.
2. My symbols and model give the same bytes on every machine.
3. My output is never longer than its information content plus the overhead that README.md states.
4. A symbol that I gave a count can always be encoded, however the counts are scaled or halved.
5. If my model calls a symbol impossible, I'm told so, and get no bytes for it.
6. No bytes, however damaged, crash the decoder.
