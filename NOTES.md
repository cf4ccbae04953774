# Notes

## Open questions about the spec
None.

## Rules that must always hold
1. I get back exactly what I encoded, if I decode with the same starting model, or unpack with the same alphabet.
2. My symbols and model give the same bytes on every machine.
3. My output is never longer than its information content plus the overhead that README.md states.
4. A symbol that I gave a count can always be encoded, however the counts are scaled or halved.
5. If my model calls a symbol impossible, I'm told so, and get no bytes for it.
6. No bytes, however damaged, crash loading or decoding.
7. A model that I save and load codes every message to the same bytes as the original.
8. A self-contained message is never more than one byte longer than the shorter of these, where each can be made: the saved fitted table followed by the message under it, or the message under equal frequencies.
9. In a coarser table, a symbol that was at least as frequent as another still is.
10. A coarser table never saves in more bytes than the original.
11. A program that follows README.md's advice on panics can be released, whichever of the package's calls it combines.
12. Decoding never gives me a symbol that the same model would refuse to encode at that point, whatever the bytes are.

## Other rules
- Symbols are matched by `==`, which is all that "exactly" means. So in Choices, -0.0 decodes as the 0.0 that was listed, and my `update` is shown the listed symbol in both directions.
- My own model returns one of the package's predictions, and never its own cumulative frequencies.
- Making an adaptive model fails if its limit is under twice the sum of its alphabet's size and its increment.
- An adaptive model's `update` fails on a symbol that's outside its alphabet.
- A message of over 2^56 symbols, which would take decades to encode, is refused as `damaged` when it's decoded.
- Loading reports the first fault that it reads: the kind of model, then the alphabet's size, then the rest. Frequencies that add up to more than their limit are `damaged`, and aren't scaled.
- A self-contained message whose table is cut is `truncated`. Any other fault in its table, such as another size of alphabet, is `damaged`.
