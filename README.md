# ans
A Stet package that packs symbols of any type into bytes, by the range variant of asymmetric numeral systems (rANS).

## The format
A message is its number of symbols, as a LEB128 varint, and then a block for each 65,536 of them, of which the last may be shorter. It holds no model and no checksum.

Say that a prediction's frequencies add up to T, a symbol's is f, and those before it add up to c. The symbol has the slots from `start = c * 2^32 / T` up to `(c + f) * 2^32 / T`, and `size` is the number of them. All division rounds down.

A block is coded from its last symbol to its first, beginning with `x = 2^47`. For each symbol:
1. While `x >= size * 2^31`, spill the low 16 bits of x, and shift them out.
2. Set x to `x / size * 2^32 + x % size + start`.

The block is the final x in 8 bytes, followed by the spilled words, the latest first. Both are big-endian.
