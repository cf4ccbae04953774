# ans
A Stet package that packs symbols of any type into bytes, by the range variant of asymmetric numeral systems (rANS).

## The format
A message is its number of symbols, as a LEB128 varint, and then a block for each 65,536 of them, of which the last may be shorter. It holds no model and no checksum.

Say that a prediction's frequencies add up to T, a symbol's is f, and those before it add up to c. The symbol has the slots from `start = c * 2^32 / T` up to `(c + f) * 2^32 / T`, and `size` is the number of them. All division rounds down.

A block is coded from its last symbol to its first, beginning with `x = 2^47`. For each symbol:
1. While `x >= size * 2^31`, spill the low 16 bits of x, and shift them out.
2. Set x to `x / size * 2^32 + x % size + start`.

The block is the final x in 8 bytes, followed by the spilled words, the latest first. Both are big-endian.

## Overhead
A symbol's information is log2(T / f) bits, where f is its frequency and T is the total, as the model had them just then. For n symbols, whatever the model and the symbols are:

    output bits <= information + 88 + 0.007 * n

If no total is over 65,536, then 0.0011 can replace 0.007. Here is where the bits go.

| Cause | At most |
|-|-|
| The count, and the first block's state | 88 bits |
| Each later block's state, and a count that's over three bytes | 0.00099 bits a symbol |
| Rounding a frequency to whole slots | log2(257/256), which is under 0.00563 bits a symbol |
| Rounding the state | log2(1 + 2^-15), which is under 0.00005 bits a symbol |
