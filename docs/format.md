# The format
This page says exactly which bytes the package writes and reads. Stored messages depend on all of it, including how counts become frequencies.

## Frequencies
Symbols are coded by their frequencies, whose total can't be over a limit. For a Table and for Choices the limit is 2^24, and for an adaptive model it's the `limit` in its `Learning`.

Counts that add up to no more than the limit are used as they are. Otherwise they're scaled. A count of 0 stays 0, and each of the others becomes this, rounded down, where `possible` is the number of counts above zero and `total` is the sum of the counts:

    1 + count * (limit - possible) / total

After an adaptive model codes a symbol, it adds the increment to that symbol's frequency. If the total is then over the limit, it halves every frequency, rounding up. By default each frequency starts at 1, the increment is 16 and the limit is 2^24.

## A message
A message is its number of symbols, as an unsigned LEB128 varint, and then a block for each 65,536 of them, of which the last may be shorter. It holds no model and no checksum.

Say that a prediction's frequencies add up to T, a symbol's is f, and those before it add up to c. The symbol has the slots from `start = c * 2^32 / T` up to `(c + f) * 2^32 / T`, and `size` is the number of them. All division rounds down.

A block is coded from its last symbol to its first, beginning with `x = 2^47`. For each symbol:
1. While `x >= size * 2^31`, spill the low 16 bits of x, and shift them out.
2. Set x to `x / size * 2^32 + x % size + start`.

The block is the final x in 8 bytes, followed by the spilled words, the latest first. Both are big-endian.

To decode a block, read x, which has to be from 2^47 up to but not including 2^63. For each symbol, from first to last:
1. The symbol is the one that has the slot `x % 2^32`.
2. Set x to `x / 2^32 * size + x % 2^32 - start`.
3. While `x < 2^47`, set x to `x * 2^16` plus the next word.

The block is damaged unless x ends as 2^47.

## A saved model
Each number here is a varint too, which a reader accepts with padding, up to 10 bytes.
1. One byte gives the kind: `T` (0x54) for a table, or `A` (0x41) for an adaptive model.
2. The alphabet's size follows.
3. An adaptive model has its increment next, and then its limit.
4. Then come the frequencies, in the alphabet's order, until every symbol has one. A run of n neighbouring symbols with the frequency f is the number `2 * f` if n is 1, and otherwise `2 * f + 1` followed by `n - 2`.

A writer makes each run as long as it can, but a reader accepts shorter ones. It refuses a run that passes the alphabet's end, and a total that's 0 or over the limit, which for a table is 2^24. An increment has to be at least 1, and a limit from `2 * (alphabet's size + increment)` to 2^24.

So in hex, the table 90, 9, 1 is `54 03 b4 01 12 02`. An adaptive model with the counts 1, 1, 0, an increment of 4 and a limit of 16 is `41 03 04 10 03 00 00`.

## A self-contained message
Its first byte says what follows, and nothing may come after that.

| Byte | What follows |
|-|-|
| `F` (0x46) | A saved table, and then a message under it |
| `E` (0x45) | A message in which every symbol of the alphabet has the frequency 1 |

A writer fits the table to the counts of its symbols, scaled as above. It takes the shorter form, or `E` in a tie. With over 2^24 symbols in the alphabet it has to take `F`, except that an empty list is always `45 00`.
