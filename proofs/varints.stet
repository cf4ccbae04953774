// Lemmas on how many bytes a varint takes.

import leb128

pub proof fn smaller_is_no_longer(small: Int, large: Int) {
  require 0 <= small <= large

  claim leb128.encoding(small).size <= leb128.encoding(large).size

  if small >= 128 { smaller_is_no_longer(small / 128, large / 128) }
}

// A limit for a message's count of symbols, which can be of any size.
pub proof fn count_is_short(n: Int) {
  require n >= 0

  claim leb128.encoding(n).size <= if n < 1 << 14 { 2 } else { 3 + n / (1 << 21) }

  if n >= 128 { count_is_short(n / 128) }
}

// A limit for the numbers in a saved model.
pub proof fn number_is_short(n: Int) {
  require 0 <= n < 1 << 35

  claim leb128.encoding(n).size <= if n < 1 << 28 { 4 } else { 5 }
}
