// The arithmetic of making a table coarser.

import ./slots { Total }

// Rounds `frequency * top / largest` to the nearest, with a half going up, but only 0 becomes 0.
pub fn shrink(frequency: Int, top: Total, largest: Total) -> Int {
  if frequency == 0 { 0 } else { max(1, (2 * frequency * top + largest) / (2 * largest)) }
}

// The rest of this file is only for proofs.

// The rule in docs/guide.md.
pub spec fn are_coarsened(coarse: [Int], fine: [Int], top: Int) -> Bool {
  largest = fine.max() else return false
  if largest <= top { return coarse == fine }
  coarse.size == fine.size and every i, frequency in fine {
    if 0 < 2 * frequency * top < largest {
      coarse[i] == 1
    } else {
      (2 * coarse[i] - 1) * largest <= 2 * frequency * top < (2 * coarse[i] + 1) * largest
    }
  }
}
