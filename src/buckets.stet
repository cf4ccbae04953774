// The index by which a Table finds the symbol that has a slot. The slots are split into buckets of
// 2^shift, and a search only has to look among the symbols that share the slot's bucket.

import ./slots { Slot, Total, boundary, boundary_before, slot_bits, slot_count }

// With 4 to 8 buckets for each symbol, most slots belong to their bucket's first symbol and need no
// search. More would barely speed up decoding, and a model may keep thousands of tables.
const bucket_bits_per_symbol = 2
const max_bucket_bits = 16

pub type Shift = Int where slot_bits - max_bucket_bits <= it <= slot_bits

// Where each symbol's slots start, and then where the last one's end.
pub fn boundaries_of(frequencies: [Int], total: Total) -> List<Int> {
  proved require frequencies.all(frequency => frequency >= 0) and frequencies.sum() == total

  claim result.size == frequencies.size + 1 and divide_the_slots(result)
  claim every index, start in result { start == boundary_before(frequencies, index) }
  claim every index, frequency in frequencies {
    (frequency > 0) == (result[index] < result[index + 1])
  }

  var boundaries: List<Int> = [0], units = 0
  boundaries.reserve(frequencies.size)
  for index, frequency in frequencies {
    invariant units == frequencies[..index].sum() and boundaries.size == index + 1
    invariant boundaries[index] == units * slot_count / total

    units += frequency
    boundaries.push(if frequency == 0 { boundaries[index] } else { boundary(units, total) })
  }

  boundaries
}

pub fn bucket_shift_for(alphabet_size: Size) -> Shift {
  index_bits = (alphabet_size - 1).bit_width()
  slot_bits - min(index_bits + bucket_bits_per_symbol, max_bucket_bits)
}

// For each bucket, the index of the symbol that has its first slot, and then the last index.
pub fn buckets_of(boundaries: [Int], shift: Shift) -> List<u32> {
  proved require divide_the_slots(boundaries)

  claim result.size == (1 << (slot_bits - shift)) + 1 and are_buckets_of(result, boundaries, shift)

  last_index = boundaries.size - 2
  var buckets = List.filled((1 << (slot_bits - shift)) + 1, u32(last_index)), done = 0
  for index in 0..last_index {
    invariant done == buckets_before(boundaries[index], shift)
    invariant are_buckets_of(buckets[..done], boundaries, shift)
    invariant every bucket, first in buckets {
      if bucket < done { first < index } else { first == last_index }
    }

    // The symbol is first in each bucket that's left, up to the one that has its last slot.
    end = buckets_before(boundaries[index + 1], shift)
    buckets[done..end].fill(u32(index))
    done = end
  }

  buckets
}

// How many buckets start before the slot `edge`, which is edge / 2^shift, rounded up. The slot just
// before it is in the bucket `(edge - 1) >> shift`, and buckets are numbered from 0. An edge of 0
// gives 0, since shifting -1 leaves -1.
fn buckets_before(edge: Int, shift: Shift) -> Int { ((edge - 1) >> shift) + 1 }

// The index of the symbol that has a slot, given that it's from `first` to `last`.
pub fn index_at(boundaries: [Int], slot: Slot, first: Int, last: Int) -> Int {
  require 0 <= first <= last < boundaries.size - 1

  claim first <= result <= last
  claim if boundaries[first] <= slot < boundaries[last + 1] {
    boundaries[result] <= slot < boundaries[result + 1]
  }

  claim never panics

  if slot < boundaries[first + 1] { return first }  // This is by far the commonest case.
  var low = first, high = last
  while low < high {
    middle = (low + high + 1) / 2
    if boundaries[middle] <= slot { low = middle } else { high = middle - 1 }
  }

  low
}

// The rest of this file is only for proofs.

pub spec fn divide_the_slots(boundaries: [Int]) -> Bool {
  boundaries.size >= 2
    and boundaries[0] == 0
    and boundaries[boundaries.size - 1] == slot_count
    and every high in 0..boundaries.size {
      every low in 0..=high { 0 <= boundaries[low] <= boundaries[high] <= slot_count }
    }
}

pub spec fn are_buckets_of(buckets: [u32], boundaries: [Int], shift: Shift) -> Bool {
  buckets.is_sorted() and every bucket, index in buckets {
    index < boundaries.size - 1 and boundaries[index] <= bucket << shift <= boundaries[index + 1]
  }
}
