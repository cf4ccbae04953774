// The coder sees every prediction as a division of 2^32 slots among the symbols. A symbol that has
// a fraction p of the slots costs -log2(p) bits.

pub const slot_bits = 32
pub const slot_count = 1 << slot_bits

// The most that a prediction's frequencies add up to. Each unit of frequency then gets at least 256
// slots, so rounding to whole slots costs a symbol less than log2(257/256) bits.
pub const max_total = 1 << 24

pub type Total = Int where 1 <= it <= max_total
pub type Slot = Int where 0 <= it < slot_count

// The slots of one possible symbol, from `start` up to but not including `end`.
pub data Slots { start: Int, end: Int } where 0 <= start < end <= slot_count

pub fn Slots.size(self) -> Int { @end - @start }
pub fn Slots.has(self, slot: Int) -> Bool { @start <= slot < @end }

// The slots of a symbol with this frequency, if those of the symbols before it add up to `below`.
pub fn Slots.of_frequency(below: Int, frequency: Int, total: Total) -> Slots {
  require 0 <= below, 1 <= frequency, below + frequency <= total

  Slots { start: boundary(below, total), end: boundary(below + frequency, total) }
}

// The number of slots that the first `units` units of frequency take up.
pub fn boundary(units: Int, total: Total) -> Int {
  require 0 <= units <= total

  claim 0 <= result <= slot_count

  units * slot_count / total
}

// The unit of frequency that a slot belongs to.
pub fn unit_at(slot: Slot, total: Total) -> Int {
  claim 0 <= result < total
  claim boundary(result, total) <= slot < boundary(result + 1, total)

  ((slot + 1) * total - 1) >> slot_bits
}

// The rest of this file is only for proofs.

// Where the slots of the symbol at an index start, and those of the one before it end.
pub spec fn boundary_before(frequencies: [Int], index: Int) -> Int {
  require 0 <= index <= frequencies.size, frequencies.sum() > 0

  frequencies[..index].sum() * slot_count / frequencies.sum()
}

pub proof fn boundaries_rise(frequencies: [Int], low: Int, high: Int) {
  require 0 <= low <= high <= frequencies.size
  require frequencies.sum() > 0, frequencies.all(frequency => frequency >= 0)

  claim 0 <= boundary_before(frequencies, low) <= boundary_before(frequencies, high) <= slot_count
}
