// Each bucket has a word of tags, with one byte for each of its slots. A byte is 0 if the slot is
// empty, and otherwise holds eight bits of its key's hash. So a whole bucket can be searched for a
// key, or for room, without reading any of its entries.

pub const slots_per_bucket = 8

pub type Slot = Int where 0 <= it < slots_per_bucket

pub const empty: u8 = 0

const low_bits: u64 = 0x0101_0101_0101_0101
const high_bits: u64 = 0x8080_8080_8080_8080

pub inline fn at(word: u64, slot: Slot) -> u8 { u8.wrap(word >> (8 * slot)) }

pub inline fn replaced(word: u64, slot: Slot, tag: u8) -> u64 {
  claim every other in 0..8 {
    at(result, other) == if other == slot { tag } else { at(word, other) }
  }

  (word & ~(u64(0xff) << (8 * slot))) | (u64(tag) << (8 * slot))
}

// Returns a word whose byte is 1 for each slot that has this tag, and 0 for the others.
pub inline fn matches(word: u64, tag: u8) -> u64 {
  claim every slot in 0..8 {
    at(result, slot) == if at(word, slot) == tag { 1 } else { 0 }
  }

  different = word ^ (u64(tag) *% low_bits)
  (~(((different & ~high_bits) +% ~high_bits) | different) & high_bits) >> 7
}

// Counts the empty slots. It multiplies, since not every processor can count bits in one step.
pub inline fn room(word: u64) -> Int {
  claim 0 <= result <= slots_per_bucket
  claim (result == 0) == every slot in 0..8 { at(word, slot) != empty }

  Int((matches(word, empty) *% low_bits) >> 56)
}

pub inline fn first_empty(word: u64) -> Slot? {
  claim if result is some(slot) { at(word, slot) == empty } else { room(word) == 0 }

  Slot.of(matches(word, empty).trailing_zeros() >> 3)
}
