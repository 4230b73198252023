// Each bucket has a row of tags, with one byte for each of its slots. A byte is 0 if the slot is
// empty, and otherwise comes from its key's hash. So a whole bucket can be searched for a
// key, or for room, without reading any of its entries.
import masks

pub const slots_per_bucket = 8

pub type Slot = Int where 0 <= it < slots_per_bucket
pub type Tags = [u8; slots_per_bucket]

pub const empty: u8 = 0
pub const all_empty: Tags = [empty; slots_per_bucket]

// Returns a bit for each empty slot. It compiles to one vector comparison.
pub inline fn holes(tags: Tags) -> u8 {
  claim every slot in 0..8 { ((result >> slot) & 1 == 1) == (tags[slot] == empty) }

  var found: u8 = 0
  for slot in 0..slots_per_bucket {
    found |= if tags[slot] == empty { u8(1) << slot } else { 0 }
  }

  found
}

// Returns `holes` for three buckets, with a byte for each. The top byte repeats the third's,
// because a constant there, or a mask, would keep the compiler from using a vector.
pub inline fn holes_in_three(first: Tags, second: Tags, third: Tags) -> u32 {
  claim every slot in 0..8 { has_bit32(result, slot) == (first[slot] == empty) }
  claim every slot in 0..8 { has_bit32(result, 8 + slot) == (second[slot] == empty) }
  claim every slot in 0..8 { has_bit32(result, 16 + slot) == (third[slot] == empty) }
  claim every slot in 0..8 { has_bit32(result, 24 + slot) == (third[slot] == empty) }

  bytes =
    bytes_of([first.load_le64(0), second.load_le64(0), third.load_le64(0), third.load_le64(0)])
  masks.bitmask_x32(lane => bytes[lane] == empty)
}

// Counts the empty slots.
pub inline fn room(tags: Tags) -> Int {
  claim 0 <= result <= slots_per_bucket
  claim (result == 0) == every slot in 0..8 { tags[slot] != empty }

  holes(tags).count_ones()
}

pub inline fn first_empty(tags: Tags) -> Slot? {
  claim if result is some(slot) { tags[slot] == empty } else { room(tags) == 0 }

  found = holes(tags)
  if found == 0 { none } else { found.trailing_zeros() }
}

// Puts three buckets' tags side by side in one vector, whose last quarter is empty. The compiler
// only keeps this in registers if it's built from whole words.
pub inline fn joined(first: Tags, second: Tags, third: Tags) -> [u8; 32] {
  claim every slot in 0..8 {
    result[slot] == first[slot]
      and result[8 + slot] == second[slot]
      and result[16 + slot] == third[slot]
  }

  claim every lane in 24..32 { result[lane] == empty }

  bytes_of([first.load_le64(0), second.load_le64(0), third.load_le64(0), 0])
}

// Returns a bit for each lane in which the two have the same tag.
pub inline fn equal_lanes(found: [u8; 32], wanted: [u8; 32]) -> u32 {
  claim every lane in 0..32 { has_bit32(result, lane) == (found[lane] == wanted[lane]) }

  masks.bitmask_x32(lane => found[lane] == wanted[lane])
}

pub inline fn bytes_of(words: [u64; 4]) -> [u8; 32] {
  claim every lane in 0..32 { result[lane] == byte_of(words[lane / 8], lane % 8) }

  var bytes = [u8(0); 32]
  for lane in 0..32 { bytes[lane] = u8.wrap(words[lane / 8] >> (8 * (lane % 8))) }
  bytes
}

pub spec fn byte_of(word: u64, at: Slot) -> u8 { u8.wrap(word >> (8 * at)) }

const high_bits: u64 = 0x8080_8080_8080_8080

// Returns a word whose byte is 1 wherever this one's is 0, and 0 elsewhere.
pub inline fn zero_bytes(word: u64) -> u64 {
  claim every at in 0..8 {
    byte_of(result, at) == if byte_of(word, at) == 0 { 1 } else { 0 }
  }

  (~(((word & ~high_bits) +% ~high_bits) | word) & high_bits) >> 7
}
