// Turns a key's hash into its tag and its candidate buckets.
import splitmix
import ./tags

pub const subtable_count = 256
pub const candidate_count = 3

// Says which of a key's candidate buckets is meant.
pub type Choice = Int where 0 <= it < candidate_count

// Where a bucket is. The low byte is its subtable, and the bits above that are its row.
pub type Address { bits: Size }

pub inline fn Address.new(subtable: u8, row: Size) -> Address {
  claim result.subtable() == subtable and result.row() == row

  Address { bits: row * subtable_count + subtable }
}

pub inline fn Address.subtable(self) -> u8 { u8.wrap(@bits) }

pub inline fn Address.row(self) -> Size { @bits >> 8 }

pub type Hash { bits: u64 }

// Mixes the bits first, so that a key's own hash only has to differ from those of other keys.
pub inline fn Hash.new(unmixed: u64) -> Hash { Hash { bits: splitmix.mix(unmixed) } }

pub inline fn Hash.tag(self) -> u8 {
  claim result != tags.empty

  max(u8(@bits >> 56), 1)
}

// A key's candidates are evenly spaced. The step is odd, which puts each in a different subtable.
inline fn Hash.step(self) -> u64 {
  claim result % 2 == 1

  @bits.rotate_left(32) | 1
}

// The low byte picks a subtable, and the bits above it pick a row there.
inline fn Hash.candidate_bits(self, choice: Choice) -> u64 { @bits +% u64(choice) *% @step() }

pub inline fn Hash.subtable(self, choice: Choice) -> u8 {
  claim result == (@bits + choice * @step()) % subtable_count

  u8.wrap(@candidate_bits(choice))
}

// Returns the candidate's row in a subtable that has this many.
pub inline fn Hash.row(self, choice: Choice, rows: Size) -> Size {
  require rows.is_power_of_two()
  claim result < rows

  Int(@candidate_bits(choice) >> 8) & (rows - 1)
}

// Returns the candidate that's in this subtable, for a key that's stored there.
pub inline fn Hash.choice_in(self, subtable: u8) -> Choice {
  claim every choice in 0..3 {
    if @subtable(choice) == subtable { result == choice }
  }

  Int(@subtable(1) == subtable) + 2 * Int(@subtable(2) == subtable)
}

pub proof fn candidates_are_in_different_subtables(hash: Hash) {
  claim hash.subtable(0) != hash.subtable(1)
  claim hash.subtable(0) != hash.subtable(2)
  claim hash.subtable(1) != hash.subtable(2)
}
