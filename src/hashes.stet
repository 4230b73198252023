// Turns a key's hash into its candidate buckets, and the tag that it has in each.
//
// The 255 tags form 85 cycles of three, and a key uses one cycle. Each candidate's address is the
// key's hash XORed with a fixed offset for its tag. So an entry's tag and place say where else it
// could go, and a search seldom has to read its key.
import masks
import splitmix
import ./tags

part proofs/hashes

pub const subtable_count = 256
pub const candidate_count = 3

// Says which of a key's candidate buckets is meant.
pub type Choice = Int where 0 <= it < candidate_count

const subtable_byte = 7
const tag_byte = 6

// Where a bucket is. The top byte is its subtable, which takes as many of the low bits as it needs
// for a row, and ignores the rest.
pub type Address { bits: u64 }

pub inline fn Address.new(subtable: u8, row: Size) -> Address {
  require row < 1 << (8 * subtable_byte)
  claim result.subtable() == subtable and result.row((1 << 56) - 1) == row

  Address { bits: (u64(subtable) << (8 * subtable_byte)) | u64(row) }
}

pub inline fn Address.subtable(self) -> u8 { u8(@bits >> (8 * subtable_byte)) }

// `last_row` is one less than a power of two.
pub inline fn Address.row(self, last_row: Size) -> Size {
  claim result <= last_row
  claim if last_row < 1 << 55 and (last_row + 1).is_power_of_two() {
    result == @bits % (last_row + 1)
  }

  Int(@bits & u64(last_row))
}

// Whether two addresses name the same bucket, if their subtable has this last row.
pub spec fn Address.agrees_with(self, other: Address, last_row: Size) -> Bool {
  @subtable() == other.subtable() and @row(last_row) == other.row(last_row)
}

// Returns the other of the two buckets that this one becomes when this many rows are doubled.
pub inline fn Address.twin(self, rows: Size) -> Address { Address { bits: @bits ^ u64(rows) } }

// Returns the tag of a key's next candidate. A cycle's three tags XOR to 0.
pub inline fn next_tag(tag: u8) -> u8 { (tag >> 4) ^ (tag & 0xf0) ^ (tag <<% 4) }

// The subtable's byte is chosen so that an entry's next subtable is its own XORed with its tag. The
// tag rides along in a byte that's above any row.
fn offset_of(tag: u8) -> u64 {
  row_bits = splitmix.mix(u64(tag)) >> 16
  (u64(next_tag(tag)) << (8 * subtable_byte)) | (u64(tag) << (8 * tag_byte)) | row_bits
}

// For each first tag, the offsets of the three candidates. A fourth word pads them to a vector, and
// has a tag that isn't empty. Since 0 is no tag, it's treated as 1.
const offsets: [[u64; 4]; 256] = all_offsets()

fn all_offsets() -> [[u64; 4]; 256] {
  var all = [[u64(0); 4]; 256]
  for byte in 0..256 {
    first = max(u8(byte), 1)
    second = next_tag(first)
    all[byte] = [offset_of(first), offset_of(second), offset_of(next_tag(second)), offset_of(first)]
  }

  all
}

pub type Hash { pub readonly bits: u64, first_tag: u8 }

// Mixes the bits first, so that a key's own hash only has to differ from those of other keys.
pub inline fn Hash.new(unmixed: u64) -> Hash {
  bits = fold(unmixed, 0xbf58_476d_1ce4_e5b9) *% 0x94d0_49bb_1331_11eb
  Hash { bits, first_tag: u8.wrap(bits >> (8 * tag_byte)) }
}

// XORs the two halves of a 128-bit product, which mixes well for just two instructions.
pub inline fn fold(a: u64, b: u64) -> u64 { a.mul_high(b) ^ (a *% b) }

// Works out a stored entry's candidates, with its present bucket as choice 0. A candidate's row is
// only right if its subtable is no larger than that bucket's.
pub inline fn Hash.inferred(bucket: Address, tag: u8) -> Hash {
  claim result.bucket(0) == bucket

  Hash { bits: bucket.bits ^ offsets[tag][0], first_tag: tag }
}

// Renumbers the same three candidates, so that the one with this tag is choice 0.
pub inline fn Hash.starting_at(self, tag: u8) -> Hash { Hash { bits: @bits, first_tag: tag } }

pub inline fn Hash.bucket(self, choice: Choice) -> Address {
  Address { bits: @bits ^ offsets[@first_tag][choice] }
}

pub spec fn Hash.has_candidate(self, bucket: Address) -> Bool {
  bucket == @bucket(0) or bucket == @bucket(1) or bucket == @bucket(2)
}

// Returns the candidate that a lane of `pattern` is for. The last eight lanes are padding, which no
// caller passes, but allowing them saves each lookup a guard.
pub inline fn Hash.bucket_of_lane(self, lane: masks.Lane32) -> Address {
  claim if lane < 24 { result == @bucket(lane / 8) }
  claim if lane >= 24 { result == @bucket(0) }

  Address { bits: @bits ^ offsets[@first_tag][lane >> 3] }
}

pub inline fn Hash.tag(self, choice: Choice) -> u8 {
  claim result != tags.empty

  u8.wrap(offsets[@first_tag][choice] >> (8 * tag_byte))
}

// Returns the tag for a bucket that `bucket` returned.
pub inline fn Hash.tag_in(self, candidate: Address) -> u8 {
  claim every choice in 0..3 {
    if candidate == @bucket(choice) { result == @tag(choice) }
  }

  u8.wrap((@bits ^ candidate.bits) >> (8 * tag_byte))
}

// Returns each candidate's tag eight times over, to be compared with `tags.joined`.
pub inline fn Hash.pattern(self) -> [u8; 32] {
  claim every lane in 0..24 { result[lane] == @tag(lane / 8) }

  // The padding of `tags.joined` is empty, so it never matches.
  claim every lane in 24..32 { result[lane] != tags.empty }

  bytes = tags.bytes_of(offsets[@first_tag])
  var pattern = [u8(0); 32]
  for lane in 0..32 { pattern[lane] = bytes[lane / 8 * 8 + tag_byte] }
  pattern
}

pub proof fn candidates_are_in_different_subtables(hash: Hash) {
  claim hash.bucket(0).subtable() != hash.bucket(1).subtable()
  claim hash.bucket(0).subtable() != hash.bucket(2).subtable()
  claim hash.bucket(1).subtable() != hash.bucket(2).subtable()
}

pub proof fn candidates_have_different_tags(hash: Hash) {
  claim hash.tag(0) != hash.tag(1) and hash.tag(0) != hash.tag(2) and hash.tag(1) != hash.tag(2)
}

// Starting from a candidate's tag gives the same three buckets and tags, in the same cycle.
pub proof fn starting_at_only_renumbers(hash: Hash, choice: Choice, step: Choice) {
  spec renumbered = hash.starting_at(hash.tag(choice))

  claim renumbered.bucket(step) == hash.bucket((choice + step) % 3)
  claim renumbered.tag(step) == hash.tag((choice + step) % 3)

  offsets_form_cycles(hash.first_tag, choice, step)
}

// An entry's place and tag name the same candidates as its key, in any subtable that's no larger
// than its own.
pub proof fn inferred_candidates_are_the_keys(
  hash: Hash,
  choice: Choice,
  place: Address,
  last_row: Size,
  step: Choice,
  other_last_row: Size,
) {
  spec inferred = Hash.inferred(place, hash.tag(choice))

  require place.agrees_with(hash.bucket(choice), last_row)
  require other_last_row & last_row == other_last_row

  claim inferred.bucket(step).agrees_with(hash.bucket((choice + step) % 3), other_last_row)
  claim inferred.tag(step) == hash.tag((choice + step) % 3)

  starting_at_only_renumbers(hash, choice, 0)
  starting_at_only_renumbers(hash, choice, step)
  spec row = offsets[hash.tag(choice)]
  offsets_keep_agreement(place, hash.bits, row[0], row[step], last_row, other_last_row)
}

pub proof fn doubling_splits_a_row_in_two(bucket: Address, rows: Size) {
  require rows.is_power_of_two(), rows <= 1 << 48
  claim bucket.row(2 * rows - 1) == bucket.row(rows - 1)
    or bucket.row(2 * rows - 1) == bucket.row(rows - 1) + rows by bits
}
