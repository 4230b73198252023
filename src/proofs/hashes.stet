part of hashes

// The row of offsets for a candidate's tag is the same three offsets, from that candidate on.
proof fn offsets_form_cycles(first_tag: u8, choice: Choice, step: Choice) {
  claim is_rotated(first_tag, choice, step)

  prove every byte in 0..256 {
    every a in 0..3 {
      every b in 0..3 { is_rotated(u8(byte), a, b) }
    }
  }
}

spec fn is_rotated(first_tag: u8, choice: Choice, step: Choice) -> Bool {
  tag = u8.wrap(offsets[first_tag][choice] >> (8 * tag_byte))
  offsets[tag][step] == offsets[first_tag][(choice + step) % 3]
}

proof fn offsets_keep_agreement(
  place: Address,
  bits: u64,
  from: u64,
  to: u64,
  last_row: Size,
  other_last_row: Size,
) {
  spec moved = Address { bits: place.bits ^ from ^ to }

  require place.agrees_with(Address { bits: bits ^ from }, last_row)
  require other_last_row & last_row == other_last_row

  claim moved.agrees_with(Address { bits: bits ^ to }, other_last_row) by bits
}
