part of spreading

// Whether the first `count` movers are slots that have entries, in order, and all before `end`. So
// moving one doesn't disturb the rest.
spec fn lists_entries(movers: [u16], count: Int, rows: [Tags], end: Int) -> Bool {
  0 <= count <= movers.size
    and (every at in 0..count {
      movers[at] < end
        and movers[at] / 8 < rows.size
        and rows[movers[at] / 8][movers[at] % 8] != tags.empty
    })
    and every at in 0..count {
      every earlier in 0..at { movers[earlier] < movers[at] }
    }
}

spec fn cell_of(source: u8, start: Int, mover: u16) -> Cell {
  Cell { place: Place { subtable: source, row: start + mover / 8 }, slot: mover % 8 }
}

proof fn lowest_bit_goes(mask: u64) {
  spec rest = mask & (mask -% 1)

  claim if mask != 0 {
    has_bit(mask, mask.trailing_zeros()) and rest.trailing_zeros() > mask.trailing_zeros()
  } by bits

  claim every lane in 0..64 {
    if has_bit(rest, lane) { has_bit(mask, lane) }
  } by bits
}
