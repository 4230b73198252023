part of thinning

// Whether the pair is one of those that the next halving would merge.
spec fn Pair.is_in(self, shape: Shape) -> Bool {
  @subtable == shape.last_doubled() and 2 * @half == shape.rows_of(@subtable) and @row < @half
}

spec fn Pair.cell(self, lane: Int) -> Cell {
  require 0 <= lane < 16

  Cell {
    place: Place { subtable: @subtable, row: if lane < 8 { @row } else { @row + @half } },
    slot: lane % 8,
  }
}

proof fn occupied_is_exact<K: SlotKey, V: Storable>(store: Store<K, V>, pair: Pair) {
  require pair.is_in(store.shape)
  claim every lane in 0..16 {
    has_bit(occupied(store, pair), lane) == (store.held(pair.cell(lane)) is not none)
  }
}

// A lane's position is its slot, and its entry's candidates can be inferred.
proof fn lane_is_ready<K: SlotKey, V: Storable>(store: Store<K, V>, pair: Pair, lane: Int) {
  spec at = pair.position(lane)
  spec hash = candidates_of(store, at)

  require pair.is_in(store.shape), 0 <= lane < 16

  claim store.cell(at) == pair.cell(lane)
  claim if store.is_sound() { store.are_candidates(hash, pair.cell(lane)) }
  claim hash.bucket(1).subtable() != pair.subtable

  sides_are_the_two_rows(store.shape, pair)
  prove at.bucket == if lane < 8 { pair.bucket(0) } else { pair.bucket(1) }
  stores.inferring_is_exact(store, at)
  hashes.candidates_are_in_different_subtables(hash)
}

proof fn sides_are_the_two_rows(shape: Shape, pair: Pair) {
  require pair.is_in(shape)
  claim shape.place(pair.bucket(0)) == pair.cell(0).place
  claim shape.place(pair.bucket(1)) == pair.cell(8).place

  twin_is_in_upper_half(pair.subtable, pair.row, pair.half)
  stores.address_is_of_its_row(shape, pair.subtable, pair.row)
}

proof fn twin_is_in_upper_half(subtable: u8, row: Size, half: Size) {
  spec twin = Address(subtable, row).twin(half)

  require row < half <= 1 << 48, (2 * half).is_power_of_two()

  claim twin.subtable() == subtable and twin.row(2 * half - 1) == row + half by bits
}

proof fn ways_are_of_lanes(lanes: u16) {
  claim every way in 0..32 {
    has_bit32(u32(lanes) * 0x1_0001, way) == has_bit(lanes, way % 16)
  } by bits
}

proof fn both_ways_close(open: u32, lane: Int) {
  require 0 <= lane < 16
  claim every way in 0..32 {
    has_bit32(open & ~(u32(0x1_0001) <<% lane), way) == (has_bit32(open, way) and way % 16 != lane)
  } by bits
}

proof fn lowest_lane_goes(rest: u16, lanes: u16) {
  spec next = rest & (rest -% 1)

  require rest.count_ones() > 0, rest & lanes == rest

  claim rest.trailing_zeros() < 16 and has_bit(lanes, rest.trailing_zeros()) by bits
  claim next.count_ones() == rest.count_ones() - 1 and next & lanes == next by bits
  claim next.trailing_zeros() > rest.trailing_zeros() by bits
}
