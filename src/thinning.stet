// Moves entries out of a subtable until they'd all fit in half of it.
//
// Halving merges each row of the lower half with one of the upper half, and those two are a pair.
// Nearly half of the entries have to leave, so the searches for them are taken a level at a time
// for a whole block of pairs, which lets their cache misses overlap.
import masks
import ./hashes { Address, Choice, Hash }
import ./key_forms { SlotKey }
import ./searches { Search }
import ./shapes { Place, Shape }
import ./stores { Cell, Position, Store }
import ./tags { slots_per_bucket }
import ./traits { Storable }

part proofs/thinning

const pairs_per_block = 16

// How many pairs ahead the tags of their entries' other candidates are fetched.
const prefetch_distance = 2

// Two rows that will merge. Their lanes are the slots of the lower row, and then those of the
// upper.
data Pair { subtable: u8, row: Size, half: Size }

inline fn Pair.bucket(self, side: Int) -> Address { Address(@subtable, @row).twin(@half * side) }

inline fn Pair.position(self, lane: Int) -> Position {
  Position { bucket: @bucket(lane >> 3), slot: lane & 7 }
}

// Thins out the subtable that doubled last, and returns whether that worked. Either way every entry
// stays in the store, so there's nothing to undo.
pub simd fn thin_out<K: SlotKey, V: Storable>(
  edit store: Store<K, V>,
  edit search: Search,
) -> Bool {
  claim store.rearranges(old store)

  subtable = store.shape.last_doubled()
  half = store.shape.rows_of(subtable) / 2
  for start in 0..half by pairs_per_block {
    end = min(start + pairs_per_block, half)
    for row in start..end {
      if row + prefetch_distance < half {
        prefetch_ways(store, Pair { subtable, row: row + prefetch_distance, half })
      }

      move_directly(edit store, Pair { subtable, row, half })
    }

    for row in start..end { prefetch_detours(store, Pair { subtable, row, half }) }
    for row in start..end {
      pair = Pair { subtable, row, half }
      take_detours(edit store, pair)
      for _ in 0..excess(occupied(store, pair)) {
        buckets = [pair.bucket(0), pair.bucket(1)]
        if search.free_slot_in(edit store, buckets, closed: subtable) is none { return false }
      }
    }
  }

  true
}

// Returns a bit for each of the pair's lanes that has an entry.
inline fn occupied<K: SlotKey, V: Storable>(store: Store<K, V>, pair: Pair) -> u16 {
  store.subtables[pair.subtable].occupied_in_pair(pair.row)
}

// How many of a pair's entries have to leave. It's negative if there's room to spare.
inline fn excess(lanes: u16) -> Int { lanes.count_ones() - slots_per_bucket }

// The subtable that doubled last is among the largest, so its keys needn't be read.
inline fn candidates_of<K: SlotKey, V: Storable>(store: Store<K, V>, at: Position) -> Hash {
  Hash.inferred(at.bucket, store.tag(at))
}

// Visits a pair's 32 ways out. Way n takes lane n to its next candidate, and way 16 + n takes it to
// its other one. An empty lane's ways mean nothing, but skipping them would cost more.
inline fn each_way<K: SlotKey, V: Storable>(
  store: Store<K, V>,
  pair: Pair,
  visit: fn(Int, Address),
) {
  for side in 0..2 {
    bucket = pair.bucket(side)
    for slot, tag in store.tags_at(bucket) {
      hash = Hash.inferred(bucket, tag)
      visit(8 * side + slot, hash.bucket(1))
      visit(8 * side + slot + 16, hash.bucket(2))
    }
  }
}

inline fn prefetch_ways<K: SlotKey, V: Storable>(store: Store<K, V>, pair: Pair) {
  if excess(occupied(store, pair)) <= 0 { return }
  for side in 0..2 { store.prefetch(pair.bucket(side)) }
  each_way(store, pair, (_, bucket) => store.prefetch_tags(bucket))
}

// Moves entries to buckets that have room, until enough have left or no more can.
inline fn move_directly<K: SlotKey, V: Storable>(edit store: Store<K, V>, pair: Pair) {
  proved require pair.is_in(store.shape)
  claim store.rearranges(old store)

  proof occupied_is_exact(store, pair)
  lanes = occupied(store, pair)
  var wanted = excess(lanes)
  if wanted <= 0 { return }

  var words = [u64(0); 32]
  each_way(store, pair, (way, bucket) => { words[way] = store.tags_at(bucket).load_le64(0) })
  both_ways: u32 = 0x1_0001
  var open = masks.bitmask_x32(way => tags.zero_bytes(words[way]) != 0) & (u32(lanes) * both_ways)
  proof ways_are_of_lanes(lanes)
  while open != 0 and wanted > 0 {
    invariant every way in 0..32 {
      if has_bit32(open, way) { store.held(pair.cell(way % 16)) is not none }
    }

    way = open.trailing_zeros()
    prove way < 32 and has_bit32(open, way) and way & 15 == way % 16 by bits
    proof lane_is_ready(store, pair, way & 15)
    open &= open - 1
    from = pair.position(way & 15)
    hash = candidates_of(store, from)
    choice: Choice = 1 + (way >> 4)

    // Another entry of this pair may have taken the hole.
    slot = tags.first_empty(store.tags_at(hash.bucket(choice))) else continue
    store.move(from, Position { bucket: hash.bucket(choice), slot }, hash.tag(choice))
    proof both_ways_close(open, way & 15)
    open &= ~(both_ways << (way & 15))
    wanted -= 1
  }
}

// Visits as many of these lanes as have to leave.
inline fn each_leaver(lanes: u16, visit: fn(Int)) {
  var rest = lanes
  for done in 0..excess(lanes) {
    invariant rest.count_ones() == lanes.count_ones() - done and rest & lanes == rest

    proof lowest_lane_goes(rest, lanes)
    visit(rest.trailing_zeros())
    rest &= rest - 1
  }
}

inline fn prefetch_detours<K: SlotKey, V: Storable>(store: Store<K, V>, pair: Pair) {
  each_leaver(occupied(store, pair), lane => {
    searches.prefetch_ways_out(store, candidates_of(store, pair.position(lane)).bucket(1))
  })
}

// An entry that couldn't move directly usually can, once one other entry has moved aside.
inline fn take_detours<K: SlotKey, V: Storable>(edit store: Store<K, V>, pair: Pair) {
  proved require pair.is_in(store.shape)
  claim store.rearranges(old store)

  proof occupied_is_exact(store, pair)
  lanes = occupied(store, pair)
  each_leaver(lanes, lane => {
    invariant store.rearranges(old store)
    invariant every later in lane..16 {
      if later >= 0 and has_bit(lanes, later) { store.held(pair.cell(later)) is not none }
    }

    proof lane_is_ready(store, pair, lane)
    from = pair.position(lane)
    hash = candidates_of(store, from)
    freed = searches.move_one_out(edit store, hash.bucket(1), closed: pair.subtable) else return
    store.move(from, freed, hash.tag(1))
  })
}
