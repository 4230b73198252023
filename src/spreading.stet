// Spreads the room in newly doubled subtables over the whole map.
//
// Left where it is, that room would be of no use to most new keys, and each would have to search
// and wait for memory. So the first step of those searches is taken ahead of time and in bulk: one
// entry leaves each full bucket that has a way into the new room.
import masks
import ./hashes { Address, subtable_count }
import ./key_forms { SlotKey }
import ./shapes { Place }
import ./stores { Cell, Position, Store }
import ./tags { Tags }
import ./traits { Storable }

part proofs/spreading

// Finding the entries means reading every tag in the map, so it's done for this many subtables at
// once. It's a power of two.
const group_size = 2

// A map whose subtables have fewer rows than this is in the cache, where searches are cheap.
const min_rows = 32

// The new subtables keep this many holes for every 10 buckets. Filling a bucket's last hole would
// gain nothing, and by then few have a second.
const holes_to_keep = 13

// Tags are scanned 64 at a time, and a block's entries are then moved while they're in the cache.
const rows_per_scan = 8
const rows_per_block = 2048

// How many moves ahead an entry is fetched, and how many rows ahead the tags are.
const entry_lead = 24
const tag_lead = 512

// If the subtable that doubled last completes a group, this spreads the room in that group.
pub simd fn spread_room<K: SlotKey, V: Storable>(edit store: Store<K, V>) {
  claim store.rearranges(old store)

  newest = store.shape.last_doubled()
  if newest % group_size != group_size - 1 or store.shape.small_rows < min_rows { return }
  var surplus = 0
  for age in 0..group_size {
    subtable = store.subtables[newest - age]
    surplus += subtable.vacancies - subtable.rows() * holes_to_keep / 10
  }

  // It starts with the subtables that doubled longest ago, which are the fullest.
  var movers = [u16(0); rows_per_block]
  for turn in 1..=subtable_count - group_size {
    if surplus <= 0 { return }
    surplus -= drain(edit store, newest +% u8(turn), newest, edit movers)
  }
}

// Moves entries from one subtable into `newest`'s group, and returns how many.
inline fn drain<K: SlotKey, V: Storable>(
  edit store: Store<K, V>,
  source: u8,
  newest: u8,
  edit movers: [u16],
) -> Int {
  claim store.rearranges(old store)

  var moved = 0
  rows = store.subtables[source].rows()
  for start in 0..rows by rows_per_block {
    count = find_movers(store.subtables[source].tags[start..], source ^ newest, edit movers)

    for next in -entry_lead..count {
      invariant store.rearranges(old store)
      invariant every at in max(next, 0)..count {
        store.held(cell_of(source, start, movers[at])) is not none
      }

      if next + entry_lead < count {
        later = Int(movers[next + entry_lead])
        store.subtables[source].prefetch_slot(start + (later >> 3), later & 7)
      }

      if next < 0 { continue }
      mover = Int(movers[next])
      from = Position { bucket: Address(source, start + (mover >> 3)), slot: mover & 7 }
      prove store.cell(from) == cell_of(source, start, movers[next]) by {
        stores.address_is_of_its_row(store.shape, source, start + (mover >> 3))
      }

      proof stores.renumbering_is_exact(store, from)
      tag = store.tag(from)
      hash = store.hash_of(store.key(from)).starting_at(tag)
      choice = 1 + Int(source ^ tag ^ newest >= group_size)
      bucket = hash.bucket(choice)
      holes = tags.holes(store.tags_at(bucket))
      if holes & (holes -% 1) == 0 { continue }
      store.move(from, Position { bucket, slot: holes.trailing_zeros() }, hash.tag(choice))
      moved += 1
    }
  }

  moved
}

// Lists slots in the first block of these rows, at most one in each full bucket, whose entries
// could move to the group of subtables that's this far away. Returns how many it listed.
inline fn find_movers(rows: [Tags], distance: u8, edit movers: [u16]) -> Int {
  claim lists_entries(movers, result, rows, 8 * rows.size)

  var count = 0
  for row in 0..min(rows.size, rows_per_block) by rows_per_scan {
    invariant lists_entries(movers, count, rows, 8 * row)

    rows.prefetch(row + tag_lead)
    scanned = rows[row..row + rows_per_scan]
    (low_ways, low_holes) = scan(scanned[..4], distance)
    (high_ways, high_holes) = scan(scanned[4..], distance)
    var found = first_in_full_buckets(low_ways | (high_ways << 32), low_holes | (high_holes << 32))

    prove every lane in 0..64 {
      if has_bit(found, lane) { rows[row + lane / 8][lane % 8] != tags.empty }
    }

    // There's about one, so taking up to two without a branch is faster than taking all.
    for _ in 0..2 {
      invariant lists_entries(movers, count, rows, 8 * row + found.trailing_zeros())
      invariant every lane in 0..64 {
        if has_bit(found, lane) { rows[row + lane / 8][lane % 8] != tags.empty }
      }

      proof lowest_bit_goes(found)
      movers[count] = u16(8 * row + found.trailing_zeros())
      count += Int(found != 0)
      found &= found -% 1
    }
  }

  count
}

// Returns a bit for each slot of four buckets that has a way to the group, and for each that's
// empty.
inline fn scan(rows: [Tags], distance: u8) -> (u64, u64) {
  require rows.size == 4
  claim result.1 < 1 << 32
  claim every lane in 0..32 {
    has_bit(result.1, lane) == (rows[lane / 8][lane % 8] == tags.empty)
  }

  bytes = tags.bytes_of([
    rows[0].load_le64(0),
    rows[1].load_le64(0),
    rows[2].load_le64(0),
    rows[3].load_le64(0),
  ])
  ways = masks.bitmask_x32(lane => {
    min(bytes[lane] ^ distance, bytes[lane] ^ hashes.next_tag(bytes[lane]) ^ distance) < group_size
  })

  (u64(ways), u64(masks.bitmask_x32(lane => bytes[lane] == tags.empty)))
}

const low_bits: u64 = 0x0101_0101_0101_0101
const high_bits: u64 = 0x8080_8080_8080_8080

// Keeps the lowest bit in each byte of `ways`, if that byte of `holes` is 0.
inline fn first_in_full_buckets(ways: u64, holes: u64) -> u64 {
  claim every lane in 0..64 { not (has_bit(result, lane) and has_bit(holes, lane)) }

  ways & ~((ways | high_bits) -% low_bits) & (tags.zero_bytes(holes) *% 0xff)
}
