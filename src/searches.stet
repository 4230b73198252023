// A breadth-first search for the fewest moves that free a slot in a crowded bucket.
import ./hashes { Address, Hash, candidate_count }
import ./stores { Position, Store }
import ./tags { Slot, slots_per_bucket }
import ./traits { SlotKey, Storable }

// A search gives up after it has tried to move the entries of this many buckets. Each has 16 ways
// out, so it has then looked for room in 8,192 places, up to three moves away.
const max_visits = 512
const ways_out = slots_per_bucket * (candidate_count - 1)

// The entry in slot `from_slot` of visit number `parent` could move to `bucket`, where it would
// have `tag`. A search's first visits have no parent. The fields leave no padding, so a Visit has
// the same size in every build.
data Visit { bucket: Address, parent: u32, from_slot: u16, tag: u16 }

// How many visits ahead a bucket is fetched.
const prefetch_distance = candidate_count

const no_parent: u32 = 0xffff_ffff

// Holds the queue between searches, so that they don't allocate.
pub type Search { queue: List<Visit> }

const queue_capacity = max_visits + ways_out
const visit_bytes = 16
pub const queue_bytes = queue_capacity * visit_bytes

pub fn Search.new() -> Search {
  var queue = List<Visit>()
  queue.reserve_exact(queue_capacity)
  Search { queue }
}

// Frees a slot in one of the hash's candidate buckets, which are all full. If it can't, it moves
// nothing.
pub inline fn Search.make_room<K: SlotKey, V: Storable>(
  edit self,
  edit store: Store<K, V>,
  hash: Hash,
) -> Position? {
  prefetch_ways_out(store, hash.bucket(0))
  if move_one_out(edit store, hash.bucket(0), closed: none) is some(freed) { return freed }
  @free_slot_in(edit store, [hash.bucket(0), hash.bucket(1), hash.bucket(2)], closed: none)
}

// About one bucket in three has room, so the first few ways out usually do.
const ways_to_prefetch = 4

// Starts loading what `move_one_out` is likely to read.
pub inline fn prefetch_ways_out<K: SlotKey, V: Storable>(store: Store<K, V>, bucket: Address) {
  store.prefetch(bucket)
  is_exact = store.is_among_largest(bucket)
  for slot in 0..ways_to_prefetch {
    guess = Hash.inferred(bucket, store.tag(Position { bucket, slot })).bucket(1)
    store.prefetch_tags(guess)
    if not is_exact { store.prefetch_tags(guess.twin(store.shape.small_rows)) }
  }
}

// Moves the first entry that it can out of a full bucket, and returns the slot that it freed. This
// is a search's first visit, which seldom fails, so it's made without the queue.
pub inline fn move_one_out<K: SlotKey, V: Storable>(
  edit store: Store<K, V>,
  full_bucket: Address,
  closed: u8?,
) -> Position? {
  require tags.holes(store.tags_at(full_bucket)) == 0

  for way in 0..ways_out {
    from = Position { bucket: full_bucket, slot: way & 7 }
    choice = 1 + (way >> 3)
    hash = store.candidates_of(from)
    bucket = hash.bucket(choice)
    slot = tags.first_empty(store.tags_at(bucket)) else continue
    if closed == bucket.subtable() { continue }
    store.move(from, Position { bucket, slot }, hash.tag(choice))
    return from
  }

  none
}

// Frees a slot in one of these buckets, by moves that put nothing in the `closed` subtable. If it
// can't, it moves nothing.
pub fn Search.free_slot_in<K: SlotKey, V: Storable>(
  edit self,
  edit store: Store<K, V>,
  buckets: [Address],
  closed: u8?,
) -> Position? {
  @queue.clear()
  for bucket in buckets {
    @queue.push(Visit { bucket, parent: no_parent, from_slot: 0, tag: 0 })
  }

  @shift(edit store, try @find_room(store, closed))
}

// Returns a visit whose bucket has room, by a path that puts nothing in the `closed` subtable.
// Buckets may be queued more than once, but a shortest path never passes through one twice, so
// there's no need to remember them.
fn Search.find_room<K: SlotKey, V: Storable>(edit self, store: Store<K, V>, closed: u8?) -> Visit? {
  require @queue.size <= max_visits

  var next = 0
  while next < @queue.size {
    decreases max_visits - next
    invariant @queue.size <= max_visits

    if @queue.get(next + prefetch_distance) is some(later) { store.prefetch(later.bucket) }
    first_new = @queue.size
    @queue_ways_out(store, u32(next), closed)

    // The emptiest is likely to be in the subtable that doubled last.
    var most_room = 0, best = 0
    for at in first_new..@queue.size {
      room = tags.room(store.tags_at(@queue[at].bucket))
      if room > most_room { (most_room, best) = (room, at) }
    }

    if most_room > 0 { return @queue[best] }
    @queue.truncate(max_visits)
    next += 1
  }

  none
}

// Queues each bucket that an entry of this visit's bucket could move to.
fn Search.queue_ways_out<K: SlotKey, V: Storable>(
  edit self,
  store: Store<K, V>,
  parent: u32,
  closed: u8?,
) {
  from = @queue[parent].bucket
  for slot in 0..slots_per_bucket {
    if store.tags_at(from)[slot] == tags.empty { continue }
    hash = store.candidates_of(Position { bucket: from, slot })
    for choice in 1..candidate_count {
      bucket = hash.bucket(choice)
      if closed == bucket.subtable() { continue }
      @queue.push(Visit { bucket, parent, from_slot: u16(slot), tag: hash.tag(choice) })
    }
  }
}

// Makes the moves that lead to `last`, and returns the slot that they free. It starts at the end
// that has room, so each entry goes straight to an empty slot.
fn Search.shift<K: SlotKey, V: Storable>(self, edit store: Store<K, V>, last: Visit) -> Position {
  slot = tags.first_empty(store.tags_at(last.bucket)) else panic("the path ends in a full bucket")
  var hole = Position { bucket: last.bucket, slot }, visit = last
  while visit.parent != no_parent {
    from = Position { bucket: @queue[visit.parent].bucket, slot: Slot(visit.from_slot) }
    store.move(from, hole, u8(visit.tag))
    hole = from
    visit = @queue[visit.parent]
  }

  hole
}
