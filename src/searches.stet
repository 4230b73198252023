// A breadth-first search for the fewest moves that free a slot in a crowded bucket.
import ./hashes { Address, Hash, candidate_count }
import ./stores { Position, Store }
import ./tags { Slot, slots_per_bucket }
import ./traits { Hashable, Storable }

// A search gives up after it has tried to move the entries of this many buckets. Each has 16 ways
// out, so it has then looked for room in 8,192 places, up to three moves away.
const max_visits = 512
const ways_out = slots_per_bucket * (candidate_count - 1)

// The entry in slot `from_slot` of visit number `parent` could move to `bucket`. A search's first
// visits have no parent. The fields leave no padding, so a Visit has the same size in every build.
data Visit { bucket: Address, parent: u32, from_slot: u16, tag: u16 }

// How many visits ahead a bucket is fetched.
const prefetch_distance = candidate_count

const no_parent: u32 = 0xffff_ffff

// Holds the queue between searches, so that they don't allocate.
pub type Search { queue: List<Visit> }

const queue_capacity = max_visits + ways_out
const visit_bytes = 16
pub const queue_bytes = queue_capacity * visit_bytes

pub fn Search.new() -> Search {
  var queue = List<Visit>()
  queue.reserve_exact(queue_capacity)
  Search { queue }
}

// Frees a slot in one of the hash's candidate buckets, which are all full. If it can't, it moves
// nothing.
pub inline fn Search.make_room<K: Hashable, V: Storable>(
  edit self,
  edit store: Store<K, V>,
  hash: Hash,
) -> Position? {
  prefetch_ways_out(store, hash.bucket(0))
  if move_one_out(edit store, hash.bucket(0), closed: none) is some(freed) { return freed }
  @start([hash.bucket(0), hash.bucket(1), hash.bucket(2)])
  @shift(edit store, try @find_room(store, closed: none))
}

// About one bucket in three has room, so the first few ways out usually do.
const ways_to_prefetch = 4

// Starts loading what `move_one_out` is likely to read.
inline fn prefetch_ways_out<K: Hashable, V: Storable>(store: Store<K, V>, bucket: Address) {
  store.prefetch(bucket)
  is_exact = store.is_among_largest(bucket)
  for slot in 0..ways_to_prefetch {
    guess = Hash.inferred(bucket, store.tag(Position { bucket, slot })).bucket(1)
    store.prefetch_tags(guess)
    if not is_exact { store.prefetch_tags(guess.twin(store.shape.small_rows)) }
  }
}

// Tries the first of a search's moves, which needs no queue and seldom fails: that of each entry of
// a full bucket to its next candidate. Returns the slot that it freed.
inline fn move_one_out<K: Hashable, V: Storable>(
  edit store: Store<K, V>,
  full_bucket: Address,
  closed: u8?,
) -> Position? {
  for slot in 0..slots_per_bucket {
    from = Position { bucket: full_bucket, slot }
    hash = store.candidates_of(from)
    bucket = hash.bucket(1)
    hole = tags.first_empty(store.tags_at(bucket)) else continue
    if closed == bucket.subtable() { continue }
    store.move(from, Position { bucket, slot: hole }, hash.tag(1))
    return from
  }

  none
}

// Moves entries out of a subtable until they'd all fit in half of it, and returns whether that
// worked. Either way every entry stays in the store, so there's nothing to undo.
pub fn Search.thin_out<K: Hashable, V: Storable>(
  edit self,
  edit store: Store<K, V>,
  subtable: u8,
) -> Bool {
  half = store.shape.rows_of(subtable) / 2
  for row in 0..half {
    merging = [Address(subtable, row), Address(subtable, row + half)]
    var excess = slots_per_bucket - merging.sum(bucket => tags.room(store.tags_at(bucket)))
    if excess <= 0 { continue }
    @start(merging)
    excess -= @move_directly(edit store, excess, closed: subtable)
    for _ in 0..excess {
      @start(merging)
      last = @find_room(store, closed: subtable) else return false
      _ = @shift(edit store, last)
    }
  }

  true
}

inline fn Search.start(edit self, buckets: [Address]) {
  @queue.clear()
  for bucket in buckets {
    @queue.push(Visit { bucket, parent: no_parent, from_slot: 0, tag: 0 })
  }
}

// Moves up to `wanted` entries out of the starting buckets, if one move each will do, and returns
// how many it moved. This hashes each key once, where a search for each would hash them all again.
fn Search.move_directly<K: Hashable, V: Storable>(
  edit self,
  edit store: Store<K, V>,
  wanted: Int,
  closed: u8,
) -> Int {
  start_count = @queue.size
  for parent in 0..start_count { @queue_ways_out(store, u32(parent), closed) }
  for visit in @queue[start_count..] { store.prefetch_tags(visit.bucket) }

  var moved = 0
  for visit in @queue[start_count..] {
    if moved == wanted { break }
    source = store.tags_at(@queue[visit.parent].bucket)
    has_left = source[visit.from_slot] == tags.empty
    if has_left or tags.room(store.tags_at(visit.bucket)) == 0 { continue }
    _ = @shift(edit store, visit)
    moved += 1
  }

  moved
}

// Returns a visit whose bucket has room, by a path that puts nothing in the `closed` subtable.
// Buckets may be queued more than once, but a shortest path never passes through one twice, so
// there's no need to remember them.
fn Search.find_room<K: Hashable, V: Storable>(
  edit self,
  store: Store<K, V>,
  closed: u8?,
) -> Visit? {
  require @queue.size <= max_visits

  var next = 0
  while next < @queue.size {
    decreases max_visits - next
    invariant @queue.size <= max_visits

    if @queue.get(next + prefetch_distance) is some(later) { store.prefetch(later.bucket) }
    first_new = @queue.size
    @queue_ways_out(store, u32(next), closed)

    // The emptiest is likely to be in the subtable that doubled last.
    var most_room = 0, best = 0
    for at in first_new..@queue.size {
      room = tags.room(store.tags_at(@queue[at].bucket))
      if room > most_room { (most_room, best) = (room, at) }
    }

    if most_room > 0 { return @queue[best] }
    @queue.truncate(max_visits)
    next += 1
  }

  none
}

// Queues each bucket that an entry of this visit's bucket could move to.
fn Search.queue_ways_out<K: Hashable, V: Storable>(
  edit self,
  store: Store<K, V>,
  parent: u32,
  closed: u8?,
) {
  from = @queue[parent].bucket
  for slot in 0..slots_per_bucket {
    if store.tags_at(from)[slot] == tags.empty { continue }
    hash = store.candidates_of(Position { bucket: from, slot })
    for choice in 1..candidate_count {
      bucket = hash.bucket(choice)
      if closed == bucket.subtable() { continue }
      @queue.push(Visit { bucket, parent, from_slot: u16(slot), tag: hash.tag(choice) })
    }
  }
}

// Makes the moves that lead to `last`, and returns the slot that they free. It starts at the end
// that has room, so each entry goes straight to an empty slot.
fn Search.shift<K: Hashable, V: Storable>(self, edit store: Store<K, V>, last: Visit) -> Position {
  slot = tags.first_empty(store.tags_at(last.bucket)) else panic("the path ends in a full bucket")
  var hole = Position { bucket: last.bucket, slot }, visit = last
  while visit.parent != no_parent {
    from = Position { bucket: @queue[visit.parent].bucket, slot: Slot(visit.from_slot) }
    store.move(from, hole, u8(visit.tag))
    hole = from
    visit = @queue[visit.parent]
  }

  hole
}
