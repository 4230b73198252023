// A breadth-first search for the fewest moves that free a slot in a crowded bucket.
import ./hashes { Address, Hash, candidate_count }
import ./key_forms { SlotKey }
import ./shapes { Place, Shape }
import ./stores { Cell, Position, Store }
import ./tags { Slot, slots_per_bucket }
import ./traits { Storable }

part proofs/searches

// A search gives up after it has tried to move the entries of this many buckets. Each has 16 ways
// out, so it has then looked for room in 8,192 places, up to three moves away.
const max_visits = 512
const ways_out = slots_per_bucket * (candidate_count - 1)

// The entry in slot `from_slot` of visit number `parent` could move to `bucket`, where it would
// have `tag`. A search's first visits have no parent. The fields leave no padding, so a Visit has
// the same size in every build.
data Visit { bucket: Address, parent: u32, from_slot: u16, tag: u16 }

// How many visits ahead a bucket is fetched.
const prefetch_distance = candidate_count

const no_parent: u32 = 0xffff_ffff

// Holds the queue between searches, so that they don't allocate.
pub type Search { queue: List<Visit> }
  // So the queue never outgrows the bytes that are reported for it.
  claim @queue.size <= queue_capacity

const queue_capacity = max_visits + ways_out
const visit_bytes = 16
pub const queue_bytes = queue_capacity * visit_bytes

pub fn Search.new() -> Search {
  var queue = List<Visit>()
  queue.reserve_exact(queue_capacity)
  Search { queue }
}

// Frees a slot in one of the hash's candidate buckets, which are all full. If it can't, it moves
// nothing.
pub inline fn Search.make_room<K: SlotKey, V: Storable>(
  edit self,
  edit store: Store<K, V>,
  hash: Hash,
) -> Position? {
  claim store.rearranges(old store)
  claim if result is some(freed) {
    hash.has_candidate(freed.bucket)
  } else {
    identical(store, old store)
  }

  claim if result is none { is_stuck(store, hash) }

  prefetch_ways_out(store, hash.bucket(0))
  if move_one_out(edit store, hash.bucket(0), closed: none) is some(freed) { return freed }
  @free_slot_in(edit store, [hash.bucket(0), hash.bucket(1), hash.bucket(2)], closed: none)
}

// Removes an entry, and then finds or frees a slot in one of the hash's candidate buckets. Returns
// that slot and the entry's value. If there's no room even so, it puts the entry back.
pub inline fn Search.trade_slot<K: SlotKey, V: Storable>(
  edit self,
  edit store: Store<K, V>,
  from: Position,
  hash: Hash,
) -> (Position, V)? {
  claim store.has_frame_of(old store)
  claim if result is some(traded) {
    hash.has_candidate(traded.0.bucket)
  } else {
    identical(store, old store) and store.is_crowded(hash) and is_stuck(store, hash)
  }

  claim if result is some(traded)
      and (old store).is_sound()
      and (old store).held((old store).cell(from)) is some(entry) {
    identical(traded.1, entry.value)
      and store.changes_key(old store, entry.key, some(entry.value), none)
  }

  entry = store.vacate(from)
  if (store.vacancy(hash) else @make_room(edit store, hash)) is some(freed) {
    return (freed, entry.value)
  }

  spec (vacated, taken) = (store, entry)
  store.fill(from, entry)  // A search that fails moves nothing, so the slot is still empty.
  proof stores.same_filling_gives_same_store(vacated, old store, store, from, taken)
  proof filling_leaves_it_stuck(vacated, store, store.cell(from), hash)
  none
}

// About one bucket in three has room, so the first few ways out usually do.
const ways_to_prefetch = 4

// Starts loading what `move_one_out` is likely to read.
pub inline fn prefetch_ways_out<K: SlotKey, V: Storable>(store: Store<K, V>, bucket: Address) {
  store.prefetch(bucket)
  is_exact = store.is_among_largest(bucket)
  for slot in 0..ways_to_prefetch {
    guess = Hash.inferred(bucket, store.tag(Position { bucket, slot })).bucket(1)
    store.prefetch_tags(guess)
    if not is_exact { store.prefetch_tags(guess.twin(store.shape.small_rows)) }
  }
}

// Moves the first entry that it can out of a full bucket, and returns the slot that it freed. This
// is a search's first visit, which seldom fails, so it's made without the queue.
pub inline fn move_one_out<K: SlotKey, V: Storable>(
  edit store: Store<K, V>,
  full_bucket: Address,
  closed: u8?,
) -> Position? {
  require tags.holes(store.tags_at(full_bucket)) == 0
  claim store.rearranges(old store)
  claim if result is some(freed) {
    freed.bucket == full_bucket
  } else {
    identical(store, old store)
  }

  claim every cell: Cell {
    if closed == cell.place.subtable and closed != full_bucket.subtable() {
      identical(store.held(cell), (old store).held(cell))
    }
  }

  for way in 0..ways_out {
    invariant identical(store, old store)

    from = Position { bucket: full_bucket, slot: way & 7 }
    choice = 1 + (way >> 3)
    hash = store.candidates_of(from)
    bucket = hash.bucket(choice)
    slot = tags.first_empty(store.tags_at(bucket)) else continue
    if closed == bucket.subtable() { continue }
    store.move(from, Position { bucket, slot }, hash.tag(choice))
    return from
  }

  none
}

// Frees a slot in one of these buckets, by moves that put nothing in the `closed` subtable. If it
// can't, it moves nothing.
pub fn Search.free_slot_in<K: SlotKey, V: Storable>(
  edit self,
  edit store: Store<K, V>,
  buckets: [Address],
  closed: u8?,
) -> Position? {
  require buckets.size <= candidate_count
  claim store.rearranges(old store)
  claim if result is some(freed) { buckets.has(freed.bucket) } else { identical(store, old store) }

  claim if result is none and store.is_sound() {
    every bucket in buckets { has_no_way_out(store, store.shape.place(bucket), closed) }
  }

  @queue.clear()
  for at, bucket in buckets {
    invariant @queue.size == at and every done in 0..at { @queue[done].bucket == buckets[done] }

    @queue.push(Visit { bucket, parent: no_parent, from_slot: 0, tag: 0 })
  }

  @shift(edit store, try @find_room(store, closed))
}

// Returns a visit whose bucket has room, by a path that puts nothing in the `closed` subtable.
// Buckets may be queued more than once, but a shortest path never passes through one twice, so
// there's no need to remember them.
fn Search.find_room<K: SlotKey, V: Storable>(edit self, store: Store<K, V>, closed: u8?) -> Visit? {
  require @queue.size <= max_visits
  proved require every visit in @queue { visit.parent == no_parent }
  claim has_only_roots_of(@queue, old @queue)
  claim if result is some(last) { is_path(@queue, store, last) }
  claim every root in old @queue {
    if result is none and store.is_sound() {
      has_no_way_out(store, root.place(store.shape), closed)
    }
  } by {
    unfold are_known(@queue, store, exits(store, root.place(store.shape), closed, ways_out))
  }

  var next = 0
  while next < @queue.size {
    decreases max_visits - next
    invariant 0 <= next <= @queue.size <= max_visits and is_tree(@queue, store)
    invariant has_only_roots_of(@queue, old @queue) and starts_with(@queue, old @queue)

    // A second visit to a bucket can only find what the first did, so no path goes through one.
    invariant if store.is_sound() {
      is_explored(@queue, store, next, closed) and has_no_detours(@queue, store.shape, @queue.size)
    }

    if @queue.get(next + prefetch_distance) is some(later) { store.prefetch(later.bucket) }
    spec before = @queue
    first_new = @queue.size
    @queue_ways_out(store, u32(next), closed)

    // The emptiest is likely to be in the subtable that doubled last.
    var most_room = 0, best = 0
    for at in first_new..@queue.size {
      invariant if most_room > 0 {
        first_new <= best < at and not is_full(store, @queue[best].place(store.shape))
      } else {
        most_room == 0
          and every done in first_new..at { is_full(store, @queue[done].place(store.shape)) }
      }

      proof room_shows_fullness(store, @queue[at].bucket)
      room = tags.room(store.tags_at(@queue[at].bucket))
      if room > most_room { (most_room, best) = (room, at) }
    }

    proof stays_a_tree(before, @queue, store, next)
    if most_room > 0 {
      proof if store.is_sound() {
        room_is_found_by_a_first_visit(before, @queue, store, next, closed, best)
      }

      return @queue[best]
    }

    spec longer = @queue
    @queue.truncate(max_visits)
    proof if store.is_sound() { stays_explored(before, longer, @queue, store, next, closed) }
    next += 1
  }

  none
}

// Queues each bucket that an entry of this visit's bucket could move to.
fn Search.queue_ways_out<K: SlotKey, V: Storable>(
  edit self,
  store: Store<K, V>,
  parent: u32,
  closed: u8?,
) {
  proved require parent < @queue.size <= max_visits
  claim adds_children(old @queue, @queue, store, parent)
  claim if store.is_sound() {
    adds_places(
      old @queue,
      @queue,
      store.shape,
      exits(store, (old @queue)[parent].place(store.shape), closed, ways_out),
    )
  }

  from = @queue[parent].bucket
  spec place = store.shape.place(from)
  for slot in 0..slots_per_bucket {
    invariant @queue.size <= old @queue.size + 2 * slot
    invariant if store.is_sound() {
      adds_places(old @queue, @queue, store.shape, exits(store, place, closed, 2 * slot))
    }

    proof empty_slot_has_no_exits(store, Cell { place, slot }, closed)
    if store.tags_at(from)[slot] == tags.empty { continue }
    hash = store.candidates_of(Position { bucket: from, slot })
    for choice in 1..candidate_count {
      invariant if store.is_sound() {
        adds_places(
          old @queue,
          @queue,
          store.shape,
          exits(store, place, closed, 2 * slot + choice - 1),
        )
      }

      proof next_exit(store, Cell { place, slot }, closed, hash, choice)
      bucket = hash.bucket(choice)
      if closed == bucket.subtable() { continue }
      @queue.push(Visit { bucket, parent, from_slot: u16(slot), tag: hash.tag(choice) })
    }
  }
}

// Makes the moves that lead to `last`, and returns the slot that they free. It starts at the end
// that has room, so each entry goes straight to an empty slot.
fn Search.shift<K: SlotKey, V: Storable>(self, edit store: Store<K, V>, last: Visit) -> Position {
  proved require is_path(@queue, store, last)
  claim store.rearranges(old store)
  claim any root in @queue { root.parent == no_parent and root.bucket == result.bucket }

  slot = tags.first_empty(store.tags_at(last.bucket)) else panic("the path ends in a full bucket")
  var hole = Position { bucket: last.bucket, slot }, visit = last
  while visit.parent != no_parent {
    invariant store.rearranges(old store) and hole.bucket == visit.bucket
    invariant if visit.parent == no_parent {
      @queue.has(visit)
    } else {
      is_path(@queue, old store, visit)
    }

    // No move so far has touched an entry that the rest of the path relies on.
    invariant if visit.parent != no_parent and (old store).is_sound() {
      is_untouched(@queue, visit.parent, old store, store)
    }

    spec before = store
    from = Position { bucket: @queue[visit.parent].bucket, slot: Slot(visit.from_slot) }
    store.move(from, hole, u8(visit.tag))
    proof path_goes_on(@queue, old store, before, store, visit, store.cell(hole))
    hole = from
    visit = @queue[visit.parent]
  }

  hole
}

// Whether no entry in the hash's candidate buckets has another bucket with room. It's never
// compiled.
pub spec fn is_stuck<K: SlotKey, V: Storable>(store: Store<K, V>, hash: Hash) -> Bool {
  if store.is_sound() {
    has_no_way_out(store, store.shape.place(hash.bucket(0)), closed: none)
      and has_no_way_out(store, store.shape.place(hash.bucket(1)), closed: none)
      and has_no_way_out(store, store.shape.place(hash.bucket(2)), closed: none)
  }
}

spec fn has_no_way_out<K: SlotKey, V: Storable>(
  store: Store<K, V>,
  from: Place,
  closed: u8?,
) -> Bool {
  every place in exits(store, from, closed, ways_out) { is_full(store, place) }
}
