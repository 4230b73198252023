// Why a search's moves lose nothing. Each was allowed when the search saw it, and still is when
// it's made, because the path doesn't pass through any bucket twice. A second visit to a bucket
// only finds what the first did, so it's never on the path.
part of searches

spec fn Visit.place(self, shape: Shape) -> Place { shape.place(@bucket) }

// Whether the move that leads to this visit is allowed.
spec fn follows<K: SlotKey, V: Storable>(queue: [Visit], store: Store<K, V>, visit: Visit) -> Bool {
  visit.parent < queue.size
    and visit.from_slot < slots_per_bucket
    and visit.tag < 256
    and store.may_move(
      Cell { place: queue[visit.parent].place(store.shape), slot: Slot(visit.from_slot) },
      visit.place(store.shape),
      u8(visit.tag),
    )
}

spec fn is_tree<K: SlotKey, V: Storable>(queue: [Visit], store: Store<K, V>) -> Bool {
  every at, visit in queue {
    visit.parent == no_parent or (visit.parent < at and follows(queue, store, visit))
  }
}

spec fn has_only_roots_of(queue: [Visit], roots: [Visit]) -> Bool {
  every visit in queue { visit.parent != no_parent or roots.has(visit) }
}

// Whether this is the first visit to its bucket.
spec fn is_first(queue: [Visit], shape: Shape, at: Int) -> Bool {
  opaque

  0 <= at < queue.size
    and every earlier in 0..at { queue[earlier].place(shape) != queue[at].place(shape) }
}

// Whether each first visit, up to `end`, came from another first visit.
spec fn has_no_detours(queue: [Visit], shape: Shape, end: Int) -> Bool {
  end <= queue.size and every at in 0..end {
    if queue[at].parent != no_parent and is_first(queue, shape, at) {
      is_first(queue, shape, queue[at].parent)
    }
  }
}

// Whether allowed moves lead to this visit, through no bucket twice.
spec fn is_path<K: SlotKey, V: Storable>(queue: [Visit], store: Store<K, V>, last: Visit) -> Bool {
  last.parent != no_parent
    and is_tree(queue, store)
    and follows(queue, store, last)
    and if store.is_sound() {
      is_first(queue, store.shape, last.parent)
        and has_no_detours(queue, store.shape, last.parent + 1)
    }
}

// Where the first `count` ways out of a bucket lead. It depends on the keys, and not on the address
// by which the bucket was reached.
spec fn exits<K: SlotKey, V: Storable>(
  store: Store<K, V>,
  from: Place,
  closed: u8?,
  count: Int,
) -> [Place] {
  opaque

  require count <= ways_out

  if count <= 0 { return [] }
  exits(store, from, closed, count - 1)
    + exit(store, Cell { place: from, slot: (count - 1) / 2 }, closed, 1 + (count - 1) % 2)
}

spec fn exit<K: SlotKey, V: Storable>(
  store: Store<K, V>,
  from: Cell,
  closed: u8?,
  choice: hashes.Choice,
) -> [Place] {
  entry = store.held(from) else return []
  to = store.shape.place(store.hash_of(entry.key).starting_at(entry.tag).bucket(choice))
  if closed == to.subtable { [] } else { [to] }
}

spec fn is_full<K: SlotKey, V: Storable>(store: Store<K, V>, place: Place) -> Bool {
  opaque

  every slot in 0..slots_per_bucket { store.held(Cell { place, slot }) is not none }
}

spec fn has_place(queue: [Visit], shape: Shape, place: Place) -> Bool {
  opaque

  any visit in queue { visit.place(shape) == place }
}

// Whether the ways out of the visits before `next` all lead to full buckets, which were queued if
// the queue had room.
spec fn is_explored<K: SlotKey, V: Storable>(
  queue: [Visit],
  store: Store<K, V>,
  next: Int,
  closed: u8?,
) -> Bool {
  next <= queue.size and every at in 0..next {
    are_known(queue, store, exits(store, queue[at].place(store.shape), closed, ways_out))
  }
}

spec fn are_known<K: SlotKey, V: Storable>(
  queue: [Visit],
  store: Store<K, V>,
  places: [Place],
) -> Bool {
  opaque

  every place in places {
    is_full(store, place) and (queue.size == max_visits or has_place(queue, store.shape, place))
  }
}

spec fn starts_with(queue: [Visit], start: [Visit]) -> Bool {
  start.size <= queue.size and every at in 0..start.size { queue[at] == start[at] }
}

spec fn adds_children<K: SlotKey, V: Storable>(
  before: [Visit],
  after: [Visit],
  store: Store<K, V>,
  parent: Int,
) -> Bool {
  starts_with(after, before) and every at in before.size..after.size {
    after[at].parent == parent and follows(before, store, after[at])
  }
}

spec fn adds_places(before: [Visit], after: [Visit], shape: Shape, places: [Place]) -> Bool {
  after.size == before.size + places.size
    and every at in before.size..after.size { after[at].place(shape) == places[at - before.size] }
}

// Whether the buckets of the visits up to `last` still have the entries that they had.
spec fn is_untouched<K: SlotKey, V: Storable>(
  queue: [Visit],
  last: Int,
  before: Store<K, V>,
  now: Store<K, V>,
) -> Bool {
  last < queue.size and every at in 0..=last {
    every slot in 0..slots_per_bucket {
      cell = Cell { place: queue[at].place(before.shape), slot }
      before.held(cell) is none or identical(now.held(cell), before.held(cell))
    }
  }
}

proof fn empty_slot_has_no_exits<K: SlotKey, V: Storable>(
  store: Store<K, V>,
  cell: Cell,
  closed: u8?,
) {
  claim if store.held(cell) is none {
    exits(store, cell.place, closed, 2 * cell.slot + 2)
      == exits(store, cell.place, closed, 2 * cell.slot)
  }
}

proof fn next_exit<K: SlotKey, V: Storable>(
  store: Store<K, V>,
  cell: Cell,
  closed: u8?,
  hash: Hash,
  choice: hashes.Choice,
) {
  spec to = store.shape.place(hash.bucket(choice))

  require choice > 0

  claim if store.held(cell) is not none and store.are_candidates(hash, cell) {
    exits(store, cell.place, closed, 2 * cell.slot + choice)
      == exits(store, cell.place, closed, 2 * cell.slot + choice - 1)
        + if closed == to.subtable { [] } else { [to] }
  }
}

proof fn room_shows_fullness<K: SlotKey, V: Storable>(store: Store<K, V>, bucket: Address) {
  claim (tags.room(store.tags_at(bucket)) == 0) == is_full(store, store.shape.place(bucket))

  unfold is_full(store, store.shape.place(bucket))
}

proof fn stays_a_tree<K: SlotKey, V: Storable>(
  before: [Visit],
  after: [Visit],
  store: Store<K, V>,
  next: Int,
) {
  require 0 <= next < before.size, is_tree(before, store), adds_children(before, after, store, next)
  claim is_tree(after, store)
}

proof fn firsts_stay(before: [Visit], after: [Visit], shape: Shape) {
  require starts_with(after, before)
  claim every at in 0..before.size { is_first(after, shape, at) == is_first(before, shape, at) }
}

proof fn second_visit_finds_nothing<K: SlotKey, V: Storable>(
  queue: [Visit],
  store: Store<K, V>,
  next: Int,
  closed: u8?,
) {
  require 0 <= next < queue.size, is_explored(queue, store, next, closed)
  claim is_first(queue, store.shape, next)
    or are_known(queue, store, exits(store, queue[next].place(store.shape), closed, ways_out))
}

proof fn room_is_found_by_a_first_visit<K: SlotKey, V: Storable>(
  before: [Visit],
  after: [Visit],
  store: Store<K, V>,
  next: Int,
  closed: u8?,
  best: Int,
) {
  spec shape = store.shape

  require 0 <= next < before.size <= best < after.size,
    is_tree(before, store),
    starts_with(after, before)
  require is_explored(before, store, next, closed), has_no_detours(before, shape, before.size)
  require adds_places(
    before,
    after,
    shape,
    exits(store, before[next].place(shape), closed, ways_out),
  )
  require not is_full(store, after[best].place(shape))

  claim is_first(after, shape, next) and has_no_detours(after, shape, next + 1)

  second_visit_finds_nothing(before, store, next, closed)
  firsts_stay(before, after, shape)
}

proof fn known_places_stay<K: SlotKey, V: Storable>(
  before: [Visit],
  after: [Visit],
  store: Store<K, V>,
  places: [Place],
) {
  require starts_with(after, before), after.size <= max_visits, are_known(before, store, places)
  claim are_known(after, store, places)
}

proof fn stays_explored<K: SlotKey, V: Storable>(
  before: [Visit],
  longer: [Visit],
  after: [Visit],
  store: Store<K, V>,
  next: Int,
  closed: u8?,
) {
  spec shape = store.shape

  require 0 <= next < before.size <= max_visits,
    is_tree(before, store),
    adds_children(before, longer, store, next)
  require is_explored(before, store, next, closed), has_no_detours(before, shape, before.size)
  require adds_places(
    before,
    longer,
    shape,
    exits(store, before[next].place(shape), closed, ways_out),
  )
  require every at in before.size..longer.size { is_full(store, longer[at].place(shape)) }
  require after.size == min(longer.size, max_visits), starts_with(longer, after)

  claim is_explored(after, store, next + 1, closed) and has_no_detours(after, shape, after.size)

  spec places = exits(store, before[next].place(shape), closed, ways_out)
  prove every at in 0..places.size {
    is_full(store, places[at]) and (after.size == max_visits or has_place(after, shape, places[at]))
  } by {
    prove longer[before.size + at].place(shape) == places[at]
  }

  prove every at in 0..next {
    are_known(after, store, exits(store, before[at].place(shape), closed, ways_out))
  } by {
    known_places_stay(before, after, store, exits(store, before[at].place(shape), closed, ways_out))
  }

  firsts_stay(before, after, shape)
  second_visit_finds_nothing(before, store, next, closed)
  prove every at in before.size..after.size {
    is_first(before, shape, next) or not is_first(after, shape, at)
  } by {
    prove after[at].place(shape) == places[at - before.size]
    unfold has_place(before, shape, after[at].place(shape))
  }
}

proof fn path_goes_on<K: SlotKey, V: Storable>(
  queue: [Visit],
  searched: Store<K, V>,
  before: Store<K, V>,
  after: Store<K, V>,
  visit: Visit,
  hole: Cell,
) {
  require is_path(queue, searched, visit)

  spec parent = queue[visit.parent]
  spec from = Cell { place: parent.place(searched.shape), slot: Slot(visit.from_slot) }

  require every cell: Cell {
    cell == from or cell == hole or identical(after.held(cell), before.held(cell))
  }

  require from == hole or before.held(hole) is none

  claim parent.parent == no_parent or is_path(queue, searched, parent)
  claim if searched.is_sound() and is_untouched(queue, visit.parent, searched, before) {
    parent.parent == no_parent or is_untouched(queue, parent.parent, searched, after)
  }

  unfold is_first(queue, searched.shape, visit.parent)
}

// A hole that a search couldn't use isn't in the hash's buckets, so filling it opens no way out.
proof fn filling_leaves_it_stuck<K: SlotKey, V: Storable>(
  before: Store<K, V>,
  after: Store<K, V>,
  hole: Cell,
  hash: Hash,
) {
  require after.differs_only_at(before, hole), before.held(hole) is none
  require before.is_crowded(hash), is_stuck(before, hash), before.is_sound() or not after.is_sound()
  claim is_stuck(after, hash)

  prove every choice in 0..candidate_count {
    exits(after, after.shape.place(hash.bucket(choice)), none, ways_out)
      == exits(before, before.shape.place(hash.bucket(choice)), none, ways_out)
  } by {
    prove before.tags_at(hash.bucket(choice))[hole.slot] != tags.empty
    other_buckets_keep_their_exits(
      before,
      after,
      hole,
      before.shape.place(hash.bucket(choice)),
      ways_out,
    )
  }

  prove every place: Place {
    if is_full(before, place) { is_full(after, place) }
  }
}

proof fn other_buckets_keep_their_exits<K: SlotKey, V: Storable>(
  before: Store<K, V>,
  after: Store<K, V>,
  changed: Cell,
  from: Place,
  count: Int,
) {
  require after.differs_only_at(before, changed), from != changed.place, 0 <= count <= ways_out
  decreases count
  claim exits(after, from, none, count) == exits(before, from, none, count)

  if count > 0 {
    other_buckets_keep_their_exits(before, after, changed, from, count - 1)
  }
}
