// All the subtables together. A store finds, adds and moves entries where it's told to, and has no
// opinion on when to grow.
//
// If the values have a cleanup, Stet takes it that any function which is generic in V may run one,
// and so may edit a port's provider. That goes for the closures in it too. A `require` that calls
// such a function doesn't compile, and a proof can't rely on its answer. So the methods that those
// call say `V: Any`, which promises to drop no value, and a key is tested by a Wanted, never by a
// closure.
import ./hashes { Address, Hash, candidate_count, subtable_count }
import ./key_forms { SlotKey, Wanted, Whole }
import ./shapes { Place, Shape }
import ./subtables { Entry, Removed, Subtable, Which }
import ./tags { Slot, Tags, slots_per_bucket }
import ./traits { Storable }

part proofs/counts, proofs/stores

// Where an entry is, or could go.
pub data Position { bucket: Address, slot: Slot }

pub type Store<K: SlotKey, V: Storable> {
  pub readonly subtables: List<Subtable<K, V>>,
  pub readonly shape: Shape,
  pub readonly seed: u64,
} where subtables.size == subtable_count
  claim every number in 0..subtable_count {
    @subtables[number].rows() == @shape.rows_of(u8(number))
  }

pub proof fn none_is_more_than_twice_another(store: Store<Whole<Int>, Int>, a: u8, b: u8) {
  claim store.subtables[a].rows() <= 2 * store.subtables[b].rows()
}

// The shape's two numbers give the true total.
pub proof fn shape_counts_the_rows<K: SlotKey, V: Storable>(store: Store<K, V>) {
  claim store.shape.rows() == store.real_rows()

  first_subtables_have_their_rows(store, subtable_count)
}

pub fn Store.new(seed: u64) -> Store<K, V> {
  claim result.shape == shapes.smallest and result.seed == seed and result.is_sound()
  claim every cell: Cell { result.held(cell) is none }

  Store {
    subtables: List.filled_by(subtable_count, _ => Subtable<K, V>.new(1)),
    shape: shapes.smallest,
    seed,
  }
}

pub inline fn Store.hash_of<K, V: Any>(self, key: K) -> Hash { Hash(key.slot_hash(@seed)) }

pub inline fn Store.row_of<K, V: Any>(self, bucket: Address) -> Size {
  claim result == @shape.place(bucket).row and result < @subtables[bucket.subtable()].rows()

  bucket.row(@subtables[bucket.subtable()].last_row)
}

// Whether no subtable is larger than this bucket's, so that `Hash.inferred` is exact for its
// entries.
pub inline fn Store.is_among_largest(self, bucket: Address) -> Bool {
  claim result == every other: u8 { @shape.rows_of(other) <= @shape.rows_of(bucket.subtable()) }

  bucket.subtable() <= @shape.last_doubled()
}

// Returns a stored entry's candidates, with its present bucket as choice 0.
pub inline fn Store.candidates_of(self, at: Position) -> Hash {
  claim if @is_sound() { @are_candidates(result, @cell(at)) }

  proof inferring_is_exact(self, at)
  proof renumbering_is_exact(self, at)
  tag = @tag(at)
  if @is_among_largest(at.bucket) {
    Hash.inferred(at.bucket, tag)
  } else {
    @hash_of(@key(at)).starting_at(tag)
  }
}

pub inline fn Store.tag<K, V: Any>(self, at: Position) -> u8 {
  claim result == if @held(@cell(at)) is some(entry) { entry.tag } else { tags.empty }

  @subtables[at.bucket.subtable()].tags[@row_of(at.bucket)][at.slot]
}

pub inline fn Store.tags_at<K, V: Any>(self, bucket: Address) -> Tags {
  claim every slot in 0..slots_per_bucket {
    (result[slot] == tags.empty) == (@held(@cell(Position { bucket, slot })) is none)
  }

  @subtables[bucket.subtable()].tags[@row_of(bucket)]
}

// Starts loading a bucket's keys and values into the cache.
pub inline fn Store.prefetch(self, bucket: Address) {
  @subtables[bucket.subtable()].prefetch(@row_of(bucket))
}

pub inline fn Store.prefetch_tags(self, bucket: Address) {
  @subtables[bucket.subtable()].tags.prefetch(@row_of(bucket))
}

pub inline fn Store.prefetch_candidates(self, hash: Hash) {
  for choice in 0..candidate_count { @prefetch(hash.bucket(choice)) }
}

pub inline fn Store.key<K, V: Any>(self, at: Position) -> read K {
  @subtables[at.bucket.subtable()].key(@row_of(at.bucket), at.slot)
}

pub inline fn Store.value(self, at: Position) -> edit V {
  @subtables[at.bucket.subtable()].value(@row_of(at.bucket), at.slot)
}

// Searches the hash's candidate buckets for a key that `wanted` accepts.
pub inline fn Store.find<K, V, W: Wanted<K>>(self, hash: Hash, wanted: W) -> Position? {
  // It finds such a key, if there's one in a candidate bucket with that candidate's tag.
  claim if result is some(at) {
    hash.has_candidate(at.bucket)
      and @tag(at) == hash.tag_in(at.bucket)
      and wanted.accepts(@key(at))
  }

  claim if result is none {
    every lane in 0..24 {
      not (@matches(hash, lane) and wanted.accepts(@key(position_of(hash, lane))))
    }
  }

  // So in a sound store, a test for just one key finds that key if it's anywhere at all.
  claim every key: K {
    if @is_sound()
        and hash == @hash_of(key)
        and every stored: K { wanted.accepts(stored) == identical(stored, key) } {
      if result is some(at) { @has_key_in(@cell(at), key) } else { @count(:with_key(key)) == 0 }
    }
  } by {
    search_is_complete(self, key, result)
  }

  // No branch could predict which bucket has the key, so all three are matched at once.
  found = tags.joined(@tags_at(hash.bucket(0)), @tags_at(hash.bucket(1)), @tags_at(hash.bucket(2)))
  var hits = tags.equal_lanes(found, hash.pattern())
  while hits != 0 {
    invariant every lane in 0..32 {
      if has_bit32(hits, lane) { lane < 24 and @matches(hash, lane) }
    }

    invariant every lane in 0..24 {
      if @matches(hash, lane) and not has_bit32(hits, lane) {
        not wanted.accepts(@key(position_of(hash, lane)))
      }
    }

    position = position_of(hash, hits.trailing_zeros())
    spec lane = hits.trailing_zeros()
    prove lane < 24 and @matches(hash, lane)
    prove position.bucket == hash.bucket(lane / 8) and position.slot == lane % 8
    prove hash.tag_in(position.bucket) == hash.tag(lane / 8)
    if wanted.accepts(@key(position)) { return position }
    hits &= hits - 1
  }

  none
}

// Whether one of a hash's 24 slots has the tag that its key would have there.
pub spec fn Store.matches(self, hash: Hash, lane: Int) -> Bool {
  0 <= lane < 24 and @tags_at(hash.bucket(lane / 8))[lane % 8] == hash.tag(lane / 8)
}

// Returns an empty slot in a candidate bucket. It avoids a bucket's last one if it can, to save
// that for a key that has no other choice.
pub inline fn Store.vacancy(self, hash: Hash) -> Position? {
  claim if result is some(at) { hash.has_candidate(at.bucket) and @tag(at) == tags.empty }
  claim (result is none) == @is_crowded(hash)

  holes = tags.holes_in_three(
    @tags_at(hash.bucket(0)),
    @tags_at(hash.bucket(1)),
    @tags_at(hash.bucket(2)),
  )
  if holes == 0 { return none }
  spare_holes = holes & ((holes | 0x8080_8080) - 0x0101_0101)  // Each byte loses its lowest bit.
  lane = (if spare_holes == 0 { holes } else { spare_holes }).trailing_zeros()
  prove lane < 24 and has_bit32(holes, lane) by bits
  position_of(hash, lane)
}

// Whether all of a hash's candidate buckets are full.
pub spec fn Store.is_crowded(self, hash: Hash) -> Bool {
  every choice: hashes.Choice {
    every slot in 0..slots_per_bucket { @tags_at(hash.bucket(choice))[slot] != tags.empty }
  }
}

// The lanes are the 24 slots of the hash's candidates, in order.
inline fn position_of(hash: Hash, lane: Int) -> Position {
  Position { bucket: hash.bucket_of_lane(lane), slot: lane & 7 }
}

// Whether keys with this very hash fill all of its candidate buckets. They'd do so at any size.
pub fn Store.is_saturated<K, V: Any>(self, hash: Hash) -> Bool {
  claim result
    == every choice in 0..candidate_count { @is_filled_by(hash, choice, slots_per_bucket) }

  for choice in 0..candidate_count {
    bucket = hash.bucket(choice)
    for slot in 0..slots_per_bucket {
      invariant @is_filled_by(hash, choice, slot)

      if @tags_at(bucket)[slot] == tags.empty { return false }
      if @hash_of(@key(Position { bucket, slot })) != hash { return false }
    }
  }

  true
}

pub inline fn Store.fill(edit self, at: Position, take entry: Entry<K, V>) {
  claim @is_filled_from(old self, at, entry)
  claim @differs_only_at(old self, @cell(at)) and (old self).held(@cell(at)) is none
  claim if entry.tag != tags.empty { identical(@held(@cell(at)), some(entry)) }
  claim every which: Which<K, V> {
    @count(which) == (old self).count(which) + which.count_in(entry)
  }

  claim if (old self).is_sound() and @is_home(entry.key, @shape.place(at.bucket), entry.tag) {
    @is_sound()
  }

  row = @row_of(at.bucket)
  @subtables[at.bucket.subtable()].fill(row, at.slot, entry)
  proof one_slot_changed(old self, self, @cell(at))
}

pub inline fn Store.vacate(edit self, at: Position) -> Entry<K, V> {
  claim (old self).is_filled_from(self, at, result)
  claim @differs_only_at(old self, @cell(at)) and @held(@cell(at)) is none
  claim if (old self).held(@cell(at)) is some(entry) { identical(result, entry) }
  claim every which: Which<K, V> {
    @count(which) == (old self).count(which) - which.count_in(result)
  }

  claim if (old self).is_sound() { @is_sound() }

  row = @row_of(at.bucket)
  entry = @subtables[at.bucket.subtable()].vacate(row, at.slot)
  proof one_slot_changed(old self, self, @cell(at))
  entry
}

pub inline fn Store.replace_value(edit self, at: Position, take value: V) -> V {
  claim identical(result, (old self).value(at)) and @changes_value_at(old self, at, value)

  replace(edit @value(at), value)
}

// Moves an entry to an empty slot in another of its candidates, where it has this tag.
pub inline fn Store.move(edit self, from: Position, to: Position, tag: u8) {
  claim @has_frame_of(old self)
  claim if (old self).may_move(@cell(from), @shape.place(to.bucket), tag) { @rearranges(old self) }
  claim every cell: Cell {
    cell == @cell(from) or cell == @cell(to) or identical(@held(cell), (old self).held(cell))
  }

  claim @cell(from) == @cell(to)
    or (@held(@cell(from)) is none and (old self).held(@cell(to)) is none)

  Entry { key, value, .. } = @vacate(from)
  @fill(to, Entry { tag, key, value })
}

pub fn Store.each<K: SlotKey, V: Storable, E>(self, shuffle: u64, visit: fn(K, V) fails E) fails E {
  @shape.sweep(shuffle, (subtable, row) => {
    source = @subtables[subtable]
    source.prefetch_ahead_of(row)
    for slot in 0..slots_per_bucket {
      if source.tags[row][slot] != tags.empty {
        visit(source.key(row, slot), source.value(row, slot))
      }
    }
  })
}

pub fn Store.retain(edit self, shuffle: u64, keep: fn(K, edit V) -> Bool) -> Removed {
  claim @has_some_keys_of(old self, removed: result)

  var removed = Removed {}
  shape = copy @shape
  shape.sweep(shuffle, (subtable, row) => {
    spec before = self
    @subtables[subtable].prefetch_ahead_of(row)
    from_row = @subtables[subtable].retain_row(row, keep)
    spec earlier = removed
    removed.entries += from_row.entries
    removed.key_bytes += from_row.key_bytes
    proof retaining_keeps_keys(old self, before, self, subtable, earlier, from_row, removed)
  })

  removed
}

// Doubles the subtable whose turn it is.
pub fn Store.grow(edit self) {
  claim @shape == (old @shape).grown() and @keeps_entries_of(old self)
  claim @shape.is_a_sliver_more_than(old @shape)
  claim every other: u8 {
    other == (old @shape).next_to_double()
      or identical(@subtables[other], (old self).subtables[other])
  }

  @reshape(@shape.grown(), @shape.next_to_double())
}

// Halves the subtable that doubled last. Each two of its rows that merge must fit in one.
pub fn Store.shrink(edit self) {
  claim @shape.doublings() == (old @shape).doublings() - 1
  claim @shape.grown() == old @shape and @keeps_entries_of(old self)
  claim (old @shape).shrunk() == @shape
  claim every other: u8 {
    other == (old @shape).last_doubled()
      or identical(@subtables[other], (old self).subtables[other])
  }

  smaller = @shape.shrunk() else panic("the store is at its smallest")
  @reshape(smaller, @shape.last_doubled())
}

// Takes a shape that differs from the present one in just this subtable.
fn Store.reshape(edit self, shape: Shape, subtable: u8) {
  proved require every other: u8 {
    other == subtable or shape.rows_of(other) == @shape.rows_of(other)
  }

  proved require shape.rows() <= @shape.rows() + shape.rows_of(subtable)
  claim @shape == shape and @keeps_entries_of(old self)
  claim every other: u8 {
    other == subtable or identical(@subtables[other], (old self).subtables[other])
  }

  @subtables[subtable].resize(shape.rows_of(subtable), @seed)
  @shape = shape
  proof resizing_keeps_entries(old self, self, subtable)
}

// The claims above are written in these terms, which are never compiled.

// Many Positions name the same slot, but it has only one Cell.
pub spec data Cell { place: Place, slot: Slot }

pub spec fn Store.cell<K, V: Any>(self, at: Position) -> Cell {
  Cell { place: @shape.place(at.bucket), slot: at.slot }
}

// The entry in a slot, or none if it's empty or there's no such slot.
pub spec fn Store.held<K, V: Any>(self, cell: Cell) -> Entry<K, V>? {
  opaque

  subtable = @subtables[cell.place.subtable]
  if not (0 <= cell.place.row < subtable.rows()) { return none }
  entry = subtable.entry(cell.place.row, cell.slot)
  if entry.tag == tags.empty { none } else { entry }
}

pub spec fn Store.count(self, which: Which<K, V>) -> Int {
  opaque

  claim result >= 0

  @subtables.sum(subtable => subtable.count(which))
}

// Whether the key is in just one slot and has this value, or is in no slot if that's none.
pub spec fn Store.maps(self, key: K, value: V?) -> Bool {
  @count(:with_key(key)) == (if value is none { 0 } else { 1 }) and every other: V {
    @count(:exactly(key, other)) == if identical(value, some(other)) { 1 } else { 0 }
  }
}

// A plain lookup, which goes through the key's 24 slots and ignores the tags.
pub spec fn Store.value_of(self, key: K) -> V? {
  opaque

  lane =
    try range_list(0, 24).first_where(lane => @has_key_in(@cell_of_lane(@hash_of(key), lane), key))
  @held(@cell_of_lane(@hash_of(key), lane))?.value
}

spec fn Store.cell_of_lane(self, hash: Hash, lane: Int) -> Cell {
  Cell { place: @shape.place(hash.bucket((lane / 8).clamp(0, 2))), slot: lane.floor_mod(8) }
}

pub spec fn Store.has_key_in(self, cell: Cell, key: K) -> Bool {
  @held(cell) is some(entry) and identical(entry.key, key)
}

pub spec fn Store.is_home(self, key: K, place: Place, tag: u8) -> Bool {
  @shape.is_home(Hash(key.slot_hash(@seed)), place, tag)
}

// Whether every entry is where a lookup of its key would find it.
pub spec fn Store.is_sound(self) -> Bool {
  opaque

  every cell: Cell {
    if @held(cell) is some(entry) { @is_home(entry.key, cell.place, entry.tag) }
  }
}

pub spec fn Store.has_no_key_twice(self) -> Bool {
  every key: K { @count(:with_key(key)) <= 1 }
}

// Whether this hash has the candidates of the slot's key, with the slot's own bucket first.
pub spec fn Store.are_candidates(self, hash: Hash, cell: Cell) -> Bool {
  if @held(cell) is some(entry) {
    @shape.is_alike(hash, @hash_of(entry.key).starting_at(entry.tag))
      and @shape.place(hash.bucket(0)) == cell.place
      and every choice in 0..candidate_count {
        @is_home(entry.key, @shape.place(hash.bucket(choice)), hash.tag(choice))
      }
  }
}

// Whether a slot has an entry that belongs in this place too, if it's given this tag.
pub spec fn Store.may_move(self, from: Cell, to: Place, tag: u8) -> Bool {
  if @is_sound() { @held(from) is some(entry) and @is_home(entry.key, to, tag) }
}

// Whether nothing has changed but what the slots hold.
pub spec fn Store.has_frame_of(self, before: Store<K, V>) -> Bool {
  @shape == before.shape and @seed == before.seed
}

pub spec fn Store.differs_only_in(self, before: Store<K, V>, subtable: u8) -> Bool {
  @has_frame_of(before) and every other in 0..subtable_count {
    other == subtable or identical(@subtables[other], before.subtables[other])
  }
}

pub spec fn Store.differs_only_at(self, before: Store<K, V>, changed: Cell) -> Bool {
  @has_frame_of(before)
    and every cell: Cell { cell == changed or identical(@held(cell), before.held(cell)) }
}

// Whether a slot has been given this value, and nothing else has changed.
pub spec fn Store.changes_value_at(self, before: Store<K, V>, at: Position, value: V) -> Bool {
  Place { subtable, row } = @shape.place(at.bucket)
  (was, now) = (before.subtables[subtable], @subtables[subtable])
  @differs_only_in(before, subtable)
    and now.differs_only_at(was, row, at.slot)
    and identical(now.entry(row, at.slot), Entry { ..was.entry(row, at.slot), value })
}

// Whether a slot has been given this entry, and nothing else has changed, not even a blank. The
// prover doesn't work that out from the code if the values have a cleanup.
pub spec fn Store.is_filled_from(
  self,
  before: Store<K, V>,
  at: Position,
  entry: Entry<K, V>,
) -> Bool {
  opaque

  Place { subtable, row } = @shape.place(at.bucket)
  (was, now) = (before.subtables[subtable], @subtables[subtable])
  @differs_only_in(before, subtable)
    and now.differs_only_at(was, row, at.slot)
    and identical(now.entry(row, at.slot), entry)
    and now.vacancies == was.vacancies - 1
}

// Whether one key's value has gone from `was` to `now`, where none means that the key is absent,
// and every other entry has been kept.
pub spec fn Store.changes_key(self, before: Store<K, V>, key: K, was: V?, now: V?) -> Bool {
  @seed == before.seed and @is_sound() and every which: Which<K, V> {
    @count(which) == before.count(which) - which.count_of(key, was) + which.count_of(key, now)
  }
}

// Whether a store that was sound still is, and has lost, doubled and changed no entry.
pub spec fn Store.keeps_entries_of(self, before: Store<K, V>) -> Bool {
  @seed == before.seed
    and if before.is_sound() {
      @is_sound() and every which: Which<K, V> { @count(which) == before.count(which) }
    }
}

// The same, and no subtable has been resized.
pub spec fn Store.rearranges(self, before: Store<K, V>) -> Bool {
  @has_frame_of(before) and @keeps_entries_of(before)
}

// Whether these entries have gone, no key has come, and a store that was sound still is.
pub spec fn Store.has_some_keys_of(self, before: Store<K, V>, removed: Removed) -> Bool {
  @has_frame_of(before)
    and @count(:all) == before.count(:all) - removed.entries
    and @count(:key_bytes) == before.count(:key_bytes) - removed.key_bytes
    and (every key: K { @count(:with_key(key)) <= before.count(:with_key(key)) })
    and if before.is_sound() { @is_sound() }
}

pub spec fn Store.real_rows(self) -> Int { @subtables.sum(subtable => subtable.rows()) }

// Whether a candidate's first slots all have keys with this very hash.
spec fn Store.is_filled_by<K, V: Any>(self, hash: Hash, choice: hashes.Choice, slots: Int) -> Bool {
  every slot in 0..slots_per_bucket {
    at = Position { bucket: hash.bucket(choice), slot }
    if slot < slots { @tag(at) != tags.empty and @hash_of(@key(at)) == hash }
  }
}
