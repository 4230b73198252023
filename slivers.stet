// A hash map that grows by slivers, so that its memory stays close to what its entries need.
//
// Its slots are split among 256 subtables, and each key may live in any of three buckets, in three
// different subtables. It grows by doubling one subtable, which adds at most a 256th to its size.

pub module

import ./src/budgets { Budget }
import ./src/hashes { Hash, subtable_count }
import ./src/searches { Search }
import ./src/shapes
import ./src/spreading
import ./src/stores { Position, Store }
import ./src/subtables { Entry }
import ./src/targets { Band }
import ./src/texts
import ./src/thinning
import ./src/traits

part src/proofs/slivers

pub trait Storable = traits.Storable
pub trait Hashable = traits.Hashable
pub type Percent = targets.Percent

// Callers have no use for these two, but a signature with Text keys counts as exposing them.
pub type PackedText = texts.PackedText
pub type TextProbe = texts.TextProbe

pub data Options {
  // The target for spare space. With 5, the map keeps at most 105 slots for every 100 entries. A
  // lower target makes adding a key slower, and has no effect on lookups.
  spare_percent: Percent = 5,

  // How far past the target the map may grow when a search finds no room. It keeps a poor hash from
  // using up the machine's memory. With the defaults, the limit is 130 slots for every 100 entries.
  overshoot_percent: Percent = 25,

  // Chooses where each key goes.
  seed: u64 = 0,
} where spare_percent + overshoot_percent > 0, "a map with no spare space at all could never grow"

// It's unique because a silent copy of a huge map would be the very spike that it's meant to avoid.
pub unique type SliverMap<K: Hashable, V: Storable> {
  options: Options,
  store: Store<K.Stored, V>,
  search: Search,
  pub readonly size: Size,
  band: Band,
  budget: Budget,

  // How many times a subtable has doubled ahead of the target, because a search found no room.
  pub readonly early_growths: Int,

  // Early growth shows that the room is needed, so the map then keeps it while it has more entries
  // than this. Counting removals wouldn't do, since they might all be of one key.
  keeps_room_above: Int?,

  // After a shrink has found no room, the next one waits for this many removals.
  shrink_delay: Int,

  // The sum of the hashes of all the keys that were ever added, which is only for `shuffle`.
  added_hashes: u64,
}
  claim @band == targets.band(@store.shape, @options.spare_percent)
  claim @budget.table_bytes == bytes_for<K, V>(@store.shape.rows())

  // There's always room for the next halving's copy, so a ceiling never keeps a map from shrinking.
  claim @budget.has_room_for(@bytes_to_halve())

  // This also covers any method that's added later. The two that lend a value are in proved.stet.
  claim every pub method except [get, get_or_insert] {
    @grew_fairly_from(old self) and if (old self).is_valid() { @is_valid() }
  }

  claim every pub method except [get, get_or_insert, set_ceiling, lift_ceiling] {
    @budget.keeps_ceiling_of(old @budget)
  }

// A subtable only doubles for a key that's being added, and only early after a search for its room.
claim never uses Store.grow except [SliverMap.grow_on_target, SliverMap.grow_early]
claim never uses SliverMap.grow_on_target except [SliverMap.admit, SliverMap.admit_in_place_of]
claim never uses SliverMap.grow_early except [SliverMap.make_room, SliverMap.admit_in_place_of]

// Once a map is made, only its `grow` and `shrink` make a subtable, so the peak counts each one.
claim never uses subtables.Subtable.new except [Store.new, Store.reshape]
claim never uses Store.reshape except [SliverMap.grow, SliverMap.shrink]

// What `put` did. `grew_early` means that it added the entry, but had to grow ahead of the target
// first. It holds the number of subtables that were doubled for that.
pub type Put<V> = added | grew_early(Int) | replaced(V)

// What `rename` did. `absent` means that the old key wasn't in the map. `displaced` means that the
// entry was renamed, and holds the value that the new key had before.
pub type Rename<V> = absent | renamed | displaced(V)

// The bytes are all that the map itself asks the heap for, and what its keys point to. They leave
// out what values point to, such as the items of a List, and any spare capacity inside a key of the
// caller's own type.
pub data Memory {
  slots: Int,
  bytes: Int,

  // This includes the moments when a subtable was being copied.
  peak_bytes: Int,
}

// Why a new key was refused. The map still has all of its other entries.
pub type NoRoom = too_many_with_same_hash | overshoot_reached | ceiling_reached

NoRoom is Shown {
  fn text(self) -> LogLine {
    match self {
      :too_many_with_same_hash => "the map already has 24 keys with this key's hash"
      :overshoot_reached => "there's no room for the key, and growing would pass overshoot_percent"
      :ceiling_reached => "there's no room for the key under the map's ceiling"
    }
  }
}

// An entry that `put_or_hand_back` didn't add, just as it was given.
pub data Refused<K: Owned, V: Owned> { reason: NoRoom, key: K, value: V }

Refused<K: Owned, V: Owned> is Shown {
  fn text(self) -> LogLine { "{@reason}" }
}

// Why a ceiling was rejected. `least` is the lowest that the map would accept.
pub data CeilingTooLow { least: Int }

CeilingTooLow is Shown {
  fn text(self) -> LogLine { "the map needs a ceiling of at least {@least} bytes" }
}

pub fn SliverMap.new(options: Options = Options {}) -> SliverMap<K, V> {
  claim result.size == 0 and result.early_growths == 0 and result.options == options
  claim result.ceiling() is none and result.budget.peak_bytes == result.budget.bytes()
  claim if traits.is_lawful<K>(options.seed) { result.is_valid() } by { starts_empty(result) }
  claim every key: K { result.value_of(key) is none }

  SliverMap {
    options,
    store: Store.new(options.seed),
    search: Search.new(),
    size: 0,
    band: targets.band(shapes.smallest, options.spare_percent),
    budget: Budget.new(fixed_bytes + subtable_bytes<K, V>(shapes.smallest.rows())),
    early_growths: 0,
    keeps_room_above: none,
    shrink_delay: 0,
    added_hashes: 0,
  }
}

inline fn SliverMap.probe<K, V: Any>(self, key: K) -> (Hash, ProbeOf<K, K.Stored>) {
  (unmixed, probe) = K.Stored.probe(key, @store.seed)
  (Hash(unmixed), probe)
}

type ProbeOf<K, Form: traits.KeyForm<K>> = Form.Probe

// `hash` and `probe` are the key's.
inline fn SliverMap.find(self, key: K, hash: Hash, probe: ProbeOf<K, K.Stored>) -> Position? {
  proved require identical((hash, probe), @probe(key))
  claim if @is_valid() { @is_at(key, result) } by { found_is_value(self, key, result) }

  proof lawful_key(self, key)
  @store.find(hash, traits.WantedKey<K, K.Stored> { key, probe })
}

inline fn find_by_str<V: Storable>(
  map: SliverMap<Text, V>,
  key: Str,
  probe: TextProbe,
) -> Position? {
  proved require identical(probe, TextProbe(key, map.store.seed))
  claim if map.is_valid() { map.is_at(key, result) } by { found_is_value(map, key, result) }

  map.store.find(Hash(probe.hash), texts.WantedStr { text: key, probe })
}

// Returns the value itself and not a copy, so `if edit map.get(key) is some(value)` can change it.
pub inline fn SliverMap.get(self, key: K) -> edit V? {
  (hash, probe) = @probe(key)
  @store.value(try @find(key, hash, probe))
}

pub inline fn SliverMap.has(self, key: K) -> Bool {
  claim if @is_valid() { result == (@value_of(key) is not none) }

  (hash, probe) = @probe(key)
  @find(key, hash, probe) is not none
}

// Looks up a Text key by a Str. `get` accepts one too, but has to copy it into a Text first.
pub inline fn get_by_str<V: Storable>(map: SliverMap<Text, V>, key: Str) -> edit V? {
  map.store.value(try find_by_str(map, key, TextProbe(key, map.store.seed)))
}

// Adds an entry, or replaces the value of the one that has this key.
pub inline fn SliverMap.put(edit self, take key: K, take value: V) -> ignorable Put<V>
    fails NoRoom {
  spec earlier = (old self).value_of(old key)

  claim if (old self).is_valid() and succeeds {
    @is_update_of(old self, key, some(value))
      and identical(earlier, if result is :replaced(replaced) { some(replaced) } else { none })
  }

  // Only a new key is ever refused, and then every entry is still there.
  claim if (old self).is_valid() and fails { earlier is none and @has_entries_of(old self) } by {
    no_key_changed(old self, self)
  }

  // The result says how many doublings were early.
  claim if succeeds {
    early = @early_growths - old @early_growths
    if result is :grew_early(count) { count == early and count > 0 } else { early == 0 }
  }

  claim if fails :overshoot_reached { not @may_overshoot() }
  claim if fails :ceiling_reached { @ceiling_shuts_out(key) }

  @put_or_hand_back(key, value) catch refused { fail refused.reason }
}

// Is `put`, but a refusal holds the key and the value, so the caller needn't copy them first.
pub inline fn SliverMap.put_or_hand_back(edit self, take key: K, take value: V) -> ignorable Put<V>
    fails Refused<K, V> {
  spec earlier = (old self).value_of(old key)

  claim if (old self).is_valid() and succeeds {
    @is_update_of(old self, key, some(value))
      and identical(earlier, if result is :replaced(replaced) { some(replaced) } else { none })
  }

  // Only a new key is ever refused, and then every entry is still there.
  claim if (old self).is_valid() and fails { earlier is none and @has_entries_of(old self) } by {
    no_key_changed(old self, self)
  }

  // The result says how many doublings were early.
  claim if succeeds {
    early = @early_growths - old @early_growths
    if result is :grew_early(count) { count == early and count > 0 } else { early == 0 }
  }

  claim if fails refused {
    identical(refused.key, key)
      and identical(refused.value, value)
      and if refused.reason is :overshoot_reached { not @may_overshoot() }
  }

  claim if fails refused and refused.reason is :ceiling_reached { @ceiling_shuts_out(key) }

  (hash, probe) = @probe(key)

  // A new key often has to move another, which would otherwise mean a second wait for memory.
  @store.prefetch(hash.bucket(0))
  if @find(key, hash, probe) is some(position) {
    replaced = @store.replace_value(position, value)
    proof value_was_replaced(old self, self, old key, position, old value)
    return :replaced(replaced)
  }

  earlier_growths = @early_growths
  position = @admit(hash, K.Stored.bytes_once_packed(key)) catch reason {
    fail Refused { reason, key, value }
  }

  @add(position, hash, K.Stored.pack(key, probe), value)
  proof one_key_changed(old self, self, old key, some(old value))
  if @early_growths == earlier_growths {
    :added
  } else {
    :grew_early(@early_growths - earlier_growths)
  }
}

// Returns the key's value, after adding this one if the key is new. So counting is
// `counts.get_or_insert(key, 0) += 1`. If it grows early, `early_growths` shows that.
pub inline fn SliverMap.get_or_insert(edit self, take key: K, take value: V) -> edit V
    fails NoRoom {
  position = @find_or_add(key, value)
  @store.value(position)
}

inline fn SliverMap.find_or_add(edit self, take key: K, take value: V) -> Position fails NoRoom {
  spec earlier = (old self).value_of(old key)

  claim if (old self).is_valid() and succeeds {
    @is_update_of(old self, key, some(earlier else value)) and @is_at(key, result)
  }

  claim if (old self).is_valid() and fails { earlier is none and @has_entries_of(old self) } by {
    no_key_changed(old self, self)
  }

  claim @grew_fairly_from(old self) and @budget.keeps_ceiling_of(old @budget)
  claim if fails :ceiling_reached { @ceiling_shuts_out(key) }

  (hash, probe) = @probe(key)
  @store.prefetch_candidates(hash)
  if @find(key, hash, probe) is some(position) { return position }
  position = @admit(hash, K.Stored.bytes_once_packed(key))
  @add(position, hash, K.Stored.pack(key, probe), value)
  proof key_was_added(old self, self, old key, old value, position)
  position
}

// Is `get_or_insert` for Text keys. It only copies the Str into a Text if it's both new and long.
pub inline fn get_or_insert_by_str<V: Storable>(
  edit map: SliverMap<Text, V>,
  key: Str,
  take value: V,
) -> edit V fails NoRoom {
  position = find_or_add_by_str(edit map, key, value)
  map.store.value(position)
}

inline fn find_or_add_by_str<V: Storable>(
  edit map: SliverMap<Text, V>,
  key: Str,
  take value: V,
) -> Position fails NoRoom {
  spec earlier = (old map).value_of(key)

  claim if (old map).is_valid() and succeeds {
    map.is_update_of(old map, key, some(earlier else value)) and map.is_at(key, result)
  }

  claim if (old map).is_valid() and fails { earlier is none and map.has_entries_of(old map) } by {
    no_key_changed(old map, map)
  }

  claim map.grew_fairly_from(old map) and map.budget.keeps_ceiling_of(old map.budget)
  claim if fails :ceiling_reached { map.ceiling_shuts_out(key) }

  probe = TextProbe(key, map.store.seed)
  if find_by_str(map, key, probe) is some(position) { return position }
  proof lawful_key(map, key)
  hash = Hash(probe.hash)
  position = map.admit(hash, texts.packed_bytes(key))
  map.add(position, hash, probe.pack(key), value)
  proof key_was_added(old map, map, key, old value, position)
  position
}

// Returns an empty slot for a new key that points to this many bytes. The usual case is kept short,
// since the fewer instructions a call takes, the more calls the processor can overlap while it
// waits for memory.
inline fn SliverMap.admit(edit self, hash: Hash, key_bytes: Size) -> Position fails NoRoom {
  claim @store.keeps_entries_of(old @store)
  claim if succeeds {
    hash.has_candidate(result.bucket) and @has_room_for_key(key_bytes)
  }

  // Growth that isn't reported leaves the map within its target.
  claim if @early_growths == old @early_growths and @store.shape != old @store.shape {
    100 * @store.shape.slots() <= (100 + @options.spare_percent) * @size
  }

  // It doubles one subtable as soon as the target and the ceiling allow, and counts any others as
  // early. All of that holds for a key that's then refused, too.
  claim @grew_fairly_from(old self)
  claim @uncounted_doublings_since(old self) == Int((old self).is_due_to_grow(key_bytes))
  claim if fails :overshoot_reached { not @may_overshoot() }
  claim if fails :too_many_with_same_hash { @store.is_saturated(hash) }

  // A key whose own bytes don't fit is refused at once. Any other refusal follows a failed search.
  claim if not (old self).has_room_for_key(key_bytes) {
    fails :ceiling_reached and identical(self, old self)
  } else if fails reason {
    @is_out_of_room(hash, key_bytes, reason)
  }

  claim @budget.keeps_ceiling_of(old @budget) and @budget.key_bytes == old @budget.key_bytes

  // A key that fits and has a hole waiting for it is accepted, with no early growth.
  claim if (old self).has_room_for_key(key_bytes)
      and not (old self).is_due_to_grow(key_bytes)
      and not (old @store).is_crowded(hash) {
    succeeds and @early_growths == old @early_growths
  }

  if key_bytes > 0 and not @fits_key(key_bytes) { fail :ceiling_reached }
  @grow_on_target(@size, key_bytes)

  // That's the only doubling that goes uncounted, since a search's are all early.
  prove @uncounted_doublings_since(old self) == Int((old self).is_due_to_grow(key_bytes))
  @store.vacancy(hash) else @make_room(hash, key_bytes)
}

// Doubles a subtable for a new key that joins this many entries, if the target and the ceiling
// allow. Returns whether it did.
inline fn SliverMap.grow_on_target(edit self, entries: Size, key_bytes: Size) -> ignorable Bool {
  claim result
    == (targets.is_time_to_grow(old @store.shape, entries, @options.spare_percent)
      and (old self).has_room_to_double(key_bytes))

  is_due = entries >= @band.grows_from
    and targets.is_time_to_grow(@store.shape, entries, @options.spare_percent)
    and @fits_doubling(key_bytes)
  if is_due {
    @grow(key_bytes)
    @keeps_room_above = none
  }

  is_due
}

// Adds an entry whose key isn't in the map, in the slot that `admit` returned for it.
inline fn SliverMap.add(edit self, at: Position, hash: Hash, take key: K.Stored, take value: V) {
  proved require hash.has_candidate(at.bucket) and @has_room_for_key(key.pointed_to_bytes())
  claim @size == old @size + 1 and @store.shape == old @store.shape
  claim @budget.key_bytes == old @budget.key_bytes + key.pointed_to_bytes()
  claim @budget.peak_bytes == max(old @budget.peak_bytes, @budget.bytes())
  claim if (old @store).is_sound() and hash == (old @store).hash_of(key) {
    @store.changes_key(old @store, key, none, some(value))
      and @store.has_key_in(@store.cell(at), key)
  }

  @budget.add_key(key.pointed_to_bytes())
  proof stores.candidate_is_home(@store.shape, hash, at.bucket)
  @store.fill(at, Entry { tag: hash.tag_in(at.bucket), key, value })
  @size += 1
  @added_hashes +%= hash.bits
}

// Doubles a subtable for a new key that points to this many bytes.
fn SliverMap.grow(edit self, key_bytes: Size) {
  proved require @has_room_to_double(key_bytes)
  claim @store.keeps_entries_of(old @store) and @store.shape == (old @store.shape).grown()
  claim @counted_copy(old self, (old @store.shape).next_to_double())
  claim @store.shape.is_a_sliver_more_than(old @store.shape)
  claim @budget.keeps_ceiling_of(old @budget) and @budget.key_bytes == old @budget.key_bytes
  claim @has_room_for_key(key_bytes)

  @budget.replace_subtable(old_bytes: @sliver_bytes(), new_bytes: 2 * @sliver_bytes())
  @store.grow()
  proof doubling_adds_a_sliver<K, V>(old @store.shape, @store.shape)
  spreading.spread_room(edit @store)
  @band = targets.band(@store.shape, @options.spare_percent)
}

// Frees a slot for a key whose candidate buckets are all full.
simd fn SliverMap.make_room(edit self, hash: Hash, key_bytes: Size) -> Position fails NoRoom {
  proved require @store.is_crowded(hash) and @has_room_for_key(key_bytes)
  claim never uses Store.grow except [SliverMap.grow_early]
  claim @store.keeps_entries_of(old @store)
  claim if succeeds {
    hash.has_candidate(result.bucket) and @has_room_for_key(key_bytes)
  }

  claim @early_growths >= old @early_growths
  claim @early_growths > old @early_growths or @store.shape == old @store.shape
  claim @uncounted_doublings_since(old self) == 0 and @grew_fairly_from(old self)
  claim @budget.keeps_ceiling_of(old @budget) and @budget.key_bytes == old @budget.key_bytes
  claim if fails reason { @is_out_of_room(hash, key_bytes, reason) }

  loop {
    invariant @budget.keeps_ceiling_of(old @budget) and @budget.key_bytes == old @budget.key_bytes
    invariant @store.keeps_entries_of(old @store)
    invariant @store.is_crowded(hash) and @has_room_for_key(key_bytes)
    invariant @uncounted_doublings_since(old self) == 0 and @grew_fairly_from(old self)

    if @search.make_room(edit @store, hash) is some(position) { return position }
    @grow_early(hash, key_bytes)
    if @store.vacancy(hash) is some(position) { return position }
  }
}

fn SliverMap.grow_early(edit self, hash: Hash, key_bytes: Size) fails NoRoom {
  // The map only grows early, or refuses a key whose bytes fit, if the key's buckets are all full,
  // and so is every bucket that one of their entries could move to.
  proved require @store.is_crowded(hash) and searches.is_stuck(@store, hash)
  claim @store.keeps_entries_of(old @store) and @uncounted_doublings_since(old self) == 0
  claim @budget.keeps_ceiling_of(old @budget) and @budget.key_bytes == old @budget.key_bytes
  claim if succeeds {
    @early_growths == old @early_growths + 1
      and @grew_fairly_from(old self)
      and @has_room_for_key(key_bytes)
  } else {
    identical(self, old self)
  }

  claim if fails reason { @is_out_of_room(hash, key_bytes, reason) }

  if @store.is_saturated(hash) { fail :too_many_with_same_hash }
  Options { spare_percent, overshoot_percent, .. } = @options
  if not targets.may_grow_early(@store.shape, @size, spare_percent, overshoot_percent) {
    fail :overshoot_reached
  }

  if not @fits_doubling(key_bytes) { fail :ceiling_reached }
  @grow(key_bytes)
  @early_growths += 1
  @keeps_room_above = max(@size - @store.shape.sliver(), 0)
}

// Removes an entry and returns its value, or returns none if the key isn't there.
pub inline fn SliverMap.remove(edit self, key: K) -> ignorable V? {
  claim if (old self).is_valid() {
    identical(result, (old self).value_of(key)) and @is_update_of(old self, key, none)
  }

  (hash, probe) = @probe(key)
  @store.prefetch_candidates(hash)
  value = @take_out(try @find(key, hash, probe))
  @shrink_after_one()
  proof one_key_changed(old self, self, key, none)
  value
}

// Removes the entry in this slot, and moves no other. Its key is freed here, so that it's gone
// before any halving, whose copy is counted without it.
inline fn SliverMap.take_out(edit self, at: Position) -> V {
  entry = @store.vacate(at)
  @size -= 1
  @budget.remove_keys(entry.key.pointed_to_bytes())
  entry.value
}

inline fn SliverMap.shrink_after_one(edit self) {
  if @size < @band.shrinks_below or @shrink_delay > 0 { @shrink_after(removals: 1) }
}

// Moves the old key's value to the new key, with no copy. If the new key is already there, its
// stored key stays. Otherwise it may be refused, and then the entry keeps its old key. If the map
// grows early, `early_growths` shows that.
pub inline fn SliverMap.rename(edit self, old_key: K, take new_key: K) -> ignorable Rename<V>
    fails NoRoom {
  spec moved = (old self).value_of(old_key)
  spec earlier = (old self).value_of(old new_key)
  spec is_same_key = identical(old_key, old new_key)
  spec added_bytes = (old self).bytes_added_by_renaming(old_key, old new_key)

  // The new key gets exactly the old key's value, and no other key's entry changes.
  claim if (old self).is_valid() and succeeds and moved is not none {
    identical(@value_of(new_key), moved)
  }

  claim if (old self).is_valid() {
    every other: K {
      identical(other, old_key)
        or identical(other, new_key)
        or identical(@value_of(other), (old self).value_of(other))
    }
  }

  // The result says which of these happened.
  claim if (old self).is_valid() {
    if moved is none {
      succeeds and result is :absent and identical(self, old self)
    } else if is_same_key {
      succeeds and result is :renamed and identical(self, old self)
    } else if earlier is some(value) {
      succeeds
        and result is :displaced(displaced)
        and identical(displaced, value)
        and @value_of(old_key) is none
        and @size == old @size - 1
    } else if succeeds {
      result is :renamed and @value_of(old_key) is none and @size == old @size
    } else {
      @has_entries_of(old self)
    }
  }

  // A new key is refused just as a put's is, but needs room only for the bytes that it adds.
  claim if (old self).is_valid() and fails reason {
    if (old self).has_room_for_key(added_bytes) {
      @is_out_of_room(@probe(new_key).0, added_bytes, reason)
    } else {
      reason is :ceiling_reached and identical(self, old self)
    }
  }

  // The two keys are never in the peak together. `grow` says what a doubling adds to it.
  claim if succeeds
      and result is :renamed
      and @store.shape.doublings() == (old @store.shape).doublings() {
    @budget.peak_bytes == max(old @budget.peak_bytes, @budget.bytes())
  }

  (old_hash, old_probe) = @probe(old_key)
  (hash, probe) = @probe(new_key)
  @store.prefetch_candidates(old_hash)
  @store.prefetch(hash.bucket(0))
  from = @find(old_key, old_hash, old_probe) else return :absent
  if old_key == new_key { return :renamed }

  if @find(new_key, hash, probe) is some(position) {
    value = @take_out(from)
    spec (removed, moving) = (self, value)
    proof one_key_changed(old self, self, old_key, none)
    proof if (old self).is_valid() { found_is_value(self, new_key, position) }
    displaced = @store.replace_value(position, value)
    spec replaced = self
    proof value_was_replaced(removed, self, new_key, position, moving)
    @shrink_after_one()
    proof no_key_changed(replaced, self)
    return :displaced(displaced)
  }

  prove if @is_valid() { identical(@store.key(from), @form_of(old_key)) }
  (position, value) = @admit_in_place_of(old_key, from, hash, K.Stored.bytes_once_packed(new_key))
  spec (removed, moving) = (self, value)
  @add(position, hash, K.Stored.pack(new_key, probe), value)
  proof one_key_changed(removed, self, old new_key, some(moving))
  :renamed
}

// Is `admit` for a new key that may use the slot and the bytes of the old key, which is `at` there.
// It removes that entry and returns its value too. The entry is in the map whenever a subtable
// doubles, since its slot could otherwise be taken, and a refusal would then lose it.
simd fn SliverMap.admit_in_place_of(
  edit self,
  old_key: K,
  at: Position,
  hash: Hash,
  key_bytes: Size,
) -> (Position, V) fails NoRoom {
  spec more_bytes = max(key_bytes - (old @store).key(at).pointed_to_bytes(), 0)
  spec is_due = targets.is_time_to_grow(
    old @store.shape,
    max(old @size - 1, 0),
    old @options.spare_percent,
  ) and (old self).has_room_to_double(more_bytes)

  proved require if @is_valid() { @is_at(old_key, at) }
  claim if (old self).is_valid() {
    if succeeds {
      @is_update_of(old self, old_key, none)
        and identical((old self).value_of(old_key), some(result.1))
    } else {
      @has_entries_of(old self)
    }
  }

  claim if succeeds {
    hash.has_candidate(result.0.bucket) and @has_room_for_key(key_bytes)
  }

  claim @grew_fairly_from(old self) and @budget.keeps_ceiling_of(old @budget)
  claim @store.seed == old @store.seed and @uncounted_doublings_since(old self) == Int(is_due)
  claim @store.shape.doublings() > (old @store.shape).doublings()
    or @budget.peak_bytes == old @budget.peak_bytes
  claim if not (old self).has_room_for_key(more_bytes) {
    fails :ceiling_reached and identical(self, old self)
  } else if fails reason {
    @is_out_of_room(hash, more_bytes, reason)
  }

  old_bytes = @store.key(at).pointed_to_bytes()
  added_bytes: Size = max(key_bytes - old_bytes, 0)
  if added_bytes > 0 and not @fits_key(added_bytes) { fail :ceiling_reached }

  var from = if @grow_on_target(@size - 1, added_bytes) { @locate(old_key) } else { at }
  proof no_key_changed(old self, self)
  loop {
    invariant @store.keeps_entries_of(old @store) and @size == old @size
    invariant if (old self).is_valid() { @has_entries_of(old self) and @is_at(old_key, from) }
    invariant @budget.keeps_ceiling_of(old @budget) and @budget.key_bytes == old @budget.key_bytes
    invariant @has_room_for_key(added_bytes) and @grew_fairly_from(old self)
    invariant @uncounted_doublings_since(old self) == Int(is_due)
    invariant @store.shape.doublings() > (old @store.shape).doublings()
      or @budget.peak_bytes == old @budget.peak_bytes
    invariant SliverMap.grow_early.calls.size <= Search.make_room.calls.size

    if @search.trade_slot(edit @store, from, hash) is some(traded) {
      @size -= 1
      @budget.remove_keys(old_bytes)
      prove if (old self).is_valid() {
        @store.changes_key(old @store, @form_of(old_key), (old self).value_of(old_key), none)
      }

      proof key_was_taken_out(old self, self, old_key, at, old_bytes)
      return traded
    }

    proof no_key_changed(old self, self)
    @grow_early(hash, added_bytes)
    proof no_key_changed(old self, self)
    from = @locate(old_key)
  }
}

// Finds a key again, after a doubling may have moved it.
fn SliverMap.locate(self, key: K) -> Position {
  claim if @is_valid() { @is_at(key, result) }

  (hash, probe) = @probe(key)
  @find(key, hash, probe) else panic("a key was lost in a doubling")
}

// Lets `keep` change each value, and removes the entries for which it returns false.
pub fn SliverMap.retain(edit self, keep: fn(K, edit V) -> Bool) {
  // Whatever `keep` does, no key is added or doubled, and those that are left can still be found.
  claim if (old self).is_valid() { @is_valid() }
  claim if (old self).is_valid() {
    every key: K {
      if (old self).value_of(key) is none { @value_of(key) is none }
    }
  } by {
    absent_keys_stay_absent(old self, self)
  }

  var scratch = K.blank()
  removed = @store.retain(@shuffle(), (stored, edit value) => {
    stored.unpack(edit scratch)
    keep(stored.lend(scratch), edit value)
  })

  @size -= removed.entries
  @budget.remove_keys(removed.key_bytes)
  if removed.entries > 0 { @shrink_after(removed.entries) }
}

// Halves subtables, one after another, until the map is back at its target.
fn SliverMap.shrink_after(edit self, removals: Size) {
  claim @store.keeps_entries_of(old @store)
  claim @store.shape.doublings() <= (old @store.shape).doublings()
  claim @budget.keeps_ceiling_of(old @budget) and @budget.key_bytes == old @budget.key_bytes

  // Only a search that failed can leave it too large, whatever the ceiling is.
  claim if targets.is_time_to_shrink(@store.shape, @size, @options.spare_percent) {
    @keeps_room_above is not none or @shrink_delay != 0
  }

  @shrink_delay = max(@shrink_delay - removals, 0)
  if @keeps_room_above is some(size) and @size > size { return }
  @keeps_room_above = none
  while @shrink_delay == 0
      and targets.is_time_to_shrink(@store.shape, @size, @options.spare_percent) {
    if thinning.thin_out(edit @store, edit @search) {
      @shrink()
    } else {
      // The wait has to end before the entries run out. There are some, or there'd have been room.
      @shrink_delay = min(@store.shape.sliver(), @size.ceil_div(2))
    }
  }
}

fn SliverMap.shrink(edit self) {
  claim @store.keeps_entries_of(old @store)
  claim @store.shape.doublings() == (old @store.shape).doublings() - 1
  claim @counted_copy(old self, (old @store.shape).last_doubled())
  claim @budget.keeps_ceiling_of(old @budget) and @budget.key_bytes == old @budget.key_bytes

  @budget.replace_subtable(old_bytes: 2 * @halving_bytes(), new_bytes: @halving_bytes())
  @store.shrink()
  proof doubling_adds_a_sliver<K, V>(@store.shape, old @store.shape)
  @band = targets.band(@store.shape, @options.spare_percent)
}

// Calls `visit` with each entry, in no particular order. It stops at the first call that fails.
pub fn SliverMap.each<K: Hashable, V: Storable, E>(self, visit: fn(K, V) fails E) fails E {
  var scratch = K.blank()
  @store.each(@shuffle(), (stored, value) => {
    stored.unpack(edit scratch)
    visit(stored.lend(scratch), value)
  })
}

// Chooses the order of `each` and `retain`, which has to change whenever the keys do. Otherwise a
// caller that keeps dropping the first entries would always empty the same buckets. The rest would
// fill with keys that have no way into those, until no search could find room.
fn SliverMap.shuffle(self) -> u64 { @added_hashes +% u64(@size) }

pub fn SliverMap.memory(self) -> Memory {
  // The report is worked out from the shape, and agrees with the subtables that are really there.
  claim result.slots == 8 * @store.real_rows() by { stores.shape_counts_the_rows(@store) }
  claim result.bytes == bytes_for<K, V>(@store.real_rows()) + @budget.key_bytes
  claim if @is_valid() {
    result.bytes == bytes_for<K, V>(@store.real_rows()) + @store.count(:key_bytes)
  }

  claim result.peak_bytes == @budget.peak_bytes

  Memory { slots: @store.shape.slots(), bytes: @budget.bytes(), peak_bytes: @budget.peak_bytes }
}

// The most bytes that the map may take, or none if there's no limit.
pub fn SliverMap.ceiling(self) -> Int? { @budget.ceiling }

// Keeps the map's bytes within this many from now on, by refusing new keys that it has no room for.
// The ceiling has to leave room for the next halving's copy, or the map might never shrink.
pub fn SliverMap.set_ceiling(edit self, bytes: Int) fails CeilingTooLow {
  spec needed = (old @budget).bytes() + (old self).bytes_to_halve()

  claim if bytes < needed {
    fails too_low and too_low.least == needed and identical(self, old self)
  } else {
    succeeds and @ceiling() == bytes and @memory() == (old self).memory()
  }

  claim if (old self).ceiling() is some(earlier) and bytes >= earlier { succeeds }

  least = @budget.bytes() + @halving_bytes()
  if bytes < least { fail CeilingTooLow { least } }
  @budget.set_ceiling(bytes)
}

pub fn SliverMap.lift_ceiling(edit self) {
  claim @ceiling() is none and @memory() == (old self).memory()

  @budget.set_ceiling(none)
}

const fixed_bytes = subtable_count * subtables.header_bytes + searches.queue_bytes

fn subtable_bytes<K: Hashable, V: Storable>(rows: Size) -> Size {
  claim result == bytes_of_rows<K, V>(rows)

  rows * subtables.row_bytes<K.Stored, V>()
}

// The bytes of the subtable that's next to double.
fn SliverMap.sliver_bytes(self) -> Size { subtable_bytes<K, V>(@store.shape.small_rows) }

fn SliverMap.fits_key(self, key_bytes: Size) -> Bool {
  claim result == @has_room_for_key(key_bytes)

  @budget.fits(Int(key_bytes) + @halving_bytes())
}

fn SliverMap.fits_doubling(self, key_bytes: Size) -> Bool {
  claim result == @has_room_to_double(key_bytes)

  @budget.fits(2 * Int(@sliver_bytes()) + key_bytes)
}

// The bytes of the subtable that the next halving would make, or 0 if the map is at its smallest.
fn SliverMap.halving_bytes(self) -> Size {
  claim result == @bytes_to_halve()

  smaller = @store.shape.shrunk() else return 0
  subtable_bytes<K, V>(smaller.small_rows)
}

// A function that lends a place can't have claims, so these have them instead.
pub proof fn get_gives_the_value<K: Hashable, V: Storable>(map: SliverMap<K, V>, key: K) {
  claim if map.is_valid() { identical(map.get(key), map.value_of(key)) }
}

pub proof fn get_by_str_gives_the_value<V: Storable>(map: SliverMap<Text, V>, key: Text) {
  claim if map.is_valid() { identical(get_by_str(map, key), map.value_of(key)) }
}

// The claims above are written in these terms, which are never compiled.

// Whether each key is in just one slot, where a lookup would find it, and the map has counted them
// and their bytes. It's true of a new map if its type of key is lawful, and every call keeps it
// true.
pub spec fn SliverMap.is_valid(self) -> Bool {
  traits.is_lawful<K>(@store.seed)
    and @store.is_sound()
    and @store.has_no_key_twice()
    and @size == @store.count(:all)
    and @budget.key_bytes == @store.count(:key_bytes)
}

// What `get` returns for this key.
pub spec fn SliverMap.value_of(self, key: K) -> V? { @store.value_of(@form_of(key)) }

// Whether the map is valid, this key now has this value or is absent, and every other key has what
// it had before.
pub spec fn SliverMap.is_update_of(self, before: SliverMap<K, V>, key: K, value: V?) -> Bool {
  @is_valid()
    and @size == before.size - Int(before.value_of(key) is not none) + Int(value is not none)
    and every other: K {
      identical(
        @value_of(other),
        if identical(other, key) { value } else { before.value_of(other) },
      )
    }
}

// Whether the map is valid, and every key has what it had before.
pub spec fn SliverMap.has_entries_of(self, before: SliverMap<K, V>) -> Bool {
  @is_valid()
    and @size == before.size
    and every key: K { identical(@value_of(key), before.value_of(key)) }
}

// Whether all the growth since `before` has kept to the options. At most one doubling has gone
// uncounted, and the target allowed it. If any was early, the map is within its overshoot.
pub spec fn SliverMap.grew_fairly_from(self, before: SliverMap<K, V>) -> Bool {
  Options { spare_percent, overshoot_percent, .. } = @options
  was = before.store.shape
  early = @early_growths - before.early_growths
  uncounted = @uncounted_doublings_since(before)
  @options == before.options
    and early >= 0
    and uncounted <= 1
    and (uncounted <= 0
      or 100 * (was.slots() + was.sliver()) <= (100 + spare_percent) * before.size)
    and (early == 0
      or 100 * @store.shape.slots()
        <= (100 + spare_percent + overshoot_percent) * max(before.size, 2048))
}

spec fn SliverMap.uncounted_doublings_since(self, before: SliverMap<K, V>) -> Int {
  @store.shape.doublings()
    - before.store.shape.doublings()
    - (@early_growths - before.early_growths)
}

// Whether one more doubling would leave the map within its overshoot.
pub spec fn SliverMap.may_overshoot(self) -> Bool {
  targets.may_grow_early(@store.shape, @size, @options.spare_percent, @options.overshoot_percent)
}

spec fn SliverMap.form_of(self, key: K) -> K.Stored { traits.stored_form(key, @store.seed) }

// Whether the key is at this position, or is nowhere if that's none.
spec fn SliverMap.is_at(self, key: K, position: Position?) -> Bool {
  at = position else return @value_of(key) is none
  @store.held(@store.cell(at)) is some(entry)
    and identical(entry.key, @form_of(key))
    and identical(@value_of(key), some(entry.value))
    and identical(@store.value(at), entry.value)
}

// Whether a new key's bytes would leave room for the next halving's copy.
spec fn SliverMap.has_room_for_key(self, key_bytes: Int) -> Bool {
  @budget.has_room_for(key_bytes + @bytes_to_halve())
}

// Whether a doubled subtable and a new key's bytes both fit beside all that the map holds now.
spec fn SliverMap.has_room_to_double(self, key_bytes: Int) -> Bool {
  @budget.has_room_for(2 * bytes_of_rows<K, V>(@store.shape.small_rows) + key_bytes)
}

// Whether the target and the ceiling both allow a doubling for a new key.
spec fn SliverMap.is_due_to_grow(self, key_bytes: Int) -> Bool {
  targets.is_time_to_grow(@store.shape, @size, @options.spare_percent)
    and @has_room_for_key(key_bytes)
    and @has_room_to_double(key_bytes)
}

// Whether the key's own bytes don't fit, or else its search has failed and a doubling doesn't.
spec fn SliverMap.ceiling_shuts_out(self, key: K) -> Bool {
  key_bytes = K.Stored.bytes_once_packed(key)
  not @has_room_for_key(key_bytes) or @is_out_of_room(@probe(key).0, key_bytes, :ceiling_reached)
}

spec fn SliverMap.bytes_added_by_renaming(self, old_key: K, new_key: K) -> Int {
  max(K.Stored.bytes_once_packed(new_key) - @form_of(old_key).pointed_to_bytes(), 0)
}

// Whether a search finds no room for this hash, and this is the first reason not to grow for it.
spec fn SliverMap.is_out_of_room(self, hash: Hash, key_bytes: Int, reason: NoRoom) -> Bool {
  is_saturated = @store.is_saturated(hash)
  @store.is_crowded(hash) and searches.is_stuck(@store, hash) and match reason {
    :too_many_with_same_hash => is_saturated
    :overshoot_reached => not is_saturated and not @may_overshoot()
    :ceiling_reached => not is_saturated and @may_overshoot() and not @has_room_to_double(key_bytes)
  }
}

spec fn SliverMap.bytes_to_halve(self) -> Int {
  if @store.shape.shrunk() is some(smaller) { bytes_of_rows<K, V>(smaller.small_rows) } else { 0 }
}

// Whether the copy of this subtable was within the ceiling, and the peak counts it. While it's
// made, all the old rows and keys exist beside its new rows.
spec fn SliverMap.counted_copy(self, before: SliverMap<K, V>, subtable: u8) -> Bool {
  bytes = before.budget.bytes() + bytes_of_rows<K, V>(@store.subtables[subtable].rows())
  @budget.peak_bytes == max(before.budget.peak_bytes, bytes)
    and if @budget.ceiling is some(most) { bytes <= most }
}

// A slot has a tag, a key and a value.
spec fn bytes_of_rows<K: Hashable, V: Storable>(rows: Int) -> Int {
  opaque

  claim if rows >= 0 { result >= 0 }

  8 * rows * (1 + K.Stored.slot_bytes + V.slot_bytes)
}

// There are also the subtables' headers and a search's queue.
spec fn bytes_for<K: Hashable, V: Storable>(rows: Int) -> Int {
  bytes_of_rows<K, V>(rows) + 256 * subtables.header_bytes + searches.queue_bytes
}
