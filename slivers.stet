// A hash map that grows by slivers, so that its memory stays close to what its entries need.
//
// Its slots are split among 256 subtables, and each key may live in any of three buckets, in three
// different subtables. It grows by doubling one subtable, which adds at most a 256th to its size.
//
// This file has the public types and calls. The steps behind them are in src/map.

pub module

import ./src/budgets { Budget }
import ./src/hashes { Hash, subtable_count }
import ./src/key_forms
import ./src/searches { Search }
import ./src/shapes
import ./src/spreading
import ./src/stores { Position, Store }
import ./src/subtables { Entry }
import ./src/targets { Band }
import ./src/texts
import ./src/thinning
import ./src/traits

part src/map/entries, src/map/growth, src/map/shrinking, src/map/bytes, src/map/terms
part src/proofs/slivers

pub trait Storable = traits.Storable
pub trait Hashable = traits.Hashable
pub type Percent = targets.Percent

// Callers have no use for these two, but a signature with Text keys counts as exposing them.
pub type PackedText = texts.PackedText
pub type TextProbe = texts.TextProbe

pub data Options {
  // The target for spare space. With 5, the map keeps at most 105 slots for every 100 entries. A
  // lower target makes adding a key slower, and has no effect on lookups.
  spare_percent: Percent = 5,

  // How far past the target the map may grow when a search finds no room. It keeps a poor hash from
  // using up the machine's memory. With the defaults, the limit is 130 slots for every 100 entries.
  overshoot_percent: Percent = 25,

  // Chooses where each key goes.
  seed: u64 = 0,
} where spare_percent + overshoot_percent > 0, "a map with no spare space at all could never grow"

// It's unique because a silent copy of a huge map would be the very spike that it's meant to avoid.
pub unique type SliverMap<K: Hashable, V: Storable> {
  options: Options,
  store: Store<K.Stored, V>,
  search: Search,
  pub readonly size: Size,
  band: Band,
  budget: Budget,

  // How many times a subtable has doubled ahead of the target, because a search found no room.
  pub readonly early_growths: Int,

  // Early growth shows that the room is needed, so the map then keeps it while it has more entries
  // than this. Counting removals wouldn't do, since they might all be of one key.
  keeps_room_above: Int?,

  // After a shrink has found no room, the next one waits for this many removals.
  shrink_delay: Int,

  // The sum of the hashes of all the keys that were ever added, which is only for `shuffle`.
  added_hashes: u64,
}
  claim @band == targets.band(@store.shape, @options.spare_percent)
  claim @budget.table_bytes == table_bytes_spec<K, V>(@store.shape.rows())

  // There's always room for the next halving's copy, so a ceiling never keeps a map from shrinking.
  claim @budget.fits_spec(@halving_bytes_spec())

  // This also covers any method that's added later. The two that lend a value are in proved.stet.
  claim every pub method except [get, get_or_insert] {
    @grew_fairly_from(old self) and if (old self).is_valid() { @is_valid() }
  }

  claim every pub method except [get, get_or_insert, set_ceiling, lift_ceiling] {
    @budget.keeps_ceiling_of(old @budget)
  }

// Once a map is made, only its `grow` and `shrink` make a subtable, so the peak counts each one.
claim never uses subtables.Subtable.new except [Store.new, Store.reshape]
claim never uses Store.reshape except [SliverMap.grow, SliverMap.shrink]

// What `put` did. `grew_early` means that it added the entry, but had to grow ahead of the target
// first. It holds the number of subtables that were doubled for that.
pub type Put<V> = added | grew_early(Int) | replaced(V)

// What `rename` did. `absent` means that the old key wasn't in the map. `displaced` means that the
// entry was renamed, and holds the value that the new key had before.
pub type Rename<V> = absent | renamed | displaced(V)

// The bytes are all that the map itself asks the heap for, and what its keys point to. They leave
// out what values point to, such as the items of a List, and any spare capacity inside a key of the
// caller's own type.
pub data Memory {
  slots: Int,
  bytes: Int,

  // This includes the moments when a subtable was being copied.
  peak_bytes: Int,
}

// Why a new key was refused. The map still has all of its other entries.
pub type NoRoom = too_many_with_same_hash | overshoot_reached | ceiling_reached

NoRoom is Shown {
  fn text(self) -> LogLine {
    match self {
      :too_many_with_same_hash => "the map already has 24 keys with this key's hash"
      :overshoot_reached => "there's no room for the key, and growing would pass overshoot_percent"
      :ceiling_reached => "there's no room for the key under the map's ceiling"
    }
  }
}

// An entry that `put_or_hand_back` didn't add, just as it was given.
pub data Refused<K: Owned, V: Owned> { reason: NoRoom, key: K, value: V }

Refused<K: Owned, V: Owned> is Shown {
  fn text(self) -> LogLine { "{@reason}" }
}

// Why a ceiling was rejected. `least` is the lowest that the map would accept.
pub data CeilingTooLow { least: Int }

CeilingTooLow is Shown {
  fn text(self) -> LogLine { "the map needs a ceiling of at least {@least} bytes" }
}

pub fn SliverMap.new(options: Options = Options {}) -> SliverMap<K, V> {
  claim result.size == 0 and result.early_growths == 0 and result.options == options
  claim result.ceiling() is none and result.budget.peak_bytes == result.budget.bytes()
  claim if key_forms.is_lawful<K>(options.seed) { result.is_valid() } by { starts_empty(result) }
  claim every key: K { result.value_of(key) is none }

  SliverMap {
    options,
    store: Store.new(options.seed),
    search: Search.new(),
    size: 0,
    band: targets.band(shapes.smallest, options.spare_percent),
    budget: Budget.new(table_bytes<K, V>(shapes.smallest.rows())),
    early_growths: 0,
    keeps_room_above: none,
    shrink_delay: 0,
    added_hashes: 0,
  }
}

// Returns the value itself and not a copy, so `if edit map.get(key) is some(value)` can change it.
pub inline fn SliverMap.get(self, key: K) -> edit V? {
  (hash, probe) = @probe(key)
  @store.value(try @find(key, hash, probe))
}

pub inline fn SliverMap.has(self, key: K) -> Bool {
  claim if @is_valid() { result == (@value_of(key) is not none) }

  (hash, probe) = @probe(key)
  @find(key, hash, probe) is not none
}

// Looks up a Text key by a Str. `get` accepts one too, but has to copy it into a Text first.
pub inline fn get_by_str<V: Storable>(map: SliverMap<Text, V>, key: Str) -> edit V? {
  map.store.value(try find_by_str(map, key, TextProbe(key, map.store.seed)))
}

// Adds an entry, or replaces the value of the one that has this key.
pub inline fn SliverMap.put(edit self, take key: K, take value: V) -> ignorable Put<V>
    fails NoRoom {
  claim if succeeds { @has_put(old self, key, value, result) }
  claim if fails reason { @has_refused(old self, key, reason) }

  @put_or_hand_back(key, value) catch refused { fail refused.reason }
}

// Is `put`, but a refusal holds the key and the value, so the caller needn't copy them first.
pub inline fn SliverMap.put_or_hand_back(edit self, take key: K, take value: V) -> ignorable Put<V>
    fails Refused<K, V> {
  claim if succeeds { @has_put(old self, key, value, result) }
  claim if fails refused {
    identical(refused.key, key) and identical(refused.value, value)
  }

  claim if fails refused { @has_refused(old self, key, refused.reason) } by {
    no_key_changed(old self, self)
  }

  (hash, probe) = @probe(key)

  // A new key often has to move another, which would otherwise mean a second wait for memory.
  @store.prefetch(hash.bucket(0))
  if @find(key, hash, probe) is some(position) {
    replaced = @store.replace_value(position, value)
    proof value_was_replaced(old self, self, old key, position, old value)
    return :replaced(replaced)
  }

  earlier_growths = @early_growths
  position = @admit(hash, K.Stored.bytes_once_packed(key)) catch reason {
    fail Refused { reason, key, value }
  }

  @add(position, hash, K.Stored.pack(key, probe), value)
  proof one_key_changed(old self, self, old key, some(old value))
  if @early_growths == earlier_growths {
    :added
  } else {
    :grew_early(@early_growths - earlier_growths)
  }
}

// Returns the key's value, after adding this one if the key is new. So counting is
// `counts.get_or_insert(key, 0) += 1`. If it grows early, `early_growths` shows that.
pub inline fn SliverMap.get_or_insert(edit self, take key: K, take value: V) -> edit V
    fails NoRoom {
  position = @find_or_add(key, value)
  @store.value(position)
}

// Is `get_or_insert` for Text keys. It only copies the Str into a Text if it's both new and long.
pub inline fn get_or_insert_by_str<V: Storable>(
  edit map: SliverMap<Text, V>,
  key: Str,
  take value: V,
) -> edit V fails NoRoom {
  position = find_or_add_by_str(edit map, key, value)
  map.store.value(position)
}

// Removes an entry and returns its value, or returns none if the key isn't there.
pub inline fn SliverMap.remove(edit self, key: K) -> ignorable V? {
  claim if (old self).is_valid() {
    identical(result, (old self).value_of(key)) and @is_update_of(old self, key, none)
  }

  (hash, probe) = @probe(key)
  @store.prefetch_candidates(hash)
  value = @take_out(try @find(key, hash, probe))
  @shrink_after_one()
  proof one_key_changed(old self, self, key, none)
  value
}

// Moves the old key's value to the new key, with no copy. If the new key is already there, its
// stored key stays. Otherwise it may be refused, and then the entry keeps its old key. If the map
// grows early, `early_growths` shows that.
pub inline fn SliverMap.rename(edit self, old_key: K, take new_key: K) -> ignorable Rename<V>
    fails NoRoom {
  spec moved = (old self).value_of(old_key)
  spec earlier = (old self).value_of(old new_key)
  spec is_same_key = identical(old_key, old new_key)

  // The new key gets exactly the old key's value, and no other key's entry changes.
  claim if (old self).is_valid() and succeeds and moved is not none {
    identical(@value_of(new_key), moved)
  }

  claim if (old self).is_valid() {
    every other: K {
      identical(other, old_key)
        or identical(other, new_key)
        or identical(@value_of(other), (old self).value_of(other))
    }
  }

  // The result says which of these happened.
  claim if (old self).is_valid() {
    if moved is none {
      succeeds and result is :absent and identical(self, old self)
    } else if is_same_key {
      succeeds and result is :renamed and identical(self, old self)
    } else if earlier is some(value) {
      succeeds
        and result is :displaced(displaced)
        and identical(displaced, value)
        and @value_of(old_key) is none
        and @size == old @size - 1
    } else if succeeds {
      result is :renamed and @value_of(old_key) is none and @size == old @size
    } else {
      @has_entries_of(old self)
    }
  }

  // A new key is refused just as a put's is, but needs room only for the bytes that it adds.
  claim if (old self).is_valid() and fails reason {
    added_bytes = (old self).added_bytes_spec(old_key, new_key)
    @had_to_refuse(old self, @probe(new_key).0, added_bytes, reason)
  }

  // The two keys are never in the peak together. `grow` says what a doubling adds to it.
  claim if succeeds
      and result is :renamed
      and @store.shape.doublings() == (old @store.shape).doublings() {
    @budget.peak_bytes == max(old @budget.peak_bytes, @budget.bytes())
  }

  (old_hash, old_probe) = @probe(old_key)
  (hash, probe) = @probe(new_key)
  @store.prefetch_candidates(old_hash)
  @store.prefetch(hash.bucket(0))
  from = @find(old_key, old_hash, old_probe) else return :absent
  if old_key == new_key { return :renamed }

  if @find(new_key, hash, probe) is some(position) {
    value = @take_out(from)
    spec (removed, moving) = (self, value)
    proof one_key_changed(old self, self, old_key, none)
    proof if (old self).is_valid() { found_is_value(self, new_key, position) }
    displaced = @store.replace_value(position, value)
    spec replaced = self
    proof value_was_replaced(removed, self, new_key, position, moving)
    @shrink_after_one()
    proof no_key_changed(replaced, self)
    return :displaced(displaced)
  }

  prove if @is_valid() { identical(@store.key(from), @form_of(old_key)) }
  (position, value) = @admit_in_place_of(old_key, from, hash, K.Stored.bytes_once_packed(new_key))
  spec (removed, moving) = (self, value)
  @add(position, hash, K.Stored.pack(new_key, probe), value)
  proof one_key_changed(removed, self, old new_key, some(moving))
  :renamed
}

// Lets `keep` change each value, and removes the entries for which it returns false.
pub fn SliverMap.retain(edit self, keep: fn(K, edit V) -> Bool) {
  // Whatever `keep` does, no key is added or doubled, and those that are left can still be found.
  claim if (old self).is_valid() { @is_valid() }
  claim if (old self).is_valid() {
    every key: K {
      if (old self).value_of(key) is none { @value_of(key) is none }
    }
  } by {
    absent_keys_stay_absent(old self, self)
  }

  var scratch = K.blank()
  removed = @store.retain(@shuffle(), (stored, edit value) => {
    stored.unpack(edit scratch)
    keep(stored.lend(scratch), edit value)
  })

  @size -= removed.entries
  @budget.remove_keys(removed.key_bytes)
  if removed.entries > 0 { @shrink_after(removed.entries) }
}

// Calls `visit` with each entry, in no particular order. It stops at the first call that fails.
pub fn SliverMap.each<K: Hashable, V: Storable, E>(self, visit: fn(K, V) fails E) fails E {
  var scratch = K.blank()
  @store.each(@shuffle(), (stored, value) => {
    stored.unpack(edit scratch)
    visit(stored.lend(scratch), value)
  })
}

// Chooses the order of `each` and `retain`, which has to change whenever the keys do. Otherwise a
// caller that keeps dropping the first entries would always empty the same buckets. The rest would
// fill with keys that have no way into those, until no search could find room.
fn SliverMap.shuffle(self) -> u64 { @added_hashes +% u64(@size) }

pub fn SliverMap.memory(self) -> Memory {
  // The report is worked out from the shape, and agrees with the subtables that are really there.
  claim result.slots == 8 * @store.real_rows() by { stores.shape_counts_the_rows(@store) }
  claim result.bytes == table_bytes_spec<K, V>(@store.real_rows()) + @budget.key_bytes
  claim if @is_valid() {
    result.bytes == table_bytes_spec<K, V>(@store.real_rows()) + @store.count(:key_bytes)
  }

  claim result.peak_bytes == @budget.peak_bytes

  Memory { slots: @store.shape.slots(), bytes: @budget.bytes(), peak_bytes: @budget.peak_bytes }
}

// The most bytes that the map may take, or none if there's no limit.
pub fn SliverMap.ceiling(self) -> Int? { @budget.ceiling }

// Keeps the map's bytes within this many from now on, by refusing new keys that it has no room for.
// The ceiling has to leave room for the next halving's copy, or the map might never shrink.
pub fn SliverMap.set_ceiling(edit self, bytes: Int) fails CeilingTooLow {
  spec needed = (old @budget).bytes() + (old self).halving_bytes_spec()

  claim if bytes < needed {
    fails too_low and too_low.least == needed and identical(self, old self)
  } else {
    succeeds and @ceiling() == bytes and @memory() == (old self).memory()
  }

  claim if (old self).ceiling() is some(earlier) and bytes >= earlier { succeeds }

  least = @budget.bytes() + @halving_bytes()
  if bytes < least { fail CeilingTooLow { least } }
  @budget.set_ceiling(bytes)
}

pub fn SliverMap.lift_ceiling(edit self) {
  claim @ceiling() is none and @memory() == (old self).memory()

  @budget.set_ceiling(none)
}

// A function that lends a place can't have claims, so these have them instead.
pub proof fn get_gives_the_value<K: Hashable, V: Storable>(map: SliverMap<K, V>, key: K) {
  claim if map.is_valid() { identical(map.get(key), map.value_of(key)) }
}

pub proof fn get_by_str_gives_the_value<V: Storable>(map: SliverMap<Text, V>, key: Text) {
  claim if map.is_valid() { identical(get_by_str(map, key), map.value_of(key)) }
}
