// A hash map that grows by slivers, so that its memory stays close to what its entries need.
//
// Its slots are split among 256 subtables, and each key may live in any of three buckets, in three
// different subtables. It grows by doubling one subtable, which adds at most a 256th to its size.

pub module

import ./src/hashes { subtable_count }
import ./src/searches { Search }
import ./src/stores { Position, Store }
import ./src/subtables { Entry }
import ./src/targets
import ./src/traits

pub trait Storable = traits.Storable
pub trait Hashable = traits.Hashable
pub type Percent = targets.Percent

pub data Options {
  // The target for spare space. With 5, the map keeps at most 105 slots for every 100 entries. A
  // lower target makes adding a key slower, and has no effect on lookups.
  spare_percent: Percent = 5,

  // Chooses where each key goes.
  seed: u64 = 0,
}

pub type SliverMap<K: Hashable, V: Storable> {
  options: Options,
  store: Store<K, V>,
  search: Search,
  pub readonly size: Size,
}

// A silent copy of a huge map would be the very spike that it's meant to avoid.
SliverMap<K: Hashable, V: Storable> is EditedInPlace

// What `put` did.
pub type Put<V> = added | replaced(V)

// The bytes are all that the map itself asks the heap for. They leave out what keys and values
// point to, such as the characters of a Text.
pub data Memory {
  slots: Int,
  bytes: Int,

  // This includes the moments when a subtable was being copied.
  peak_bytes: Int,
}

// There's no room for a key.
pub data Crowded {}

pub fn SliverMap.new(options: Options = Options {}) -> SliverMap<K, V> {
  SliverMap { options, store: Store.new(options.seed), search: Search.new(), size: 0 }
}

inline fn SliverMap.find(self, key: K) -> Position? {
  @store.find(@store.hash_of(key), stored => stored == key)
}

// Returns the value itself and not a copy, so `if edit map.get(key) is some(value)` can change it.
pub fn SliverMap.get(self, key: K) -> edit V? { @store.value(try @find(key)) }

pub fn SliverMap.has(self, key: K) -> Bool { @find(key) is not none }

// Adds an entry, or replaces the value of the one that has this key.
pub fn SliverMap.put(edit self, take key: K, take value: V) -> ignorable Put<V> fails Crowded {
  hash = @store.hash_of(key)
  if @store.find(hash, stored => stored == key) is some(position) {
    return :replaced(replace(edit @store.value(position), value))
  }

  if targets.is_time_to_grow(@store.shape, @size, @options.spare_percent) { @store.grow() }
  position = @store.vacancy(hash) else @search.make_room(edit @store, hash) else fail Crowded {}
  @store.fill(position, Entry { tag: hash.tag(), key, value })
  @size += 1
  :added
}

// Removes an entry and returns its value, or returns none if the key isn't there.
pub fn SliverMap.remove(edit self, key: K) -> ignorable V? {
  entry = @store.vacate(try @find(key))
  @size -= 1
  entry.value
}

pub fn SliverMap.memory(self) -> Memory {
  fixed_bytes = subtable_count * subtables.header_bytes + searches.queue_bytes
  row_bytes = subtables.row_bytes<K, V>()
  Memory {
    slots: @store.shape.slots(),
    bytes: fixed_bytes + @store.shape.rows() * row_bytes,
    peak_bytes: fixed_bytes + @store.peak_rows * row_bytes,
  }
}
