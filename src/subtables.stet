// One subtable: a power-of-two number of rows, each of which is a bucket and its word of tags.
import ./hashes { Hash }
import ./tags { Slot, slots_per_bucket }
import ./traits { Hashable, Storable }

// Keys and values are in separate arrays, so that there's no padding between them, and a search for
// room only has to read the keys.
pub data Bucket<K: Hashable, V: Storable> {
  keys: [K; slots_per_bucket],
  values: [V; slots_per_bucket],
}

pub data Entry<K: Hashable, V: Storable> { tag: u8, key: K, value: V }

// The tags are apart from the buckets, since they're read far more often and fit in a cache sooner.
pub type Subtable<K: Hashable, V: Storable> {
  pub readonly tags: List<u64>,
  pub readonly buckets: List<Bucket<K, V>>,
  vacancies: Int,
} where tags.size.is_power_of_two(), buckets.size == tags.size

// What a subtable takes apart from its rows, which is the headers of its two lists and a count.
pub const header_bytes = 56
const tag_bytes = 1

pub fn row_bytes<K: Hashable, V: Storable>() -> Int {
  slots_per_bucket * (tag_bytes + K.slot_bytes + V.slot_bytes)
}

pub fn Subtable.new(rows: Size) -> Subtable<K, V> {
  require rows.is_power_of_two()
  claim result.rows() == rows

  Subtable {
    tags: List.filled(rows, u64(0)),
    buckets: List.filled_by(rows, _ => Bucket { keys: blanks<K>(), values: blanks<V>() }),
    vacancies: rows * slots_per_bucket,
  }
}

// A repeat such as `[x; 8]` would only work for types that can be copied.
inline fn blanks<T: Storable>() -> [T; slots_per_bucket] {
  [T.blank(), T.blank(), T.blank(), T.blank(), T.blank(), T.blank(), T.blank(), T.blank()]
}

pub inline fn Subtable.rows(self) -> Size { @tags.size }

// Whether its buckets average at least one empty slot, so that any of them is likely to have room.
pub inline fn Subtable.is_roomy(self) -> Bool { @vacancies >= @rows() }

pub fn Subtable.value(self, row: Size, slot: Slot) -> edit V { @buckets[row].values[slot] }

pub inline fn Subtable.fill(edit self, row: Size, slot: Slot, take entry: Entry<K, V>) {
  require tags.at(@tags[row], slot) == tags.empty

  @tags[row] = tags.replaced(@tags[row], slot, entry.tag)
  @vacancies -= 1
  edit bucket = @buckets[row]
  bucket.keys[slot] = entry.key
  bucket.values[slot] = entry.value
}

pub inline fn Subtable.vacate(edit self, row: Size, slot: Slot) -> Entry<K, V> {
  tag = tags.at(@tags[row], slot)
  @tags[row] = tags.replaced(@tags[row], slot, tags.empty)
  @vacancies += 1
  edit bucket = @buckets[row]
  Entry {
    tag,
    key: replace(edit bucket.keys[slot], K.blank()),
    value: replace(edit bucket.values[slot], V.blank()),
  }
}

// Lets `keep` change the values of a row, and removes the entries for which it returns false.
// Returns how many those were.
pub inline fn Subtable.retain_row(edit self, row: Size, keep: fn(K, edit V) -> Bool) -> Size {
  var removed = 0
  for slot in 0..slots_per_bucket {
    if tags.at(@tags[row], slot) == tags.empty { continue }
    edit bucket = @buckets[row]
    if keep(bucket.keys[slot], edit bucket.values[slot]) { continue }
    _ = @vacate(row, slot)
    removed += 1
  }

  removed
}

// Moves every entry into new storage with this many rows, and frees the old. This is the only place
// where a subtable exists twice. `number` says which subtable this is. Doubling always works, and
// before halving, the caller has to see that each two rows that merge fit in one.
pub fn Subtable.resize(edit self, rows: Size, number: u8, seed: u64) {
  require rows.is_power_of_two()
  claim @rows() == rows

  var resized = Subtable<K, V>.new(rows)
  for row in 0..@rows() {
    for slot in 0..slots_per_bucket {
      if tags.at(@tags[row], slot) == tags.empty { continue }
      entry = @vacate(row, slot)
      hash = Hash(entry.key.hash(seed))
      new_row = hash.row(hash.choice_in(number), rows)
      new_slot = tags.first_empty(resized.tags[new_row]) else panic("a resized row overflowed")
      resized.fill(new_row, new_slot, entry)
    }
  }

  self = resized
}
