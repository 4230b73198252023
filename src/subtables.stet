// One subtable: a power-of-two number of rows, each of which is a bucket and its tags.
//
// A method that says `V: Any` promises to drop no value. Without that, Stet takes it that the
// method may run a value's cleanup, and then a `require` can't call it, nor a proof rely on its
// answer.
import ./hashes { Hash }
import ./key_forms { SlotKey }
import ./tags { Slot, Tags, slots_per_bucket }
import ./traits { Storable }

part proofs/subtables

// Keys and values are in separate arrays, so that there's no padding between them.
data Bucket<K: SlotKey, V: Storable> { keys: [K; slots_per_bucket], values: [V; slots_per_bucket] }

pub data Entry<K: SlotKey, V: Storable> { tag: u8, key: K, value: V }

// The tags are apart from the buckets, since they're read far more often and fit in a cache sooner.
pub type Subtable<K: SlotKey, V: Storable> {
  pub readonly tags: List<Tags>,
  buckets: List<Bucket<K, V>>,
  pub readonly last_row: Size,
  pub readonly vacancies: Int,
} where tags.size.is_power_of_two(), buckets.size == tags.size, last_row == tags.size - 1

// What a subtable takes apart from its rows, which is the headers of its two lists and two numbers.
pub const header_bytes = 64
const tag_bytes = 1

pub fn row_bytes<K: SlotKey, V: Storable>() -> Int {
  slots_per_bucket * (tag_bytes + K.slot_bytes + V.slot_bytes)
}

pub fn Subtable.new(rows: Size) -> Subtable<K, V> {
  require rows.is_power_of_two()
  claim result.rows() == rows and result.is_empty()

  Subtable {
    tags: List.filled(rows, tags.all_empty),
    buckets: List.filled_by(rows, _ => Bucket { keys: blanks<K>(), values: blanks<V>() }),
    last_row: rows - 1,
    vacancies: rows * slots_per_bucket,
  }
}

// A repeat such as `[x; 8]` would only work for types that can be copied.
inline fn blanks<T: Storable>() -> [T; slots_per_bucket] {
  [T.blank(), T.blank(), T.blank(), T.blank(), T.blank(), T.blank(), T.blank(), T.blank()]
}

pub inline fn Subtable.rows<K, V: Any>(self) -> Size { @tags.size }

pub inline fn Subtable.key<K, V: Any>(self, row: Size, slot: Slot) -> read K {
  @buckets[row].keys[slot]
}

pub inline fn Subtable.value(self, row: Size, slot: Slot) -> edit V { @buckets[row].values[slot] }

// Starts loading a row's keys and values into the cache.
pub inline fn Subtable.prefetch(self, row: Size) { @buckets.prefetch(row) }

// A sweep reads 256 subtables in turn, which is more streams than the processor follows by itself.
pub inline fn Subtable.prefetch_ahead_of(self, row: Size) {
  @buckets.prefetch(row + 2)
  @tags.prefetch(row + 2)
}

pub inline fn Subtable.prefetch_slot(self, row: Size, slot: Slot) {
  @buckets[row].keys.prefetch(slot)
  @buckets[row].values.prefetch(slot)
}

pub inline fn Subtable.fill(edit self, row: Size, slot: Slot, take entry: Entry<K, V>) {
  require @tags[row][slot] == tags.empty
  claim @differs_only_at(old self, row, slot) and identical(@entry(row, slot), entry)
  claim @vacancies == old @vacancies - 1
  claim every which: Which<K, V> {
    @count(which) == (old self).count(which) + which.count_in(entry)
  } by {
    one_slot_changes_counts(old self, self, row, slot, which)
  }

  @tags[row][slot] = entry.tag
  @vacancies -= 1
  edit bucket = @buckets[row]
  bucket.keys[slot] = entry.key
  bucket.values[slot] = entry.value
}

pub inline fn Subtable.vacate(edit self, row: Size, slot: Slot) -> Entry<K, V> {
  claim @differs_only_at(old self, row, slot) and @tags[row][slot] == tags.empty
  claim identical(result, (old self).entry(row, slot)) and @vacancies == old @vacancies + 1
  claim every which: Which<K, V> {
    @count(which) == (old self).count(which) - which.count_in(result)
  } by {
    one_slot_changes_counts(old self, self, row, slot, which)
  }

  tag = replace(edit @tags[row][slot], tags.empty)
  @vacancies += 1
  edit bucket = @buckets[row]
  Entry {
    tag,
    key: replace(edit bucket.keys[slot], K.blank()),
    value: replace(edit bucket.values[slot], V.blank()),
  }
}

// How many entries have been removed, and the bytes that their keys pointed to.
pub data Removed { entries: Size = 0, key_bytes: Size = 0 }

// Lets `keep` change the values of a row, and removes the entries for which it returns false.
pub inline fn Subtable.retain_row(edit self, row: Size, keep: fn(K, edit V) -> Bool) -> Removed {
  claim @has_some_keys_of(old self, removed: result)

  var removed = Removed {}
  for slot in 0..slots_per_bucket {
    invariant @has_some_keys_of(old self, removed)

    if @tags[row][slot] == tags.empty { continue }
    spec before = self
    edit bucket = @buckets[row]
    is_kept = keep(bucket.keys[slot], edit bucket.values[slot])
    proof new_value_keeps_keys(old self, before, self, row, slot, removed)
    if is_kept { continue }
    spec edited = self
    spec earlier = removed
    removed.key_bytes += @vacate(row, slot).key.pointed_to_bytes()
    removed.entries += 1
    proof removal_keeps_other_keys(old self, edited, self, row, slot, earlier, removed)
  }

  removed
}

// Moves every entry into new storage with this many rows, and frees the old. This is the only place
// where a subtable exists twice. Doubling hashes each key with `seed`, to see whether the entry
// belongs in the new half. Before halving, the caller has to see that each two rows that merge fit
// in one.
pub fn Subtable.resize(edit self, rows: Size, seed: u64) {
  require rows.is_power_of_two(), rows == 2 * @rows() or 2 * rows == @rows()
  claim @rows() == rows

  // No entry is lost, doubled or changed, and each is in a row that came from its old one.
  claim every which: Which<K, V> { @count(which) == (old self).count(which) }
  claim if rows > old @rows() { @is_split_from(old self, seed) } else { @is_merged_from(old self) }

  var resized = Subtable<K, V>.new(rows)
  prove every which: Which<K, V> { resized.count(which) == 0 } by {
    counts_only_slots(resized, which)
  }

  if rows > @rows() { @split_into(edit resized, seed) } else { @merge_into(edit resized) }
  prove every which: Which<K, V> { @count(which) == 0 } by { counts_only_slots(self, which) }
  self = resized
}

// Each entry keeps its slot, so there's no need to look for room.
fn Subtable.split_into(edit self, edit larger: Subtable<K, V>, seed: u64) {
  proved require larger.rows() == 2 * @rows()
  proved require larger.is_empty() and has_same_total(self, larger, self)
  claim @is_empty() and larger.is_split_from(old self, seed)
  claim has_same_total(self, larger, old self)

  rows = @rows()
  for row in 0..rows {
    for slot in 0..slots_per_bucket {
      invariant @is_left_from(old self) and @is_empty_in(0, row)
      invariant every done in 0..slot { @tags[row][done] == tags.empty }
      invariant larger.is_split_from(old self, seed)
      invariant has_same_total(self, larger, old self)  // Each entry is in just one of the two.

      if @tags[row][slot] == tags.empty { continue }
      entry = @vacate(row, slot)
      is_upper = is_in_upper_half(entry.key, entry.tag, seed, 2 * rows)
      larger.fill(row + rows * Int(is_upper), slot, entry)
    }
  }
}

pub inline fn is_in_upper_half<K: SlotKey>(key: K, tag: u8, seed: u64, rows: Size) -> Bool {
  require rows > 0

  Hash(key.slot_hash(seed)).starting_at(tag).bucket(0).row(rows - 1) >= rows / 2
}

fn Subtable.merge_into(edit self, edit smaller: Subtable<K, V>) {
  proved require @rows() == 2 * smaller.rows()
  proved require smaller.is_empty() and has_same_total(self, smaller, self)
  claim @is_empty() and smaller.is_merged_from(old self)
  claim has_same_total(self, smaller, old self)

  rows = smaller.rows()
  for row in 0..rows {
    invariant @is_left_from(old self) and @is_empty_in(0, row) and @is_empty_in(rows, rows + row)
    invariant smaller.is_merged_from(old self)
    invariant has_same_total(self, smaller, old self)  // Each entry is in just one of the two.

    var occupied = @occupied_in_pair(row), slot = 0
    while occupied != 0 {
      invariant @is_left_from(old self) and @is_empty_in(0, row) and @is_empty_in(rows, rows + row)
      invariant smaller.is_merged_from(old self)
      invariant has_same_total(self, smaller, old self)  // So a move loses and doubles none.
      invariant every s in 0..8 { has_bit(occupied, s) or @tags[row][s] == tags.empty }
      invariant every s in 0..8 {
        has_bit(occupied, 8 + s) or @tags[row + rows][s] == tags.empty
      }

      lane = occupied.trailing_zeros()
      smaller.fill(row, slot, @vacate(row + rows * (lane >> 3), lane & 7))
      occupied &= occupied - 1
      slot += 1
    }
  }
}

// Returns a bit for each entry in a row of the lower half, and then in the row that halving would
// merge with it.
pub inline fn Subtable.occupied_in_pair(self, row: Size) -> u16 {
  claim every slot in 0..8 { has_bit(result, slot) == (@tags[row][slot] != tags.empty) }
  claim every slot in 0..8 {
    has_bit(result, 8 + slot) == (@tags[row + @rows() / 2][slot] != tags.empty)
  }

  ~(u16(tags.holes(@tags[row])) | (u16(tags.holes(@tags[row + (@rows() >> 1)])) << 8))
}

// The claims above are written in these terms, which are never compiled.

// The entries that a claim counts. If none of these counts changes, then no entry has been lost,
// doubled or changed. `key_bytes` counts an entry once for each byte that its key points to.
pub spec type Which<K: SlotKey, V: Storable> =
  | nothing
  | all
  | with_key(K)
  | exactly(K, V)
  | key_bytes

// Returns how many times this entry is counted. With no value, there's no entry.
pub spec fn Which.count_of(self, key: K, value: V?) -> Int {
  opaque

  claim result >= 0 and (result <= 1 or self is :key_bytes)
  claim if value is none { result == 0 }

  if value is none { return 0 }
  match self {
    :nothing => 0
    :all => 1
    :with_key(wanted) => Int(identical(wanted, key))
    :exactly(wanted, its_value) => Int(identical(wanted, key) and identical(some(its_value), value))
    :key_bytes => key.pointed_to_bytes()
  }
}

pub spec fn Which.count_in(self, entry: Entry<K, V>) -> Int {
  opaque

  claim result == if entry.tag == tags.empty { 0 } else { @count_of(entry.key, some(entry.value)) }

  if entry.tag == tags.empty { 0 } else { @count_of(entry.key, some(entry.value)) }
}

// What a slot holds.
pub spec fn Subtable.entry<K, V: Any>(self, row: Int, slot: Slot) -> Entry<K, V> {
  require 0 <= row < @tags.size

  Entry { tag: @tags[row][slot], key: @buckets[row].keys[slot], value: @buckets[row].values[slot] }
}

pub spec fn Subtable.count(self, which: Which<K, V>) -> Int {
  opaque

  claim result >= 0

  range_list(0, @tags.size).sum(row => @count_in_row(row, which))
}

spec fn Subtable.count_in_row(self, row: Int, which: Which<K, V>) -> Int {
  opaque

  claim result >= 0

  if not (0 <= row < @tags.size) { return 0 }
  var total = 0
  for slot in 0..slots_per_bucket { total += which.count_in(@entry(row, slot)) }
  total
}

// Whether two subtables are the same, apart from what's in one slot.
pub spec fn Subtable.differs_only_at(self, other: Subtable<K, V>, row: Int, slot: Slot) -> Bool {
  @tags.size == other.tags.size and 0 <= row < @tags.size and every r in 0..@tags.size {
    every s in 0..slots_per_bucket {
      (r == row and s == slot) or identical(@entry(r, s), other.entry(r, s))
    }
  }
}

pub spec fn Subtable.is_empty(self) -> Bool {
  every row in 0..@tags.size {
    every slot in 0..slots_per_bucket { @tags[row][slot] == tags.empty }
  }
}

// Whether each entry had the same slot in the smaller subtable, and is in the half that it should
// be.
pub spec fn Subtable.is_split_from(self, smaller: Subtable<K, V>, seed: u64) -> Bool {
  half = smaller.tags.size
  @tags.size == 2 * half and every row in 0..@tags.size {
    every slot in 0..slots_per_bucket {
      entry = @entry(row, slot)
      entry.tag == tags.empty
        or (identical(entry, smaller.entry(if row < half { row } else { row - half }, slot))
          and is_in_upper_half(entry.key, entry.tag, seed, 2 * half) == (row >= half))
    }
  }
}

// Whether each entry was in one of the two rows of the larger subtable that merge into its own.
pub spec fn Subtable.is_merged_from(self, larger: Subtable<K, V>) -> Bool {
  larger.tags.size == 2 * @tags.size and every row in 0..@tags.size {
    every slot in 0..slots_per_bucket {
      entry = @entry(row, slot)
      entry.tag == tags.empty
        or larger.row_has(row, entry)
        or larger.row_has(row + @tags.size, entry)
    }
  }
}

pub spec fn Subtable.row_has(self, row: Int, entry: Entry<K, V>) -> Bool {
  0 <= row < @tags.size and any slot in 0..slots_per_bucket { identical(@entry(row, slot), entry) }
}

// Whether every entry that's left is still where it was.
pub spec fn Subtable.is_left_from(self, before: Subtable<K, V>) -> Bool {
  @tags.size == before.tags.size and every row in 0..@tags.size {
    every slot in 0..slots_per_bucket {
      @tags[row][slot] == tags.empty or identical(@entry(row, slot), before.entry(row, slot))
    }
  }
}

// Whether these entries have gone, and the rest have the same slots, tags and keys.
pub spec fn Subtable.has_some_keys_of(self, before: Subtable<K, V>, removed: Removed) -> Bool {
  @tags.size == before.tags.size
    and @count(:all) == before.count(:all) - removed.entries
    and @count(:key_bytes) == before.count(:key_bytes) - removed.key_bytes
    and (every key: K { @count(:with_key(key)) <= before.count(:with_key(key)) })
    and every row in 0..@tags.size {
      every slot in 0..slots_per_bucket {
        (now, was) = (@entry(row, slot), before.entry(row, slot))
        now.tag == tags.empty or (now.tag == was.tag and identical(now.key, was.key))
      }
    }
}

spec fn Subtable.is_empty_in(self, start: Int, end: Int) -> Bool {
  every row in 0..@tags.size {
    every slot in 0..slots_per_bucket {
      if start <= row < end { @tags[row][slot] == tags.empty }
    }
  }
}

// Whether two subtables together have just the entries of a third.
spec fn has_same_total<K: SlotKey, V: Storable>(
  a: Subtable<K, V>,
  b: Subtable<K, V>,
  whole: Subtable<K, V>,
) -> Bool {
  every which: Which<K, V> { a.count(which) + b.count(which) == whole.count(which) }
}
