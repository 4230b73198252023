// One subtable: a power-of-two number of rows, each of which is a bucket and its tags.
import ./tags { Slot, Tags, slots_per_bucket }
import ./traits { Storable }

// Keys and values are in separate arrays, so that there's no padding between them.
data Bucket<K: Storable, V: Storable> { keys: [K; slots_per_bucket], values: [V; slots_per_bucket] }

pub data Entry<K: Storable, V: Storable> { tag: u8, key: K, value: V }

// The tags are apart from the buckets, since they're read far more often and fit in a cache sooner.
pub type Subtable<K: Storable, V: Storable> {
  pub readonly tags: List<Tags>,
  buckets: List<Bucket<K, V>>,
  pub readonly last_row: Size,
  pub readonly vacancies: Int,
} where tags.size.is_power_of_two(), buckets.size == tags.size, last_row == tags.size - 1

// What a subtable takes apart from its rows, which is the headers of its two lists and two numbers.
pub const header_bytes = 64
const tag_bytes = 1

pub fn row_bytes<K: Storable, V: Storable>() -> Int {
  slots_per_bucket * (tag_bytes + K.slot_bytes + V.slot_bytes)
}

pub fn Subtable.new(rows: Size) -> Subtable<K, V> {
  require rows.is_power_of_two()
  claim result.rows() == rows

  Subtable {
    tags: List.filled(rows, tags.all_empty),
    buckets: List.filled_by(rows, _ => Bucket { keys: blanks<K>(), values: blanks<V>() }),
    last_row: rows - 1,
    vacancies: rows * slots_per_bucket,
  }
}

// A repeat such as `[x; 8]` would only work for types that can be copied.
inline fn blanks<T: Storable>() -> [T; slots_per_bucket] {
  [T.blank(), T.blank(), T.blank(), T.blank(), T.blank(), T.blank(), T.blank(), T.blank()]
}

pub inline fn Subtable.rows(self) -> Size { @tags.size }

pub inline fn Subtable.key(self, row: Size, slot: Slot) -> read K { @buckets[row].keys[slot] }

pub inline fn Subtable.value(self, row: Size, slot: Slot) -> edit V { @buckets[row].values[slot] }

// Starts loading a row's keys and values into the cache.
pub inline fn Subtable.prefetch(self, row: Size) { @buckets.prefetch(row) }

// A sweep reads 256 subtables in turn, which is more streams than the processor follows by itself.
pub inline fn Subtable.prefetch_ahead_of(self, row: Size) {
  @buckets.prefetch(row + 2)
  @tags.prefetch(row + 2)
}

pub inline fn Subtable.prefetch_slot(self, row: Size, slot: Slot) {
  @buckets[row].keys.prefetch(slot)
  @buckets[row].values.prefetch(slot)
}

pub inline fn Subtable.fill(edit self, row: Size, slot: Slot, take entry: Entry<K, V>) {
  require @tags[row][slot] == tags.empty

  @tags[row][slot] = entry.tag
  @vacancies -= 1
  edit bucket = @buckets[row]
  bucket.keys[slot] = entry.key
  bucket.values[slot] = entry.value
}

pub inline fn Subtable.vacate(edit self, row: Size, slot: Slot) -> Entry<K, V> {
  tag = replace(edit @tags[row][slot], tags.empty)
  @vacancies += 1
  edit bucket = @buckets[row]
  Entry {
    tag,
    key: replace(edit bucket.keys[slot], K.blank()),
    value: replace(edit bucket.values[slot], V.blank()),
  }
}

// Lets `keep` change the values of a row, and removes the entries for which it returns false.
// Returns how many those were.
pub inline fn Subtable.retain_row(edit self, row: Size, keep: fn(K, edit V) -> Bool) -> Size {
  var removed = 0
  for slot in 0..slots_per_bucket {
    if @tags[row][slot] == tags.empty { continue }
    edit bucket = @buckets[row]
    if keep(bucket.keys[slot], edit bucket.values[slot]) { continue }
    _ = @vacate(row, slot)
    removed += 1
  }

  removed
}

// Moves every entry into new storage with this many rows, and frees the old. This is the only place
// where a subtable exists twice. Doubling asks `is_upper`, with each key and its tag, whether the
// entry belongs in the new half. Before halving, the caller has to see that each two rows that
// merge fit in one.
pub fn Subtable.resize(edit self, rows: Size, is_upper: fn(K, u8) -> Bool) {
  require rows.is_power_of_two(), rows == 2 * @rows() or 2 * rows == @rows()
  claim @rows() == rows

  var resized = Subtable<K, V>.new(rows)
  if rows > @rows() { @split_into(edit resized, is_upper) } else { @merge_into(edit resized) }
  self = resized
}

// Each entry keeps its slot, so there's no need to look for room.
fn Subtable.split_into(edit self, edit larger: Subtable<K, V>, is_upper: fn(K, u8) -> Bool) {
  rows = @rows()
  for row in 0..rows {
    for slot in 0..slots_per_bucket {
      if @tags[row][slot] == tags.empty { continue }
      entry = @vacate(row, slot)
      larger.fill(row + rows * Int(is_upper(entry.key, entry.tag)), slot, entry)
    }
  }
}

fn Subtable.merge_into(edit self, edit smaller: Subtable<K, V>) {
  rows = smaller.rows()
  for row in 0..rows {
    var occupied = @occupied_in_pair(row), slot = 0
    while occupied != 0 {
      lane = occupied.trailing_zeros()
      smaller.fill(row, slot, @vacate(row + rows * (lane >> 3), lane & 7))
      occupied &= occupied - 1
      slot += 1
    }
  }
}

// Returns a bit for each entry in a row of the lower half, and then in the row that halving would
// merge with it.
pub inline fn Subtable.occupied_in_pair(self, row: Size) -> u16 {
  ~(u16(tags.holes(@tags[row])) | (u16(tags.holes(@tags[row + (@rows() >> 1)])) << 8))
}
