// Works out how many bytes the map's parts take, and whether more would fit under its ceiling.
part of slivers

const fixed_bytes = subtable_count * subtables.header_bytes + searches.queue_bytes

fn subtable_bytes<K: Hashable, V: Storable>(rows: Size) -> Size {
  claim result == bytes_of_rows<K, V>(rows)

  rows * subtables.row_bytes<K.Stored, V>()
}

// A slot has a tag, a key and a value.
spec fn bytes_of_rows<K: Hashable, V: Storable>(rows: Int) -> Int {
  opaque

  claim if rows >= 0 { result >= 0 }

  8 * rows * (1 + K.Stored.slot_bytes + V.slot_bytes)
}

// There are also the subtables' headers and a search's queue.
spec fn bytes_for<K: Hashable, V: Storable>(rows: Int) -> Int {
  bytes_of_rows<K, V>(rows) + 256 * subtables.header_bytes + searches.queue_bytes
}

// The bytes of the subtable that's next to double.
fn SliverMap.sliver_bytes(self) -> Size { subtable_bytes<K, V>(@store.shape.small_rows) }

// The bytes of the subtable that the next halving would make, or 0 if the map is at its smallest.
fn SliverMap.halving_bytes(self) -> Size {
  claim result == @bytes_to_halve()

  smaller = @store.shape.shrunk() else return 0
  subtable_bytes<K, V>(smaller.small_rows)
}

spec fn SliverMap.bytes_to_halve(self) -> Int {
  if @store.shape.shrunk() is some(smaller) { bytes_of_rows<K, V>(smaller.small_rows) } else { 0 }
}

fn SliverMap.fits_key(self, key_bytes: Size) -> Bool {
  claim result == @has_room_for_key(key_bytes)

  @budget.fits(Int(key_bytes) + @halving_bytes())
}

// Whether a new key's bytes would leave room for the next halving's copy.
spec fn SliverMap.has_room_for_key(self, key_bytes: Int) -> Bool {
  @budget.has_room_for(key_bytes + @bytes_to_halve())
}

fn SliverMap.fits_doubling(self, key_bytes: Size) -> Bool {
  claim result == @has_room_to_double(key_bytes)

  @budget.fits(2 * Int(@sliver_bytes()) + key_bytes)
}

// Whether a doubled subtable and a new key's bytes both fit beside all that the map holds now.
spec fn SliverMap.has_room_to_double(self, key_bytes: Int) -> Bool {
  @budget.has_room_for(2 * bytes_of_rows<K, V>(@store.shape.small_rows) + key_bytes)
}
