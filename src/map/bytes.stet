// Works out how many bytes the map's parts take, and whether more would fit under its ceiling.
//
// A function whose name ends in `_spec` is the spec of the one above it. Claims are written with
// the spec, which is never compiled, and the code is proved to agree with it. The two are separate
// so that one slip can't change both.
part of slivers

// The bytes of this many rows of slots.
fn bytes_of_rows<K: Hashable, V: Storable>(rows: Size) -> Size {
  claim result == bytes_of_rows_spec<K, V>(rows)

  rows * subtables.row_bytes<K.Stored, V>()
}

// A slot has a tag, a key and a value.
spec fn bytes_of_rows_spec<K: Hashable, V: Storable>(rows: Int) -> Int {
  opaque

  claim if rows >= 0 { result >= 0 }

  8 * rows * (1 + K.Stored.slot_bytes + V.slot_bytes)
}

const fixed_bytes = subtable_count * subtables.header_bytes + searches.queue_bytes

// The bytes of a whole map that has this many rows, apart from what its keys point to.
fn table_bytes<K: Hashable, V: Storable>(rows: Size) -> Size {
  claim result == table_bytes_spec<K, V>(rows)

  fixed_bytes + bytes_of_rows<K, V>(rows)
}

// Beside the rows, there are the subtables' headers and a search's queue.
spec fn table_bytes_spec<K: Hashable, V: Storable>(rows: Int) -> Int {
  bytes_of_rows_spec<K, V>(rows) + 256 * subtables.header_bytes + searches.queue_bytes
}

// The bytes of the subtable that the next halving would make, or 0 if the map is at its smallest.
fn SliverMap.halving_bytes(self) -> Size {
  claim result == @halving_bytes_spec()

  smaller = @store.shape.shrunk() else return 0
  bytes_of_rows<K, V>(smaller.small_rows)
}

spec fn SliverMap.halving_bytes_spec(self) -> Int {
  if @store.shape.shrunk() is some(smaller) {
    bytes_of_rows_spec<K, V>(smaller.small_rows)
  } else {
    0
  }
}

// Whether the bytes that a new key adds would leave room for the next halving's copy.
fn SliverMap.fits_key(self, added_bytes: Size) -> Bool {
  claim result == @fits_key_spec(added_bytes)

  @budget.fits(Int(added_bytes) + @halving_bytes())
}

spec fn SliverMap.fits_key_spec(self, added_bytes: Int) -> Bool {
  @budget.fits_spec(added_bytes + @halving_bytes_spec())
}

// The bytes of the subtable that's next to double.
fn SliverMap.sliver_bytes(self) -> Size { bytes_of_rows<K, V>(@store.shape.small_rows) }

// Whether a doubled subtable and the bytes that a new key adds both fit beside all that the map
// holds now.
fn SliverMap.fits_doubling(self, added_bytes: Size) -> Bool {
  claim result == @fits_doubling_spec(added_bytes)

  @budget.fits(2 * Int(@sliver_bytes()) + added_bytes)
}

spec fn SliverMap.fits_doubling_spec(self, added_bytes: Int) -> Bool {
  @budget.fits_spec(2 * bytes_of_rows_spec<K, V>(@store.shape.small_rows) + added_bytes)
}
