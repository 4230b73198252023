// Ties the counts of entries, which moves keep, to what a lookup finds.
part of stores

pub proof fn counts_each_cell<K: SlotKey, V: Storable>(
  store: Store<K, V>,
  cell: Cell,
  which: Which<K, V>,
) {
  claim if store.held(cell) is some(entry) { store.count(which) >= which.count_in(entry) }

  if store.held(cell) is not none {
    subtables.counts_each_slot(
      store.subtables[cell.place.subtable],
      cell.place.row,
      cell.slot,
      which,
    )
  }
}

pub proof fn counts_only_cells<K: SlotKey, V: Storable>(store: Store<K, V>, which: Which<K, V>) {
  require every cell: Cell {
    if store.held(cell) is some(entry) { which.count_in(entry) == 0 }
  }

  claim store.count(which) == 0

  prove every number in 0..subtable_count { store.subtables[number].count(which) == 0 } by {
    spec subtable = store.subtables[number]
    prove every row in 0..subtable.rows() {
      every slot in 0..slots_per_bucket { which.count_in(subtable.entry(row, slot)) == 0 }
    } by {
      unfold store.held(Cell { place: Place { subtable: u8(number), row }, slot })
    }

    subtables.counts_only_slots(subtable, which)
  }
}

proof fn values_fit_in_key<K: SlotKey, V: Storable>(
  store: Store<K, V>,
  key: K,
  value: V,
  other: V?,
) {
  spec second = if other is some(different) {
    Which<K, V>.exactly(key, different)
  } else {
    Which<K, V>.nothing
  }

  require not identical(other, some(value))

  claim store.count(:exactly(key, value)) + store.count(second) <= store.count(:with_key(key))

  spec first: Which<K, V> = :exactly(key, value)
  spec whole: Which<K, V> = :with_key(key)

  prove every subtable in store.subtables {
    subtable.count(first) + subtable.count(second) <= subtable.count(whole)
  } by {
    subtables.parts_fit_in_whole(subtable, first, second, whole)
  }
}

pub proof fn held_key_maps<K: SlotKey, V: Storable>(store: Store<K, V>, cell: Cell) {
  require store.has_no_key_twice()
  claim if store.held(cell) is some(entry) { store.maps(entry.key, some(entry.value)) }

  if store.held(cell) is some(entry) {
    spec exactly: Which<K, V> = :exactly(entry.key, entry.value)
    counts_each_cell(store, cell, exactly)
    values_fit_in_key(store, entry.key, entry.value, none)
    prove every other: V {
      identical(other, entry.value) or store.count(:exactly(entry.key, other)) == 0
    } by {
      values_fit_in_key(store, entry.key, entry.value, some(other))
    }
  }
}

// In a sound store, a key is either in one of its 24 slots, with that slot's tag, or nowhere.
proof fn is_in_a_lane<K: SlotKey, V: Storable>(store: Store<K, V>, cell: Cell, key: K) {
  spec hash = store.hash_of(key)

  require store.is_sound(), store.has_key_in(cell, key)

  claim any lane in 0..24 {
    store.cell_of_lane(hash, lane) == cell
      and store.matches(hash, lane)
      and identical(store.key(position_of(hash, lane)), key)
  }

  if store.held(cell) is some(entry) {
    home_is_chosen(store.shape, hash, cell.place, entry.tag)
    spec lane = 8 * choice_of(hash, entry.tag) + cell.slot
    prove store.cell_of_lane(hash, lane) == cell
    prove store.cell(position_of(hash, lane)) == cell
    prove store.matches(hash, lane) and identical(store.key(position_of(hash, lane)), key)
  }
}

proof fn absent_key_counts_nothing<K: SlotKey, V: Storable>(store: Store<K, V>, key: K) {
  require every cell: Cell { not store.has_key_in(cell, key) }
  claim store.count(:with_key(key)) == 0

  counts_only_cells(store, :with_key(key))
}

proof fn search_is_complete<K: SlotKey, V: Storable>(store: Store<K, V>, key: K, found: Position?) {
  spec hash = store.hash_of(key)
  spec is_missed = every lane in 0..24 {
    not (store.matches(hash, lane) and identical(store.key(position_of(hash, lane)), key))
  }

  claim if store.is_sound() and is_missed { store.count(:with_key(key)) == 0 }
  claim if found is some(at) and store.tag(at) != tags.empty and identical(store.key(at), key) {
    store.has_key_in(store.cell(at), key)
  }

  if store.is_sound() and is_missed {
    prove every cell: Cell { not store.has_key_in(cell, key) } by { is_in_a_lane(store, cell, key) }
    absent_key_counts_nothing(store, key)
  }
}

// The plain lookup agrees with the counts.
pub proof fn value_of_maps<K: SlotKey, V: Storable>(store: Store<K, V>, key: K) {
  require store.is_sound(), store.has_no_key_twice()
  claim store.maps(key, store.value_of(key))

  spec hash = store.hash_of(key)
  unfold store.value_of(key)
  if range_list(0, 24).first_where(lane => store.has_key_in(store.cell_of_lane(hash, lane), key))
      is some(lane) {
    held_key_maps(store, store.cell_of_lane(hash, lane))
  } else {
    prove every lane in 0..24 { not store.has_key_in(store.cell_of_lane(hash, lane), key) }
    prove every cell: Cell { not store.has_key_in(cell, key) } by { is_in_a_lane(store, cell, key) }
    absent_key_counts_nothing(store, key)
    prove every value: V { store.count(:exactly(key, value)) == 0 } by {
      values_fit_in_key(store, key, value, none)
    }
  }
}

pub proof fn maps_one_value<K: SlotKey, V: Storable>(store: Store<K, V>, key: K, value: V?) {
  require store.is_sound(), store.has_no_key_twice(), store.maps(key, value)
  claim identical(store.value_of(key), value)

  value_of_maps(store, key)
  if value is some(held) { prove store.count(:exactly(key, held)) == 1 }
}

pub proof fn new_value_changes_key<K: SlotKey, V: Storable>(
  before: Store<K, V>,
  after: Store<K, V>,
  at: Position,
  value: V,
) {
  require before.is_sound(), after.changes_value_at(before, at, value)
  claim if before.held(before.cell(at)) is some(entry) {
    after.changes_key(before, entry.key, some(entry.value), some(value))
  }

  spec cell = before.cell(at)
  spec number = cell.place.subtable
  one_slot_changed(before, after, cell)
  unfold after.held(cell)
  unfold before.is_sound()
  if before.held(cell) is some(entry) {
    prove every which: Which<K, V> {
      after.count(which)
        == before.count(which)
          - which.count_of(entry.key, some(entry.value))
          + which.count_of(entry.key, some(value))
    } by {
      subtables.one_slot_changes_counts(
        before.subtables[number],
        after.subtables[number],
        cell.place.row,
        cell.slot,
        which,
      )
    }
  }
}

pub proof fn only_that_key_changes<K: SlotKey, V: Storable>(
  before: Store<K, V>,
  after: Store<K, V>,
  key: K,
  now: V?,
) {
  spec was = before.value_of(key)

  require before.is_sound(), before.has_no_key_twice(), after.changes_key(before, key, was, now)

  claim after.has_no_key_twice()
  claim after.count(:all) == before.count(:all) - Int(was is not none) + Int(now is not none)
  claim every other: K {
    identical(
      after.value_of(other),
      if identical(other, key) { now } else { before.value_of(other) },
    )
  } by {
    key_maps_anew(before, after, key, now, other)
    maps_one_value(after, other, if identical(other, key) { now } else { before.value_of(other) })
  }

  prove every other: K { after.count(:with_key(other)) <= 1 } by {
    key_maps_anew(before, after, key, now, other)
  }
}

proof fn key_maps_anew<K: SlotKey, V: Storable>(
  before: Store<K, V>,
  after: Store<K, V>,
  key: K,
  now: V?,
  other: K,
) {
  spec was = before.value_of(key)
  spec expected = if identical(other, key) { now } else { before.value_of(other) }

  require before.is_sound(), before.has_no_key_twice(), after.changes_key(before, key, was, now)

  claim after.maps(other, expected)

  value_of_maps(before, other)
  unfold Which<K, V>.with_key(other).count_of(key, was)
  unfold Which<K, V>.with_key(other).count_of(key, now)
}

pub proof fn no_key_changes<K: SlotKey, V: Storable>(
  before: Store<K, V>,
  after: Store<K, V>,
  key: K,
) {
  require before.is_sound(), before.has_no_key_twice(), after.keeps_entries_of(before)
  claim identical(after.value_of(key), before.value_of(key))

  value_of_maps(before, key)
  maps_one_value(after, key, before.value_of(key))
}

proof fn retaining_keeps_keys<K: SlotKey, V: Storable>(
  start: Store<K, V>,
  before: Store<K, V>,
  after: Store<K, V>,
  number: u8,
  earlier: Removed,
  more: Removed,
  removed: Removed,
) {
  require before.has_some_keys_of(start, earlier), after.differs_only_in(before, number)
  require after.subtables[number].has_some_keys_of(before.subtables[number], more)
  require removed.entries == earlier.entries + more.entries
  require removed.key_bytes == earlier.key_bytes + more.key_bytes
  claim after.has_some_keys_of(start, removed)

  prove every which: Which<K, V> {
    after.count(which) - before.count(which)
      == after.subtables[number].count(which) - before.subtables[number].count(which)
  } by {
    unfold before.count(which)
  }

  prove every cell: Cell {
    if after.held(cell) is some(now) {
      before.held(cell) is some(was) and now.tag == was.tag and identical(now.key, was.key)
    }
  }

  unfold before.is_sound()
}
