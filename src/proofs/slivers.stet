part of slivers

proof fn starts_empty<K: Hashable, V: Storable>(map: SliverMap<K, V>) {
  require every cell: stores.Cell { map.store.held(cell) is none }
  claim map.store.has_no_key_twice() and map.store.count(:all) == 0
  claim map.store.count(:key_bytes) == 0
  claim every key: K { map.value_of(key) is none }

  prove every which: subtables.Which<K.Stored, V> { map.store.count(which) == 0 } by {
    stores.counts_only_cells(map.store, which)
  }
}

proof fn lawful_key<K: Hashable, V: Storable>(map: SliverMap<K, V>, key: K) {
  spec probed = K.Stored.probe(key, map.store.seed)

  claim if map.is_valid() {
    map.store.hash_of(map.form_of(key)) == Hash(probed.0) and every stored: K.Stored {
      stored.is_key(key, probed.1) == identical(stored, map.form_of(key))
    }
  }
}

proof fn found_is_value<K: Hashable, V: Storable>(map: SliverMap<K, V>, key: K, found: Position?) {
  spec form = map.form_of(key)

  require map.is_valid()
  require if found is some(at) {
    map.store.has_key_in(map.store.cell(at), form)
  } else {
    map.store.count(:with_key(form)) == 0
  }

  claim map.is_at(key, found)

  stores.value_of_maps(map.store, form)
  if found is some(at) and map.store.held(map.store.cell(at)) is some(entry) {
    stores.held_key_maps(map.store, map.store.cell(at))
    stores.maps_one_value(map.store, form, some(entry.value))
  }
}

proof fn one_key_changed<K: Hashable, V: Storable>(
  before: SliverMap<K, V>,
  after: SliverMap<K, V>,
  key: K,
  now: V?,
) {
  spec was = before.value_of(key)
  spec bytes = subtables.Which<K.Stored, V>.key_bytes

  claim if before.is_valid()
      and after.store.changes_key(before.store, before.form_of(key), was, now)
      and after.size == before.size - Int(was is not none) + Int(now is not none)
      and after.budget.key_bytes
        == before.budget.key_bytes
          - bytes.count_of(before.form_of(key), was)
          + bytes.count_of(before.form_of(key), now) {
    after.is_update_of(before, key, now)
  }

  if before.is_valid() and after.store.changes_key(before.store, before.form_of(key), was, now) {
    stores.only_that_key_changes(before.store, after.store, before.form_of(key), now)
  }
}

proof fn no_key_changed<K: Hashable, V: Storable>(before: SliverMap<K, V>, after: SliverMap<K, V>) {
  claim if before.is_valid()
      and after.store.keeps_entries_of(before.store)
      and after.size == before.size
      and after.budget.key_bytes == before.budget.key_bytes {
    after.has_entries_of(before)
  }

  if before.is_valid() and after.store.keeps_entries_of(before.store) {
    prove every key: K { identical(after.value_of(key), before.value_of(key)) } by {
      stores.no_key_changes(before.store, after.store, before.form_of(key))
    }
  }
}

proof fn value_was_replaced<K: Hashable, V: Storable>(
  before: SliverMap<K, V>,
  after: SliverMap<K, V>,
  key: K,
  at: Position,
  value: V,
) {
  require after.store.changes_value_at(before.store, at, value), after.size == before.size
  require after.budget.key_bytes == before.budget.key_bytes
  claim if before.is_valid() and before.is_at(key, at) {
    after.is_update_of(before, key, some(value))
  }

  if before.is_valid() {
    stores.new_value_changes_key(before.store, after.store, at, value)
  }

  one_key_changed(before, after, key, some(value))
}

proof fn key_was_added<K: Hashable, V: Storable>(
  before: SliverMap<K, V>,
  after: SliverMap<K, V>,
  key: K,
  value: V,
  at: Position,
) {
  spec form = before.form_of(key)
  spec bytes = subtables.Which<K.Stored, V>.key_bytes
  spec was_added = before.is_valid()
    and before.value_of(key) is none
    and after.size == before.size + 1
    and after.budget.key_bytes == before.budget.key_bytes + bytes.count_of(form, some(value))
    and after.store.changes_key(before.store, form, none, some(value))
    and after.store.has_key_in(after.store.cell(at), form)

  claim if was_added {
    after.is_update_of(before, key, some(value)) and after.is_at(key, at)
  }

  one_key_changed(before, after, key, some(value))
  if was_added { found_is_value(after, key, at) }
}

proof fn key_was_taken_out<K: Hashable, V: Storable>(
  before: SliverMap<K, V>,
  after: SliverMap<K, V>,
  key: K,
  at: Position,
  bytes: Size,
) {
  require bytes == before.store.key(at).pointed_to_bytes()
  require after.size == before.size - 1, after.budget.key_bytes == before.budget.key_bytes - bytes
  claim if before.is_valid()
      and before.is_at(key, at)
      and after.store.changes_key(before.store, before.form_of(key), before.value_of(key), none) {
    after.is_update_of(before, key, none)
  }

  one_key_changed(before, after, key, none)
}

proof fn absent_keys_stay_absent<K: Hashable, V: Storable>(
  before: SliverMap<K, V>,
  after: SliverMap<K, V>,
) {
  require before.is_valid(), after.is_valid(), after.store.seed == before.store.seed
  require every key: K.Stored {
    after.store.count(:with_key(key)) <= before.store.count(:with_key(key))
  }

  claim every key: K {
    if before.value_of(key) is none { after.value_of(key) is none }
  } by {
    stores.value_of_maps(before.store, before.form_of(key))
  }
}

// Whether this value has been written to the place that `get` lends for this key.
pub spec fn SliverMap.is_written_from(self, before: SliverMap<K, V>, key: K, value: V) -> Bool {
  @size == before.size and @budget.key_bytes == before.budget.key_bytes and any at: Position {
    before.is_at(key, at) and @store.changes_value_at(before.store, at, value)
  }
}

pub proof fn writing_changes_one_key<K: Hashable, V: Storable>(
  before: SliverMap<K, V>,
  after: SliverMap<K, V>,
  key: K,
  value: V,
) {
  require before.is_valid(), after.is_written_from(before, key, value)
  claim after.is_update_of(before, key, some(value))

  prove every at: Position {
    if before.is_at(key, at) and after.store.changes_value_at(before.store, at, value) {
      after.is_update_of(before, key, some(value))
    }
  } by {
    value_was_replaced(before, after, key, at, value)
  }
}

proof fn doubling_adds_a_sliver<K: Hashable, V: Storable>(
  smaller: shapes.Shape,
  larger: shapes.Shape,
) {
  require larger.is_a_sliver_more_than(smaller)
  claim bytes_of_rows_spec<K, V>(larger.rows())
    == bytes_of_rows_spec<K, V>(smaller.rows()) + bytes_of_rows_spec<K, V>(smaller.small_rows)
}
