part of slivers

proof fn starts_empty<K: Hashable, V: Storable>(map: SliverMap<K, V>) {
  require every cell: stores.Cell { map.store.held(cell) is none }
  claim map.store.has_no_key_twice() and map.store.count(:all) == 0
  claim every key: K { map.value_of(key) is none } by {
    unfold map.store.value_of(map.form_of(key))
  }

  prove every which: subtables.Which<K.Stored, V> { map.store.count(which) == 0 } by {
    stores.counts_only_cells(map.store, which)
  }
}

proof fn lawful_key<K: Hashable, V: Storable>(map: SliverMap<K, V>, key: K) {
  spec probed = K.Stored.probe(key, map.store.seed)

  claim if map.is_valid() {
    map.store.hash_of(map.form_of(key)) == Hash(probed.0) and every stored: K.Stored {
      stored.is_key(key, probed.1) == identical(stored, map.form_of(key))
    }
  }

  unfold traits.is_lawful<K>(map.store.seed)
}

proof fn found_is_value<K: Hashable, V: Storable>(map: SliverMap<K, V>, key: K, found: Position?) {
  spec form = map.form_of(key)

  require map.is_valid()
  require if found is some(at) {
    map.store.has_key_in(map.store.cell(at), form)
  } else {
    map.store.count(:with_key(form)) == 0
  }

  claim map.is_at(key, found)

  stores.value_of_maps(map.store, form)
  if found is some(at) and map.store.held(map.store.cell(at)) is some(entry) {
    stores.held_key_maps(map.store, map.store.cell(at))
    stores.maps_one_value(map.store, form, some(entry.value))
    unfold map.store.held(map.store.cell(at))
  }
}
