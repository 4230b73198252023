// Finds, adds and takes out the entry of one key, and keeps the map's counts in step.
part of slivers

// Returns the key's hash, and what else a call works out about the key just once. `V: Any` promises
// to drop no value, so that a `require` may call this even if the values have a cleanup.
inline fn SliverMap.probe<K, V: Any>(self, key: K) -> (Hash, ProbeOf<K, K.Stored>) {
  (unmixed, probe) = K.Stored.probe(key, @store.seed)
  (Hash(unmixed), probe)
}

type ProbeOf<K, Form: key_forms.KeyForm<K>> = Form.Probe

// `hash` and `probe` are the key's.
inline fn SliverMap.find(self, key: K, hash: Hash, probe: ProbeOf<K, K.Stored>) -> Position? {
  proved require identical((hash, probe), @probe(key))
  claim if @is_valid() { @is_at(key, result) } by { found_is_value(self, key, result) }

  proof lawful_key(self, key)
  @store.find(hash, key_forms.WantedKey<K, K.Stored> { key, probe })
}

inline fn find_by_str<V: Storable>(
  map: SliverMap<Text, V>,
  key: Str,
  probe: TextProbe,
) -> Position? {
  proved require identical(probe, TextProbe(key, map.store.seed))
  claim if map.is_valid() { map.is_at(key, result) } by { found_is_value(map, key, result) }

  map.store.find(Hash(probe.hash), texts.WantedStr { text: key, probe })
}

// Finds a key again, after a doubling may have moved it.
fn SliverMap.locate(self, key: K) -> Position {
  claim if @is_valid() { @is_at(key, result) }

  (hash, probe) = @probe(key)
  @find(key, hash, probe) else panic("a key was lost in a doubling")
}

inline fn SliverMap.find_or_add(edit self, take key: K, take value: V) -> Position fails NoRoom {
  claim if succeeds { @has_found_or_added(old self, key, value, result) }
  claim if fails reason { @has_refused(old self, key, reason) } by {
    no_key_changed(old self, self)
  }

  claim @grew_fairly_from(old self) and @budget.keeps_ceiling_of(old @budget)

  (hash, probe) = @probe(key)
  @store.prefetch_candidates(hash)
  if @find(key, hash, probe) is some(position) { return position }
  position = @admit(hash, K.Stored.bytes_once_packed(key))
  @add(position, hash, K.Stored.pack(key, probe), value)
  proof key_was_added(old self, self, old key, old value, position)
  position
}

inline fn find_or_add_by_str<V: Storable>(
  edit map: SliverMap<Text, V>,
  key: Str,
  take value: V,
) -> Position fails NoRoom {
  claim if succeeds { map.has_found_or_added(old map, key, value, result) }
  claim if fails reason { map.has_refused(old map, key, reason) } by {
    no_key_changed(old map, map)
  }

  claim map.grew_fairly_from(old map) and map.budget.keeps_ceiling_of(old map.budget)

  probe = TextProbe(key, map.store.seed)
  if find_by_str(map, key, probe) is some(position) { return position }
  proof lawful_key(map, key)
  hash = Hash(probe.hash)
  position = map.admit(hash, texts.packed_bytes(key))
  map.add(position, hash, probe.pack(key), value)
  proof key_was_added(old map, map, key, old value, position)
  position
}

// Adds an entry whose key isn't in the map, in the slot that `admit` returned for it.
inline fn SliverMap.add(edit self, at: Position, hash: Hash, take key: K.Stored, take value: V) {
  proved require hash.has_candidate(at.bucket) and @fits_key_spec(key.pointed_to_bytes())
  claim @size == old @size + 1 and @store.shape == old @store.shape
  claim @budget.key_bytes == old @budget.key_bytes + key.pointed_to_bytes()
  claim @budget.peak_bytes == max(old @budget.peak_bytes, @budget.bytes())
  claim if (old @store).is_sound() and hash == (old @store).hash_of(key) {
    @store.changes_key(old @store, key, none, some(value))
      and @store.has_key_in(@store.cell(at), key)
  }

  @budget.add_key(key.pointed_to_bytes())
  proof stores.candidate_is_home(@store.shape, hash, at.bucket)
  @store.fill(at, Entry { tag: hash.tag_in(at.bucket), key, value })
  @size += 1
  @added_hashes +%= hash.bits
}

// Removes the entry in this slot, and moves no other. Its key is freed here, so that it's gone
// before any halving, whose copy is counted without it.
inline fn SliverMap.take_out(edit self, at: Position) -> V {
  entry = @store.vacate(at)
  @size -= 1
  @budget.remove_keys(entry.key.pointed_to_bytes())
  entry.value
}
