// The terms that the map's claims are written in. None of them is ever compiled.
part of slivers

// Whether each key is in just one slot, where a lookup would find it, and the map has counted them
// and their bytes. It's true of a new map if its type of key is lawful, and every call keeps it
// true.
pub spec fn SliverMap.is_valid(self) -> Bool {
  key_forms.is_lawful<K>(@store.seed)
    and @store.is_sound()
    and @store.has_no_key_twice()
    and @size == @store.count(:all)
    and @budget.key_bytes == @store.count(:key_bytes)
}

// What `get` returns for this key.
pub spec fn SliverMap.value_of(self, key: K) -> V? { @store.value_of(@form_of(key)) }

// Whether the map is valid, this key now has this value or is absent, and every other key has what
// it had before.
pub spec fn SliverMap.is_update_of(self, before: SliverMap<K, V>, key: K, value: V?) -> Bool {
  @is_valid()
    and @size == before.size - Int(before.value_of(key) is not none) + Int(value is not none)
    and every other: K {
      identical(
        @value_of(other),
        if identical(other, key) { value } else { before.value_of(other) },
      )
    }
}

// Whether the map is valid, and every key has what it had before.
pub spec fn SliverMap.has_entries_of(self, before: SliverMap<K, V>) -> Bool {
  @is_valid()
    and @size == before.size
    and every key: K { identical(@value_of(key), before.value_of(key)) }
}

// Whether the key now has this value and no other key has changed. The outcome has to hold the
// value that the key had before, and say how many doublings were early.
spec fn SliverMap.has_put(
  self,
  before: SliverMap<K, V>,
  key: K,
  value: V,
  outcome: Put<V>,
) -> Bool {
  early = @early_growths - before.early_growths
  earlier = if outcome is :replaced(replaced) { some(replaced) } else { none }
  (if outcome is :grew_early(count) { count == early and count > 0 } else { early == 0 })
    and if before.is_valid() {
      @is_update_of(before, key, some(value)) and identical(before.value_of(key), earlier)
    }
}

// Whether the key is at this position, with the value that it had or else with this one, and no
// other key has changed.
spec fn SliverMap.has_found_or_added(
  self,
  before: SliverMap<K, V>,
  key: K,
  value: V,
  at: Position,
) -> Bool {
  if before.is_valid() {
    @is_update_of(before, key, some(before.value_of(key) else value)) and @is_at(key, at)
  }
}

// Whether the refused key was new, every entry is still there, and the limit that's named was met.
spec fn SliverMap.has_refused(self, before: SliverMap<K, V>, key: K, reason: NoRoom) -> Bool {
  (if before.is_valid() { before.value_of(key) is none and @has_entries_of(before) })
    and (if reason is :overshoot_reached { not @may_overshoot() })
    and (if reason is :ceiling_reached { @ceiling_shuts_out(key) })
}

// Whether all the growth since `before` has kept to the options. At most one doubling has gone
// uncounted, and the target allowed it. If any was early, the map is within its overshoot.
pub spec fn SliverMap.grew_fairly_from(self, before: SliverMap<K, V>) -> Bool {
  Options { spare_percent, overshoot_percent, .. } = @options
  was = before.store.shape
  early = @early_growths - before.early_growths
  uncounted = @uncounted_doublings_since(before)
  @options == before.options
    and early >= 0
    and uncounted <= 1
    and (uncounted <= 0
      or 100 * (was.slots() + was.sliver()) <= (100 + spare_percent) * before.size)
    and (early == 0
      or 100 * @store.shape.slots()
        <= (100 + spare_percent + overshoot_percent) * max(before.size, 2048))
}

spec fn SliverMap.uncounted_doublings_since(self, before: SliverMap<K, V>) -> Int {
  @store.shape.doublings()
    - before.store.shape.doublings()
    - (@early_growths - before.early_growths)
}

// Whether one more doubling would leave the map within its overshoot.
pub spec fn SliverMap.may_overshoot(self) -> Bool {
  targets.may_grow_early(@store.shape, @size, @options.spare_percent, @options.overshoot_percent)
}

spec fn SliverMap.form_of(self, key: K) -> K.Stored { key_forms.stored_form(key, @store.seed) }

// Whether the key is at this position, or is nowhere if that's none.
spec fn SliverMap.is_at(self, key: K, position: Position?) -> Bool {
  at = position else return @value_of(key) is none
  @store.held(@store.cell(at)) is some(entry)
    and identical(entry.key, @form_of(key))
    and identical(@value_of(key), some(entry.value))
    and identical(@store.value(at), entry.value)
}

// Whether the target and the ceiling both allow a doubling for a new key that joins this many other
// entries.
spec fn SliverMap.is_due_to_grow(self, others: Size, added_bytes: Int) -> Bool {
  targets.is_time_to_grow(@store.shape, others, @options.spare_percent)
    and @fits_key_spec(added_bytes)
    and @fits_doubling_spec(added_bytes)
}

// Whether one subtable has doubled for a new key just if that was due, and any others were counted
// as early. That has to hold for a key that's then refused, too.
spec fn SliverMap.has_grown_for_key(
  self,
  before: SliverMap<K, V>,
  others: Size,
  added_bytes: Int,
) -> Bool {
  @grew_fairly_from(before)
    and @uncounted_doublings_since(before) == Int(before.is_due_to_grow(others, added_bytes))
}

// Whether a refusal was called for. A key whose bytes don't fit is refused at once, and nothing
// changes. Any other refusal follows a failed search.
spec fn SliverMap.had_to_refuse(
  self,
  before: SliverMap<K, V>,
  hash: Hash,
  added_bytes: Int,
  reason: NoRoom,
) -> Bool {
  if before.fits_key_spec(added_bytes) {
    @is_out_of_room(hash, added_bytes, reason)
  } else {
    reason is :ceiling_reached and identical(self, before)
  }
}

// Whether the key's own bytes don't fit, or else its search has failed and a doubling doesn't.
spec fn SliverMap.ceiling_shuts_out(self, key: K) -> Bool {
  added_bytes = K.Stored.bytes_once_packed(key)
  not @fits_key_spec(added_bytes) or @is_out_of_room(@probe(key).0, added_bytes, :ceiling_reached)
}

// Whether a search finds no room for this hash, and this is the first reason not to grow for it.
spec fn SliverMap.is_out_of_room(self, hash: Hash, added_bytes: Int, reason: NoRoom) -> Bool {
  is_saturated = @store.is_saturated(hash)
  @store.is_crowded(hash) and searches.is_stuck(@store, hash) and match reason {
    :too_many_with_same_hash => is_saturated
    :overshoot_reached => not is_saturated and not @may_overshoot()
    :ceiling_reached =>
      not is_saturated and @may_overshoot() and not @fits_doubling_spec(added_bytes)
  }
}

// Whether the copy of this subtable was within the ceiling, and the peak counts it. While it's
// made, all the old rows and keys exist beside its new rows.
spec fn SliverMap.counted_copy(self, before: SliverMap<K, V>, subtable: u8) -> Bool {
  bytes = before.budget.bytes() + bytes_of_rows_spec<K, V>(@store.subtables[subtable].rows())
  @budget.peak_bytes == max(before.budget.peak_bytes, bytes)
    and if @budget.ceiling is some(most) { bytes <= most }
}

// The `added_bytes` of a rename, which is what its new key points to beyond the old one.
spec fn SliverMap.added_bytes_spec(self, old_key: K, new_key: K) -> Int {
  max(K.Stored.bytes_once_packed(new_key) - @form_of(old_key).pointed_to_bytes(), 0)
}
