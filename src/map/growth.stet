// Finds room for a new key, by doubling a subtable if it must, or else refuses the key.
//
// A put goes through `admit`, and a rename through `admit_in_place_of`. Those differ only in how
// they search for a slot, and both leave every rule to the same two steps: `prepare_for_key` before
// the first search, and `grow_early` after each one that fails.
//
// `added_bytes` is what the new key would add to the map's bytes. For a put that's all that the key
// points to, and for a rename it's only what the new key has beyond the old one.
part of slivers

// A subtable only doubles for a key that's being added, and only early after a search for its room.
claim never uses Store.grow except [SliverMap.grow_on_target, SliverMap.grow_early]
claim never uses SliverMap.grow_on_target except [SliverMap.prepare_for_key]
claim never uses SliverMap.prepare_for_key except [SliverMap.admit, SliverMap.admit_in_place_of]
claim never uses SliverMap.grow_early except [SliverMap.make_room, SliverMap.admit_in_place_of]

// Returns an empty slot for a new key. The usual case is kept short, since the fewer instructions a
// call takes, the more calls the processor can overlap while it waits for memory.
inline fn SliverMap.admit(edit self, hash: Hash, added_bytes: Size) -> Position fails NoRoom {
  claim @store.keeps_entries_of(old @store) and @budget.keeps_ceiling_and_keys_of(old @budget)
  claim if succeeds {
    hash.has_candidate(result.bucket) and @fits_key_spec(added_bytes)
  }

  claim @has_grown_for_key(old self, old @size, added_bytes)
  claim if succeeds { (old self).fits_key_spec(added_bytes) }
  claim if fails reason { @had_to_refuse(old self, hash, added_bytes, reason) }

  // Growth that isn't reported leaves the map within its target.
  claim if @early_growths == old @early_growths and @store.shape != old @store.shape {
    100 * @store.shape.slots() <= (100 + @options.spare_percent) * @size
  }

  // A key that fits and has a hole waiting for it is accepted, with no early growth.
  claim if (old self).fits_key_spec(added_bytes)
      and not (old self).is_due_to_grow(old @size, added_bytes)
      and not (old @store).is_crowded(hash) {
    succeeds and @early_growths == old @early_growths
  }

  @prepare_for_key(@size, added_bytes)

  // That's the only doubling that goes uncounted, since a search's are all early.
  prove @has_grown_for_key(old self, old @size, added_bytes)
  @store.vacancy(hash) else @make_room(hash, added_bytes)
}

// Frees a slot for a key whose candidate buckets are all full.
simd fn SliverMap.make_room(edit self, hash: Hash, added_bytes: Size) -> Position fails NoRoom {
  proved require @store.is_crowded(hash) and @fits_key_spec(added_bytes)
  claim never uses Store.grow except [SliverMap.grow_early]
  claim @store.keeps_entries_of(old @store)
  claim if succeeds {
    hash.has_candidate(result.bucket) and @fits_key_spec(added_bytes)
  }

  claim @early_growths >= old @early_growths
  claim @early_growths > old @early_growths or @store.shape == old @store.shape
  claim @uncounted_doublings_since(old self) == 0 and @grew_fairly_from(old self)
  claim @budget.keeps_ceiling_and_keys_of(old @budget)
  claim if fails reason { @is_out_of_room(hash, added_bytes, reason) }

  loop {
    invariant @budget.keeps_ceiling_and_keys_of(old @budget)
    invariant @store.keeps_entries_of(old @store)
    invariant @store.is_crowded(hash) and @fits_key_spec(added_bytes)
    invariant @uncounted_doublings_since(old self) == 0 and @grew_fairly_from(old self)

    if @search.make_room(edit @store, hash) is some(position) { return position }
    @grow_early(hash, added_bytes)
    if @store.vacancy(hash) is some(position) { return position }
  }
}

// Is `admit` for a new key that points to `new_bytes`, and may use the slot and the bytes of the
// old key, which is `at` there. It removes that entry and returns its value too. The entry is in
// the map whenever a subtable doubles, since its slot could otherwise be taken, and a refusal would
// lose it.
simd fn SliverMap.admit_in_place_of(
  edit self,
  old_key: K,
  at: Position,
  hash: Hash,
  new_bytes: Size,
) -> (Position, V) fails NoRoom {
  spec others = max(old @size - 1, 0)
  spec added_bytes_spec = max(new_bytes - (old @store).key(at).pointed_to_bytes(), 0)

  proved require if @is_valid() { @is_at(old_key, at) }
  claim if (old self).is_valid() {
    if succeeds {
      @is_update_of(old self, old_key, none)
        and identical((old self).value_of(old_key), some(result.1))
    } else {
      @has_entries_of(old self)
    }
  }

  claim @store.seed == old @store.seed and @budget.keeps_ceiling_of(old @budget)
  claim if succeeds {
    hash.has_candidate(result.0.bucket) and @fits_key_spec(new_bytes)
  }

  claim @has_grown_for_key(old self, others, added_bytes_spec)
  claim if succeeds { (old self).fits_key_spec(added_bytes_spec) }
  claim if fails reason { @had_to_refuse(old self, hash, added_bytes_spec, reason) }
  claim @store.shape.doublings() > (old @store.shape).doublings()
    or @budget.peak_bytes == old @budget.peak_bytes

  old_bytes = @store.key(at).pointed_to_bytes()
  added_bytes: Size = max(new_bytes - old_bytes, 0)
  var from = if @prepare_for_key(@size - 1, added_bytes) { @locate(old_key) } else { at }
  proof no_key_changed(old self, self)
  loop {
    invariant @store.keeps_entries_of(old @store) and @size == old @size
    invariant if (old self).is_valid() { @has_entries_of(old self) and @is_at(old_key, from) }
    invariant @budget.keeps_ceiling_and_keys_of(old @budget) and @fits_key_spec(added_bytes)
    invariant @has_grown_for_key(old self, others, added_bytes)
    invariant @store.shape.doublings() > (old @store.shape).doublings()
      or @budget.peak_bytes == old @budget.peak_bytes
    invariant SliverMap.grow_early.calls.size <= Search.make_room.calls.size

    if @search.trade_slot(edit @store, from, hash) is some(traded) {
      @size -= 1
      @budget.remove_keys(old_bytes)
      prove if (old self).is_valid() {
        @store.changes_key(old @store, @form_of(old_key), (old self).value_of(old_key), none)
      }

      proof key_was_taken_out(old self, self, old_key, at, old_bytes)
      return traded
    }

    proof no_key_changed(old self, self)
    @grow_early(hash, added_bytes)
    proof no_key_changed(old self, self)
    from = @locate(old_key)
  }
}

// Refuses a new key whose bytes don't fit, and otherwise doubles a subtable if that's due. The key
// would join this many other entries. Returns whether a subtable doubled.
inline fn SliverMap.prepare_for_key(edit self, others: Size, added_bytes: Size) -> ignorable Bool
    fails NoRoom {
  // The map's type claims that there's always room for the next halving, so 0 bytes always fit. Not
  // asking saves time for all the keys that point to nothing.
  if added_bytes > 0 and not @fits_key(added_bytes) { fail :ceiling_reached }
  @grow_on_target(others, added_bytes)
}

inline fn SliverMap.grow_on_target(edit self, others: Size, added_bytes: Size) -> Bool {
  proved require @fits_key_spec(added_bytes)
  claim result == (old self).is_due_to_grow(others, added_bytes)

  is_due = others >= @band.grows_from
    and targets.is_time_to_grow(@store.shape, others, @options.spare_percent)
    and @fits_doubling(added_bytes)
  if is_due {
    @grow(added_bytes)
    @keeps_room_above = none
  }

  is_due
}

// Doubles a subtable after a search has failed, or refuses the key if it may not.
fn SliverMap.grow_early(edit self, hash: Hash, added_bytes: Size) fails NoRoom {
  // The map only grows early, or refuses a key whose bytes fit, if the key's buckets are all full,
  // and so is every bucket that one of their entries could move to.
  proved require @store.is_crowded(hash) and searches.is_stuck(@store, hash)
  claim @store.keeps_entries_of(old @store) and @uncounted_doublings_since(old self) == 0
  claim @budget.keeps_ceiling_and_keys_of(old @budget)
  claim if succeeds {
    @early_growths == old @early_growths + 1
      and @grew_fairly_from(old self)
      and @fits_key_spec(added_bytes)
  } else {
    identical(self, old self)
  }

  claim if fails reason { @is_out_of_room(hash, added_bytes, reason) }

  if @store.is_saturated(hash) { fail :too_many_with_same_hash }
  Options { spare_percent, overshoot_percent, .. } = @options
  if not targets.may_grow_early(@store.shape, @size, spare_percent, overshoot_percent) {
    fail :overshoot_reached
  }

  if not @fits_doubling(added_bytes) { fail :ceiling_reached }
  @grow(added_bytes)
  @early_growths += 1
  @keeps_room_above = max(@size - @store.shape.sliver(), 0)
}

// Doubles the subtable whose turn it is, for a new key.
fn SliverMap.grow(edit self, added_bytes: Size) {
  proved require @fits_doubling_spec(added_bytes)
  claim @store.keeps_entries_of(old @store) and @store.shape == (old @store.shape).grown()
  claim @counted_copy(old self, (old @store.shape).next_to_double())
  claim @store.shape.is_a_sliver_more_than(old @store.shape)
  claim @budget.keeps_ceiling_and_keys_of(old @budget)
  claim @fits_key_spec(added_bytes)

  @budget.replace_subtable(old_bytes: @sliver_bytes(), new_bytes: 2 * @sliver_bytes())
  @store.grow()
  proof doubling_adds_a_sliver<K, V>(old @store.shape, @store.shape)
  spreading.spread_room(edit @store)
  @band = targets.band(@store.shape, @options.spare_percent)
}
