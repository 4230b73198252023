// Finds room for a new key, by doubling a subtable if it must, or else refuses the key.
part of slivers

// A subtable only doubles for a key that's being added, and only early after a search for its room.
claim never uses Store.grow except [SliverMap.grow_on_target, SliverMap.grow_early]
claim never uses SliverMap.grow_on_target except [SliverMap.admit, SliverMap.admit_in_place_of]
claim never uses SliverMap.grow_early except [SliverMap.make_room, SliverMap.admit_in_place_of]

// Returns an empty slot for a new key that points to this many bytes. The usual case is kept short,
// since the fewer instructions a call takes, the more calls the processor can overlap while it
// waits for memory.
inline fn SliverMap.admit(edit self, hash: Hash, key_bytes: Size) -> Position fails NoRoom {
  claim @store.keeps_entries_of(old @store)
  claim if succeeds {
    hash.has_candidate(result.bucket) and @fits_key_spec(key_bytes)
  }

  // Growth that isn't reported leaves the map within its target.
  claim if @early_growths == old @early_growths and @store.shape != old @store.shape {
    100 * @store.shape.slots() <= (100 + @options.spare_percent) * @size
  }

  // It doubles one subtable as soon as the target and the ceiling allow, and counts any others as
  // early. All of that holds for a key that's then refused, too.
  claim @grew_fairly_from(old self)
  claim @uncounted_doublings_since(old self) == Int((old self).is_due_to_grow(key_bytes))
  claim if fails :overshoot_reached { not @may_overshoot() }
  claim if fails :too_many_with_same_hash { @store.is_saturated(hash) }

  // A key whose own bytes don't fit is refused at once. Any other refusal follows a failed search.
  claim if not (old self).fits_key_spec(key_bytes) {
    fails :ceiling_reached and identical(self, old self)
  } else if fails reason {
    @is_out_of_room(hash, key_bytes, reason)
  }

  claim @budget.keeps_ceiling_and_keys_of(old @budget)

  // A key that fits and has a hole waiting for it is accepted, with no early growth.
  claim if (old self).fits_key_spec(key_bytes)
      and not (old self).is_due_to_grow(key_bytes)
      and not (old @store).is_crowded(hash) {
    succeeds and @early_growths == old @early_growths
  }

  if key_bytes > 0 and not @fits_key(key_bytes) { fail :ceiling_reached }
  @grow_on_target(@size, key_bytes)

  // That's the only doubling that goes uncounted, since a search's are all early.
  prove @uncounted_doublings_since(old self) == Int((old self).is_due_to_grow(key_bytes))
  @store.vacancy(hash) else @make_room(hash, key_bytes)
}

// Frees a slot for a key whose candidate buckets are all full.
simd fn SliverMap.make_room(edit self, hash: Hash, key_bytes: Size) -> Position fails NoRoom {
  proved require @store.is_crowded(hash) and @fits_key_spec(key_bytes)
  claim never uses Store.grow except [SliverMap.grow_early]
  claim @store.keeps_entries_of(old @store)
  claim if succeeds {
    hash.has_candidate(result.bucket) and @fits_key_spec(key_bytes)
  }

  claim @early_growths >= old @early_growths
  claim @early_growths > old @early_growths or @store.shape == old @store.shape
  claim @uncounted_doublings_since(old self) == 0 and @grew_fairly_from(old self)
  claim @budget.keeps_ceiling_and_keys_of(old @budget)
  claim if fails reason { @is_out_of_room(hash, key_bytes, reason) }

  loop {
    invariant @budget.keeps_ceiling_and_keys_of(old @budget)
    invariant @store.keeps_entries_of(old @store)
    invariant @store.is_crowded(hash) and @fits_key_spec(key_bytes)
    invariant @uncounted_doublings_since(old self) == 0 and @grew_fairly_from(old self)

    if @search.make_room(edit @store, hash) is some(position) { return position }
    @grow_early(hash, key_bytes)
    if @store.vacancy(hash) is some(position) { return position }
  }
}

// Is `admit` for a new key that may use the slot and the bytes of the old key, which is `at` there.
// It removes that entry and returns its value too. The entry is in the map whenever a subtable
// doubles, since its slot could otherwise be taken, and a refusal would then lose it.
simd fn SliverMap.admit_in_place_of(
  edit self,
  old_key: K,
  at: Position,
  hash: Hash,
  key_bytes: Size,
) -> (Position, V) fails NoRoom {
  spec more_bytes = max(key_bytes - (old @store).key(at).pointed_to_bytes(), 0)
  spec is_due = targets.is_time_to_grow(
    old @store.shape,
    max(old @size - 1, 0),
    old @options.spare_percent,
  ) and (old self).fits_doubling_spec(more_bytes)

  proved require if @is_valid() { @is_at(old_key, at) }
  claim if (old self).is_valid() {
    if succeeds {
      @is_update_of(old self, old_key, none)
        and identical((old self).value_of(old_key), some(result.1))
    } else {
      @has_entries_of(old self)
    }
  }

  claim if succeeds {
    hash.has_candidate(result.0.bucket) and @fits_key_spec(key_bytes)
  }

  claim @grew_fairly_from(old self) and @budget.keeps_ceiling_of(old @budget)
  claim @store.seed == old @store.seed and @uncounted_doublings_since(old self) == Int(is_due)
  claim @store.shape.doublings() > (old @store.shape).doublings()
    or @budget.peak_bytes == old @budget.peak_bytes
  claim if not (old self).fits_key_spec(more_bytes) {
    fails :ceiling_reached and identical(self, old self)
  } else if fails reason {
    @is_out_of_room(hash, more_bytes, reason)
  }

  old_bytes = @store.key(at).pointed_to_bytes()
  added_bytes: Size = max(key_bytes - old_bytes, 0)
  if added_bytes > 0 and not @fits_key(added_bytes) { fail :ceiling_reached }

  var from = if @grow_on_target(@size - 1, added_bytes) { @locate(old_key) } else { at }
  proof no_key_changed(old self, self)
  loop {
    invariant @store.keeps_entries_of(old @store) and @size == old @size
    invariant if (old self).is_valid() { @has_entries_of(old self) and @is_at(old_key, from) }
    invariant @budget.keeps_ceiling_and_keys_of(old @budget)
    invariant @fits_key_spec(added_bytes) and @grew_fairly_from(old self)
    invariant @uncounted_doublings_since(old self) == Int(is_due)
    invariant @store.shape.doublings() > (old @store.shape).doublings()
      or @budget.peak_bytes == old @budget.peak_bytes
    invariant SliverMap.grow_early.calls.size <= Search.make_room.calls.size

    if @search.trade_slot(edit @store, from, hash) is some(traded) {
      @size -= 1
      @budget.remove_keys(old_bytes)
      prove if (old self).is_valid() {
        @store.changes_key(old @store, @form_of(old_key), (old self).value_of(old_key), none)
      }

      proof key_was_taken_out(old self, self, old_key, at, old_bytes)
      return traded
    }

    proof no_key_changed(old self, self)
    @grow_early(hash, added_bytes)
    proof no_key_changed(old self, self)
    from = @locate(old_key)
  }
}

// Doubles a subtable for a new key that joins this many entries, if the target and the ceiling
// allow. Returns whether it did.
inline fn SliverMap.grow_on_target(edit self, entries: Size, key_bytes: Size) -> ignorable Bool {
  claim result
    == (targets.is_time_to_grow(old @store.shape, entries, @options.spare_percent)
      and (old self).fits_doubling_spec(key_bytes))

  is_due = entries >= @band.grows_from
    and targets.is_time_to_grow(@store.shape, entries, @options.spare_percent)
    and @fits_doubling(key_bytes)
  if is_due {
    @grow(key_bytes)
    @keeps_room_above = none
  }

  is_due
}

fn SliverMap.grow_early(edit self, hash: Hash, key_bytes: Size) fails NoRoom {
  // The map only grows early, or refuses a key whose bytes fit, if the key's buckets are all full,
  // and so is every bucket that one of their entries could move to.
  proved require @store.is_crowded(hash) and searches.is_stuck(@store, hash)
  claim @store.keeps_entries_of(old @store) and @uncounted_doublings_since(old self) == 0
  claim @budget.keeps_ceiling_and_keys_of(old @budget)
  claim if succeeds {
    @early_growths == old @early_growths + 1
      and @grew_fairly_from(old self)
      and @fits_key_spec(key_bytes)
  } else {
    identical(self, old self)
  }

  claim if fails reason { @is_out_of_room(hash, key_bytes, reason) }

  if @store.is_saturated(hash) { fail :too_many_with_same_hash }
  Options { spare_percent, overshoot_percent, .. } = @options
  if not targets.may_grow_early(@store.shape, @size, spare_percent, overshoot_percent) {
    fail :overshoot_reached
  }

  if not @fits_doubling(key_bytes) { fail :ceiling_reached }
  @grow(key_bytes)
  @early_growths += 1
  @keeps_room_above = max(@size - @store.shape.sliver(), 0)
}

// Doubles a subtable for a new key that points to this many bytes.
fn SliverMap.grow(edit self, key_bytes: Size) {
  proved require @fits_doubling_spec(key_bytes)
  claim @store.keeps_entries_of(old @store) and @store.shape == (old @store.shape).grown()
  claim @counted_copy(old self, (old @store.shape).next_to_double())
  claim @store.shape.is_a_sliver_more_than(old @store.shape)
  claim @budget.keeps_ceiling_and_keys_of(old @budget)
  claim @fits_key_spec(key_bytes)

  @budget.replace_subtable(old_bytes: @sliver_bytes(), new_bytes: 2 * @sliver_bytes())
  @store.grow()
  proof doubling_adds_a_sliver<K, V>(old @store.shape, @store.shape)
  spreading.spread_room(edit @store)
  @band = targets.band(@store.shape, @options.spare_percent)
}
