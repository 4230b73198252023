// Gives memory back after removals, by halving subtables.
part of slivers

inline fn SliverMap.shrink_after_one(edit self) {
  if @size < @band.shrinks_below or @shrink_delay > 0 { @shrink_after(removals: 1) }
}

// Halves subtables, one after another, until the map is back at its target.
fn SliverMap.shrink_after(edit self, removals: Size) {
  claim @store.keeps_entries_of(old @store)
  claim @store.shape.doublings() <= (old @store.shape).doublings()
  claim @budget.keeps_ceiling_and_keys_of(old @budget)

  // Only a search that failed can leave it too large, whatever the ceiling is.
  claim if targets.is_time_to_shrink(@store.shape, @size, @options.spare_percent) {
    @keeps_room_above is not none or @shrink_delay != 0
  }

  @shrink_delay = max(@shrink_delay - removals, 0)
  if @keeps_room_above is some(size) and @size > size { return }
  @keeps_room_above = none
  while @shrink_delay == 0
      and targets.is_time_to_shrink(@store.shape, @size, @options.spare_percent) {
    if thinning.thin_out(edit @store, edit @search) {
      @shrink()
    } else {
      // The wait has to end before the entries run out. There are some, or there'd have been room.
      @shrink_delay = min(@store.shape.sliver(), @size.ceil_div(2))
    }
  }
}

fn SliverMap.shrink(edit self) {
  claim @store.keeps_entries_of(old @store)
  claim @store.shape.doublings() == (old @store.shape).doublings() - 1
  claim @counted_copy(old self, (old @store.shape).last_doubled())
  claim @budget.keeps_ceiling_and_keys_of(old @budget)

  @budget.replace_subtable(old_bytes: 2 * @halving_bytes(), new_bytes: @halving_bytes())
  @store.shrink()
  proof doubling_adds_a_sliver<K, V>(@store.shape, old @store.shape)
  @band = targets.band(@store.shape, @options.spare_percent)
}
