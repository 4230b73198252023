import ./helpers { expect_keys_below, try_to_add }
import ./key_forms { Whole }
import ./searches { Search }

test "only the first way out of each full bucket is kept" (ways: [u8; 8], holes: [u8; 8]) {
  kept = first_in_full_buckets(ways.load_le64(0), holes.load_le64(0)).le_bytes()
  for at in 0..8 {
    expect kept[at] == if holes[at] == 0 { ways[at] & (0 -% ways[at]) } else { 0 }
  }
}

fn buckets_with_room(store: Store<Whole<Int>, Int>, first: Size, end: Size) -> Int {
  store.subtables[first..end].sum(subtable => subtable.tags.count(row => row.has(tags.empty)))
}

test "spreading gives full buckets a hole each, fills no new bucket, and loses nothing" {
  var store = Store<Whole<Int>, Int>.new(u64(each(0..2)) << 32), search = Search.new()
  while store.shape.small_rows < min_rows { store.grow() }
  count = store.shape.slots() * 97 / 100
  for key in 0..count { expect try_to_add(edit store, edit search, key) }

  for _ in 0..group_size { store.grow() }
  in_new = buckets_with_room(store, 0, group_size)
  in_others = buckets_with_room(store, group_size, subtable_count)
  spread_room(edit store)

  // Each row that was doubled brought eight new slots.
  expect buckets_with_room(store, 0, group_size) == in_new
  expect buckets_with_room(store, group_size, subtable_count)
    >= in_others + 4 * min_rows * group_size
  expect_keys_below(store, count)
}
