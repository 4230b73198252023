import ./helpers { expect_keys_below, try_to_add }
import ./key_forms { Whole }

fn all_tags(store: Store<Whole<Int>, Int>) -> List<tags.Tags> {
  List.filled_by(256, n => store.tags_at(Address(u8(n), 0)))
}

test "searches fill a store almost to its last slot, and one that fails moves nothing" (seed: u64) {
  var store = Store<Whole<Int>, Int>.new(seed), search = Search.new(), count = 0
  var before = all_tags(store)
  while try_to_add(edit store, edit search, count) {
    before = all_tags(store)
    count += 1
  }

  expect all_tags(store) == before
  expect 2040 <= count <= 2048
  expect all_tags(store).sum(word => 8 - tags.room(word)) == count
  expect_keys_below(store, count)
}
