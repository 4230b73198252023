import ./key_forms { NoProbe, WantedKey, Whole }
import ./subtables { Entry }

fn all_tags(store: Store<Whole<Int>, Int>) -> List<tags.Tags> {
  List.filled_by(256, n => store.tags_at(Address(u8(n), 0)))
}

test "searches fill a store almost to its last slot, and one that fails moves nothing" (seed: u64) {
  var store = Store<Whole<Int>, Int>.new(seed), search = Search.new(), count = 0
  loop {
    hash = store.hash_of(Whole { key: count })
    if store.vacancy(hash) is none {
      before = all_tags(store)
      if search.make_room(edit store, hash) is none {
        expect all_tags(store) == before
        break
      }
    }

    position = store.vacancy(hash) else panic("the search freed no candidate slot")
    store.fill(position, Entry {
      tag: hash.tag_in(position.bucket),
      key: Whole { key: count },
      value: -count,
    })

    count += 1
  }

  expect 2040 <= count <= 2048
  expect all_tags(store).sum(word => 8 - tags.room(word)) == count
  for key in 0..count {
    wanted = WantedKey<Int, Whole<Int>> { key, probe: NoProbe {} }
    position = store.find(store.hash_of(Whole { key }), wanted) else panic("{key} was lost")
    expect store.value(position) == -key
  }
}
