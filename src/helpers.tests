// Fills a bare store with Int keys and reads them back, for the tests of the code that moves
// entries.
import ./key_forms { NoProbe, WantedKey, Whole }
import ./searches { Search }
import ./stores { Store }
import ./subtables { Entry }

// Adds a key with minus itself as its value, or returns false if a search finds no room for it.
pub fn try_to_add(edit store: Store<Whole<Int>, Int>, edit search: Search, key: Int) -> Bool {
  hash = store.hash_of(Whole { key })
  position = store.vacancy(hash) else search.make_room(edit store, hash) else return false
  expect store.vacancy(hash) is not none  // So a search has to free a slot in a candidate bucket.
  store.fill(position, Entry { tag: hash.tag_in(position.bucket), key: Whole { key }, value: -key })
  true
}

pub fn expect_keys_below(store: Store<Whole<Int>, Int>, count: Int) {
  for key in 0..count {
    wanted = WantedKey<Int, Whole<Int>> { key, probe: NoProbe {} }
    position = store.find(store.hash_of(Whole { key }), wanted) else panic("{key} was lost")
    expect store.value(position) == -key
  }
}
