// What's stored for a key. A caller only ever sees a copy, so this test looks inside the map.
import sim

// Has a Text and a List inside each of a List, a pair and an array.
type Nested = List<([List<Text>; 2], (Text, List<u8>))>
type Adding = by_put | by_put_or_hand_back | by_get_or_insert | by_rename
type Spare = Int where 0 <= it <= 100

fn reserve_throughout(edit key: Nested, spare: Spare) {
  key.reserve(spare)
  for edit item in key {
    for edit texts in item.0 {
      texts.reserve(spare)
      for edit text in texts { text.reserve(spare) }
    }

    item.1.0.reserve(spare)
    item.1.1.reserve(spare)
  }
}

// A Text or a List has no spare capacity if it has to ask the heap for room for one more item.
fn expect_no_spare_capacity(edit key: Nested) {
  for edit item in key {
    for edit texts in item.0 {
      for edit text in texts { expect sim.bytes_allocated(() => text.reserve(1)) > 0 }
      expect sim.bytes_allocated(() => texts.reserve(1)) > 0
    }

    expect sim.bytes_allocated(() => item.1.0.reserve(1)) > 0
    expect sim.bytes_allocated(() => item.1.1.reserve(1)) > 0
  }

  expect sim.bytes_allocated(() => key.reserve(1)) > 0
}

test "a stored key has no spare capacity at any depth, however it was added" (
  key: Nested,
  spare: Spare,
  adding: Adding,
) {
  var map = SliverMap<(Nested, Int), Int>.new(), roomy = copy key
  reserve_throughout(edit roomy, spare)
  match adding {
    :by_put => map.put((take roomy, 1), 7)
    :by_put_or_hand_back => map.put_or_hand_back((take roomy, 1), 7)
    :by_get_or_insert => _ = map.get_or_insert((take roomy, 1), 7)
    :by_rename => {
      map.put(([], 0), 7)
      map.rename(([], 0), (take roomy, 1))
    }
  }

  // A copy wouldn't show the capacity, so this takes the stored key itself.
  var stored = map.store.vacate(map.locate((key, 1)))
  expect stored.key.key == (key, 1) and stored.value == 7
  expect_no_spare_capacity(edit stored.key.key.0)
}
