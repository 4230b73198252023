// When a map grows, and by how much.
import slivers { Options, SliverMap }

test "the map keeps its entries as it grows, and stays just under its target" {
  spare_percent = each(2, 5, 30, 100)
  var map = SliverMap<Int, Int>.new(Options { spare_percent })
  for key in 0..10_000 {
    map.put(key, -key)
    slots = map.memory().slots
    allowed = map.size * (100 + spare_percent) / 100
    expect allowed - slots / 256 - 2 <= slots <= max(allowed, 2048)
  }

  expect map.early_growths == 0
  for key in 0..10_000 { expect map.get(key) == -key and not map.has(key + 10_000) }
}

test "with a target of 0 the map grows only when it's all but full, and reports each time" {
  var map = SliverMap<Int, Int>.new(Options { spare_percent: 0 }), reported = 0
  for key in 0..3000 {
    before = map.memory().slots
    match map.put(key, -key) {
      :added => expect map.memory().slots == before
      :grew_early(count) => {
        expect count > 0 and map.memory().slots == before + 8 * count
        expect key >= before * 99 / 100
        reported += count
      }
      :replaced(_) => panic("{key} is new")
    }
  }

  expect reported > 100 and map.early_growths == reported
  for key in 0..3000 { expect map.get(key) == -key }
}

test "an overshoot of 1 is enough for a map with a target of 0" {
  var map = SliverMap<Int, Int>.new(Options { spare_percent: 0, overshoot_percent: 1 })
  for key in 0..10_000 { map.put(key, key) }
  expect map.size == 10_000 and map.memory().slots == 10_016 and map.early_growths == 569
}

// The room is then spread over all of the subtables, and not gathered in the newest.
test "a steady turnover of keys needs no more memory" {
  var map = SliverMap<Int, Int>.new(Options { spare_percent: each(2, 5) })
  for key in 0..=20_000 { map.put(key, key) }
  before = map.memory()
  for key in 0..100_000 {
    expect map.remove(key) == key
    expect map.put(key + 20_001, key + 20_001) is :added
  }

  expect map.memory() == before
}
