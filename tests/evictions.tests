// A caller that doesn't mind which entries go will choose them by their turn in `each` or `retain`.
import slivers { Options, SliverMap }

data Enough {}

fn first_keys(map: SliverMap<Int, Int>, count: Int) -> List<Int> {
  var keys = List<Int>()
  map.each((key, _) => {
    if keys.size == count { fail Enough {} }
    keys.push(key)
  }) catch Enough(_) {}

  keys
}

test "a cache that drops the first entry it's offered always has room for another" {
  var cache = SliverMap<Int, Int>.new()
  for key in 0..10_000 {
    if cache.size == 3000 { cache.remove(first_keys(cache, 1)[0]) }
    cache.put(key, key)
  }

  expect cache.early_growths == 0 and cache.memory().slots <= 3150
}

type Eviction = remove_first | retain_last | retain_first | copy_first

fn evict(edit map: SliverMap<Int, Int>, eviction: Eviction, count: Int, options: Options) {
  kept = map.size - count
  var turn = 0
  match eviction {
    :remove_first => for key in first_keys(map, count) { map.remove(key) }
    :retain_last | :retain_first => map.retain((_, edit _value) => {
      turn += 1
      if eviction is :retain_last { turn > count } else { turn <= kept }
    })
    :copy_first => {
      var smaller = SliverMap<Int, Int>.new(options)
      for key in first_keys(map, kept) { smaller.put(key, key) }
      map = smaller
    }
  }

  expect map.size == kept
}

type Capacity = Int where 1900 <= it <= 9000
type Share = Int where 5 <= it <= 60
type UsualTarget = Int where 5 <= it <= 10

// A bucket's entries are offered together, so these evictions empty whole buckets, and a few of
// those have too few keys left that could fill them. A small map then needs up to 9% to spare.
test "a cache is never refused and stays near its target, whichever turns it evicts" (
  eviction: Eviction,
  capacity: Capacity,
  percent: Share,
  spare_percent: UsualTarget,
  seed: u64,
) {
  set_time_limit(120s)
  options = Options { spare_percent, seed }
  var cache = SliverMap<Int, Int>.new(options), key = 0
  for _ in 0..8 {
    while cache.size < capacity {
      cache.put(key, key)
      key += 1
    }

    expect cache.memory().slots <= max(capacity * 110 / 100, 2048)
    evict(edit cache, eviction, capacity * percent / 100, options)
  }
}

test "a map that's emptied from the front gives its memory back as it goes" {
  set_time_limit(120s)
  var map = SliverMap<Int, Int>.new()
  for key in 0..10_000 { map.put(key, key) }
  while first_keys(map, 1) is [key] {
    map.remove(key)
    slots = map.memory().slots
    expect slots <= max(map.size * 105 / 100 + slots / 256, 2048)
  }

  expect map.size == 0
}
