// A caller that doesn't mind which entries go will choose them by their turn in `each` or `retain`.
import slivers { SliverMap }

data Enough {}

fn first_keys(map: SliverMap<Int, Int>, count: Int) -> List<Int> {
  var keys = List<Int>()
  map.each((key, _) => {
    if keys.size == count { fail Enough {} }
    keys.push(key)
  }) catch Enough(_) {}

  keys
}

test "a cache that drops the first entry it's offered always has room for another" {
  var cache = SliverMap<Int, Int>.new()
  for key in 0..10_000 {
    if cache.size == 3000 { cache.remove(first_keys(cache, 1)[0]) }
    cache.put(key, key)
  }

  expect cache.early_growths == 0 and cache.memory().slots <= 3150
}
