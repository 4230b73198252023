// What each call does. The tests of growth, memory, ceilings and the rest are in tests/.
import sim

test "a key can be added, replaced, edited and removed" {
  var ages = SliverMap<Text, Int>.new()
  expect ages.put("Ann", 30) is :added
  expect ages.put("Ann", 31) is :replaced(30)
  if edit ages.get("Ann") is some(age) { age += 1 }
  expect ages.get("Ann") == 32 and ages.has("Ann") and ages.size == 1
  expect ages.get("Bo") is none and ages.remove("Bo") is none
  expect ages.remove("Ann") == 32
  expect not ages.has("Ann") and ages.size == 0
}

test "the blank key is like any other" (seed: u64) {
  var map = SliverMap<Int, Int>.new(Options { seed })
  expect not map.has(0)
  map.put(0, 0)
  expect map.get(0) == 0
  expect map.remove(0) == 0
  expect not map.has(0)
}

test "two thousand keys are told apart" (seed: u64) {
  var map = SliverMap<Int, Int>.new(Options { seed })
  for key in 0..2000 { map.put(key, -key) }
  for key in 0..2000 { expect map.get(key) == -key and not map.has(key + 2000) }
}

test "get_or_insert counts in place while the map grows" {
  var counts = SliverMap<Int, Int>.new()
  for n in 0..9000 { counts.get_or_insert(n % 3000, 10) += 1 }
  expect counts.size == 3000
  for key in 0..3000 { expect counts.get(key) == 13 }
}

test "a Text key is found by a Str without allocating" (seed: u64) {
  var map = SliverMap<Text, Int>.new(Options { seed })
  map.put("needle", 1)
  line = "a needle in a haystack"
  allocated = sim.bytes_allocated(() => {
    if edit get_by_str(edit map, line[2..8]) is some(count) { count += 1 }
  })

  expect allocated == 0 and map.get("needle") == 2
  expect get_by_str(map, line[2..7]) is none
}

test "retain edits what it keeps, and gives back the memory of the rest" {
  var map = SliverMap<Int, Int>.new()
  for key in 0..12_000 { map.put(key, key) }
  map.retain((key, edit value) => {
    value += 1
    key % 4 == 0
  })

  expect map.size == 3000 and 3000 < map.memory().slots <= 3150 + 8
  for key in 0..12_000 {
    expect map.get(key) == if key % 4 == 0 { some(key + 1) } else { none }
  }
}

test "retain leaves the memory of a map at its smallest as it was" {
  var map = SliverMap<u8, Bool>.new(), sum = 0
  for key in 0..256 { map.put(u8(key), key % 2 == 0) }
  full = map.memory()
  expect full.slots == 2048 and full.bytes == 30_976
  map.retain((_, edit is_even) => is_even)
  map.each((key, _) => { sum += key })
  expect map.size == 128 and sum == 16_256
  expect map.has(0) and not map.has(255) and map.memory() == full
}

data Found { key: Int }

test "each stops at its closure's first failure" {
  var map = SliverMap<Int, Int>.new(), calls = 0
  for key in 1..=10 { map.put(key, 0) }
  expect map.each((key, _) => {
    calls += 1
    fail Found { key }
  }) fails Found { .. }

  expect calls == 1
}
