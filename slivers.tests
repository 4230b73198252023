import sim

test "a key can be added, replaced, edited and removed" {
  var ages = SliverMap<Text, Int>.new()
  expect ages.put("Ann", 30) is :added
  expect ages.put("Ann", 31) is :replaced(30)
  if edit ages.get("Ann") is some(age) { age += 1 }
  expect ages.get("Ann") == 32 and ages.has("Ann") and ages.size == 1
  expect ages.get("Bo") is none and ages.remove("Bo") is none
  expect ages.remove("Ann") == 32
  expect not ages.has("Ann") and ages.size == 0
}

test "the blank key is like any other" (seed: u64) {
  var map = SliverMap<Int, Int>.new(Options { seed })
  expect not map.has(0)
  map.put(0, 0)
  expect map.get(0) == 0
  expect map.remove(0) == 0
  expect not map.has(0)
}

test "two thousand keys are told apart" (seed: u64) {
  var map = SliverMap<Int, Int>.new(Options { seed })
  for key in 0..2000 { map.put(key, -key) }
  for key in 0..2000 { expect map.get(key) == -key and not map.has(key + 2000) }
}

test "the map keeps its entries as it grows, and stays just under its target" {
  spare_percent = each(2, 5, 30, 100)
  var map = SliverMap<Int, Int>.new(Options { spare_percent })
  for key in 0..10_000 {
    map.put(key, -key)
    slots = map.memory().slots
    allowed = map.size * (100 + spare_percent) / 100
    expect allowed - slots / 256 - 2 <= slots <= max(allowed, 2048)
  }

  for key in 0..10_000 { expect map.get(key) == -key and not map.has(key + 10_000) }
}

test "a new map reports the bytes that it asked the heap for" {
  var map = SliverMap<Text, u16>.new()
  allocated = sim.bytes_allocated(() => { map = SliverMap<Text, u16>.new() })
  expect map.memory() == Memory { slots: 2048, bytes: allocated, peak_bytes: allocated }
}

test "a put allocates one subtable at most, and the peak counts it beside the old one" {
  var map = SliverMap<Int, u32>.new()
  for key in 0..9000 {
    before = map.memory()
    allocated = sim.bytes_allocated(() => map.put(key, 1))
    after = map.memory()
    expect allocated <= before.bytes / 128
    expect after.bytes == before.bytes + allocated / 2
    expect after.peak_bytes == max(before.peak_bytes, before.bytes + allocated)
  }
}
