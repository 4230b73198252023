// The memory that a map reports for its slots is what it asks the heap for.
import sim
import slivers { Memory, SliverMap }

// Only an optimized build fits a Text key in 24 bytes, so test/memory.sh checks those.
test "a new map reports the bytes that it asked the heap for" {
  var map = SliverMap<List<u8>, u16>.new()
  allocated = sim.bytes_allocated(() => { map = SliverMap<List<u8>, u16>.new() })
  expect map.memory() == Memory { slots: 2048, bytes: allocated, peak_bytes: allocated }
}

test "a put allocates one subtable at most, and the peak counts it beside the old one" {
  var map = SliverMap<Int, u32>.new()
  for key in 0..9000 {
    before = map.memory()
    allocated = sim.bytes_allocated(() => map.put(key, 1))
    after = map.memory()
    expect allocated <= before.bytes / 128
    expect after.bytes == before.bytes + allocated / 2
    expect after.peak_bytes == max(before.peak_bytes, before.bytes + allocated)
  }
}

test "a halving allocates one subtable, and the peak counts it beside the old one" {
  var map = SliverMap<Int, u32>.new(), halvings = 0
  for key in 0..9000 { map.put(key, 1) }
  for key in 0..9000 {
    before = map.memory()
    allocated = sim.bytes_allocated(() => map.remove(key))
    after = map.memory()
    expect after.bytes == before.bytes - allocated and allocated <= before.bytes / 256
    expect after.peak_bytes == max(before.peak_bytes, before.bytes + allocated)
    halvings += Int(allocated > 0)
  }

  expect halvings > 500
}
