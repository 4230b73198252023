// What the keys point to is counted for as long as the map holds them.
import sim
import slivers { Hashable, Memory, SliverMap, Storable }

test "a long Text key is counted from when it's added until it's removed" {
  var map = SliverMap<Text, Int>.new()
  expect map.memory().bytes == 92_416
  map.put("k".repeat(22), 0)
  expect map.memory().bytes == 92_416
  map.put("k".repeat(23), 0)
  expect map.memory().bytes == 92_480
  for _ in 0..2 {
    map.put("k".repeat(70), 0)
    expect map.memory() == Memory { slots: 2048, bytes: 92_592, peak_bytes: 92_592 }
  }

  map.remove("k".repeat(70))
  expect map.memory().bytes == 92_480
  map.retain((_, edit _value) => false)
  expect map.memory() == Memory { slots: 2048, bytes: 92_416, peak_bytes: 92_592 }
}

test "a Text key asks the heap for nothing up to 22 bytes, and then for its size and 24 more" {
  size = each(0..=64)
  var map = SliverMap<Text, Int>.new()
  (key, before) = ("k".repeat(size), map.memory())
  allocated = sim.bytes_allocated(() => { slivers.get_or_insert_by_str(edit map, key, 0) += 1 })
  expect allocated == (if size <= 22 { 0 } else { size + 24 })

  bytes = before.bytes + if size <= 22 { 0 } else { 16 * size.ceil_div(16) + 32 }
  expect map.memory() == Memory { ..before, bytes, peak_bytes: bytes }
}

fn bytes_added_by<K: Hashable + Copy>(key: K) -> Int {
  var map = SliverMap<K, Int>.new()
  empty = map.memory()
  map.put(key, 0)
  held = map.memory().bytes
  map.remove(key)
  expect map.memory() == Memory { ..empty, peak_bytes: held }

  map.get_or_insert(key, 0) += 1
  expect map.memory().bytes == held
  map.retain((_, edit _value) => false)
  expect map.memory() == Memory { ..empty, peak_bytes: held }
  held - empty.bytes
}

test "a compound key adds what its parts point to" {
  expect bytes_added_by<List<Int>>([1, 2, 3]) == 32 and bytes_added_by(List<Int>()) == 0
  expect bytes_added_by<(Text, Int)>(("abc", 7)) == 16
  expect bytes_added_by<List<Text>>(["a", "", "abcdefghijklmnopq"]) == 128
}

test "an array key's bytes come with it, and go when it's renamed" {
  var map = SliverMap<[Text; 2], F64>.new()
  expect map.memory().bytes == 141_568
  key: [Text; 2] = ["abc", "k".repeat(17)]
  map.put(key, 1.5)
  expect map.memory().bytes == 141_616
  expect map.rename(key, ["", ""]) is :renamed and map.get(["", ""]) == 1.5
  expect map.memory() == Memory { slots: 2048, bytes: 141_568, peak_bytes: 141_616 }
}

data Point { x: i32, y: i32 }

Point is Storable, Hashable {
  slot_bytes = 8
  fn blank() -> Point { Point { x: 0, y: 0 } }
  fn hash(self, seed: u64) -> u64 { (@x, @y).hash(seed) }
}

// Two blobs with one id are the same key, whatever they point to.
type Blob { id: Int, bytes: Size }

Blob is Equal {
  fn equals(self, other: Blob) -> Bool { @id == other.id }
}

Blob is Storable, Hashable {
  slot_bytes = 16
  fn blank() -> Blob { Blob { id: 0, bytes: 7 } }
  fn hash(self, seed: u64) -> u64 { @id.hash(seed) }
  fn pointed_to_bytes(self) -> Size { @bytes }
}

test "a caller's own key adds what it says it points to, or else nothing" {
  expect bytes_added_by(Point { x: 1, y: 2 }) == 0
  expect bytes_added_by(Blob { id: 1, bytes: 100 }) == 100
  expect bytes_added_by<List<Blob>>([Blob { id: 1, bytes: 100 }]) == 16 + 100
}

test "it's the stored key that's counted, and not an equal one that finds it" {
  var map = SliverMap<Blob, Int>.new()
  empty = map.memory()
  map.put(Blob { id: 1, bytes: 100 }, 0)
  expect map.put(Blob { id: 1, bytes: 500 }, 1) is :replaced(0)
  expect map.remove(Blob { id: 1, bytes: 3 }) == 1
  expect map.memory() == Memory { ..empty, peak_bytes: empty.bytes + 100 }
}

test "a rename gives back the stored key's bytes, and not those of an equal one that finds it" {
  var map = SliverMap<Blob, Int>.new()
  map.put(Blob { id: 1, bytes: 100 }, 7)
  expect map.memory().bytes == 76_132
  map.set_ceiling(76_132)
  first = Blob { id: 1, bytes: 3 }
  expect map.rename(first, Blob { id: 2, bytes: 101 }) fails :ceiling_reached
  expect map.get(first) == 7
  expect map.rename(first, Blob { id: 2, bytes: 100 }) is :renamed
  expect map.memory().bytes == 76_132
  expect map.rename(Blob { id: 2, bytes: 500 }, Blob { id: 3, bytes: 40 }) is :renamed
  expect map.memory().bytes == 76_072
}

test "what a value points to isn't counted" {
  var map = SliverMap<Int, List<Int>>.new()
  empty = map.memory()
  map.put(1, [1, 2, 3])
  expect map.memory() == empty
}

test "the peak is of one moment, and not the most slots plus the most keys" {
  var map = SliverMap<Text, Int>.new()
  map.put("k".repeat(16_000), 0)
  map.remove("k".repeat(16_000))
  for n in 0..3000 { map.put("{n}", 0) }

  // The last doubling freed a subtable of one row.
  expect map.memory().peak_bytes == map.memory().bytes + 8 * 33
}

// This is README.md's.
data Tag { name: Text }

Tag is Storable, Hashable {
  slot_bytes = 24
  alignment = 8
  fn blank() -> Tag { Tag { name: "" } }
  fn hash(self, seed: u64) -> u64 { @name.hash(seed) }
  fn pointed_to_bytes(self) -> Size { @name.pointed_to_bytes() }
  fn free_spare_capacity(edit self) { @name.free_spare_capacity() }
}

test "a caller's own key may free its spare capacity, by a copy that's only made if it's stored" {
  var map = SliverMap<Tag, Int>.new()
  for copied in [40, 0] {
    var tag = Tag { name: "k".repeat(500) }
    tag.name.truncate(40)
    expect sim.bytes_allocated(() => map.put(replace(edit tag, Tag.blank()), 1)) == copied
  }

  expect map.get(Tag { name: "k".repeat(40) }) == 1
  expect bytes_added_by(Tag { name: "k".repeat(40) }) == 48
}
