// Giving an entry a new key, as a caller sees it.
import sim
import slivers { Hashable, Memory, Options, SliverMap, Storable }

test "an entry takes a new key, or displaces the value of one that's there" {
  var map = SliverMap<Text, Int>.new()
  map.put("cat", 1)
  map.put("dog", 2)
  expect map.rename("cat", "cow") is :renamed
  expect map.get("cow") == 1 and map.get("dog") == 2 and not map.has("cat") and map.size == 2
  expect map.rename("cow", "dog") is :displaced(2)
  expect map.get("dog") == 1 and not map.has("cow") and map.size == 1
}

test "renaming an absent key, or a key to itself, changes nothing" {
  var map = SliverMap<Text, Int>.new()
  map.put("dog", 2)
  for new_key in ["dog", "fox", "eel"] { expect map.rename("eel", new_key) is :absent }
  expect map.rename("dog", "dog") is :renamed
  expect map.get("dog") == 2 and map.size == 1
}

test "the bytes follow the key, and the peak never counts both" {
  var map = SliverMap<Text, Int>.new(), key = "cat"
  map.put(key, 1)
  expect map.memory().bytes == 92_416
  for (size, bytes) in [(70, 92_528), (23, 92_480)] {
    expect map.rename(key, "k".repeat(size)) is :renamed and map.memory().bytes == bytes
    key = "k".repeat(size)
  }

  expect map.rename(key, "dog") is :renamed and map.get("dog") == 1
  expect map.memory() == Memory { slots: 2048, bytes: 92_416, peak_bytes: 92_528 }
}

test "displacing a value gives back the bytes of the old key" {
  var map = SliverMap<Text, Int>.new()
  (longer, shorter) = ("k".repeat(70), "k".repeat(23))
  map.put(longer, 1)
  map.put(shorter, 2)
  expect map.memory().bytes == 92_592
  expect map.rename(shorter, longer) is :displaced(1) and map.get(longer) == 2
  expect map.memory() == Memory { slots: 2048, bytes: 92_528, peak_bytes: 92_592 }
}

type Word { text: Text }

Word is Equal {
  fn equals(self, other: Word) -> Bool { @text.equals_no_case_ascii(other.text) }
}

Word is Storable, Hashable {
  slot_bytes = 24
  alignment = 8
  fn blank() -> Word { Word { text: "" } }
  fn hash(self, seed: u64) -> u64 { @text.lower_ascii().hash(seed) }
}

fn walk(map: SliverMap<Word, List<Int>>) -> List<Text> {
  var entries = List<Text>()
  map.each((word, numbers) => entries.push("{word.text} = {numbers}"))
  entries.sorted()
}

test "keys are equal by their own test, and the one that was stored stays" {
  var map = SliverMap<Word, List<Int>>.new()
  map.put(Word { text: "cat" }, [1, 2, 3])
  map.put(Word { text: "Dog" }, [4])
  expect map.rename(Word { text: "CAT" }, Word { text: "Cat" }) is :renamed
  expect walk(map) == ["Dog = [4]", "cat = [1, 2, 3]"]
  expect map.rename(Word { text: "cat" }, Word { text: "DOG" }) is :displaced([4])
  expect walk(map) == ["Dog = [1, 2, 3]"]
}

fn numbers_below(count: Int) -> SliverMap<Int, Int> {
  var map = SliverMap<Int, Int>.new()
  for key in 0..count { map.put(key, key) }
  map
}

test "renaming every key ten times needs no more memory" {
  set_time_limit(120s)
  var map = numbers_below(100_000)
  for start in 0..10_000_000 by 1_000_000 {
    for key in start..start + 100_000 { expect map.rename(key, key + 1_000_000) is :renamed }
  }

  for n in 0..100_000 { expect map.get(10_000_000 + n) == n }
  expect map.size == 100_000 and map.early_growths == 0
  expect map.memory().slots == 104_960 and map.memory().bytes == 1_809_152
}

test "a map whose keys are all renamed to one shrinks as after removals" {
  set_time_limit(120s)
  var map = numbers_below(100_000), by_removal = numbers_below(100_000)
  for key in 1..100_000 {
    expect map.rename(key, 0) is :displaced(value) and value == key - 1
    by_removal.remove(key)
    expect map.memory() == by_removal.memory()
  }

  expect map.size == 1 and map.get(0) == 99_999
  expect map.memory().slots == 2048 and map.memory().bytes == 59_648
}

test "a map that's on target isn't resized by a rename, whatever its size" {
  var map = SliverMap<Int, Int>.new()
  for key in 1..3000 {
    map.put(key, key)
    before = map.memory()
    expect map.rename(key, -key) is :renamed and map.memory() == before
  }
}

unique type Deed { pages: List<Int> }

Deed is Storable {
  slot_bytes = 24
  alignment = 8
  fn blank() -> Deed { Deed { pages: [] } }
}

test "a value is never copied, so it may be of a type that can't be" {
  var map = SliverMap<Int, Deed>.new()
  for key in [1, 2] { expect map.put(key, Deed { pages: [key] }) is :added }
  var displaced = Deed.blank()
  allocated = sim.bytes_allocated(() => {
    _ = map.rename(1, 3)
    if take map.rename(3, 2) is :displaced(deed) { displaced = deed }
  })

  expect allocated == 0 and displaced.pages == [2]
  expect map.size == 1 and map.get(2) is some(deed) and deed.pages == [1]
}
