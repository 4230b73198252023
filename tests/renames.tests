// Giving an entry a new key, as a caller sees it.
import sim
import slivers { Memory, Options, SliverMap, Storable }
import ./helpers { Member, Word, fill, long_key }

test "an entry takes a new key, or displaces the value of one that's there" {
  var map = SliverMap<Text, Int>.new()
  map.put("cat", 1)
  map.put("dog", 2)
  expect map.rename("cat", "cow") is :renamed
  expect map.get("cow") == 1 and map.get("dog") == 2 and not map.has("cat") and map.size == 2
  expect map.rename("cow", "dog") is :displaced(2)
  expect map.get("dog") == 1 and not map.has("cow") and map.size == 1
}

test "renaming an absent key, or a key to itself, changes nothing" {
  var map = SliverMap<Text, Int>.new()
  map.put("dog", 2)
  for new_key in ["dog", "fox", "eel"] { expect map.rename("eel", new_key) is :absent }
  expect map.rename("dog", "dog") is :renamed
  expect map.get("dog") == 2 and map.size == 1
}

test "the bytes follow the key, and the peak never counts both" {
  var map = SliverMap<Text, Int>.new(), key = "cat"
  map.put(key, 1)
  expect map.memory().bytes == 92_416
  for (size, bytes) in [(70, 92_528), (23, 92_480)] {
    expect map.rename(key, "k".repeat(size)) is :renamed and map.memory().bytes == bytes
    key = "k".repeat(size)
  }

  expect map.rename(key, "dog") is :renamed and map.get("dog") == 1
  expect map.memory() == Memory { slots: 2048, bytes: 92_416, peak_bytes: 92_528 }
}

test "displacing a value gives back the bytes of the old key" {
  var map = SliverMap<Text, Int>.new()
  (longer, shorter) = ("k".repeat(70), "k".repeat(23))
  map.put(longer, 1)
  map.put(shorter, 2)
  expect map.memory().bytes == 92_592
  expect map.rename(shorter, longer) is :displaced(1) and map.get(longer) == 2
  expect map.memory() == Memory { slots: 2048, bytes: 92_528, peak_bytes: 92_592 }
}

fn walk(map: SliverMap<Word, List<Int>>) -> List<Text> {
  var entries = List<Text>()
  map.each((word, numbers) => entries.push("{word.spelling()} = {numbers}"))
  entries.sorted()
}

test "keys are equal by their own test, and the one that was stored stays" {
  var map = SliverMap<Word, List<Int>>.new()
  map.put(Word("cat"), [1, 2, 3])
  map.put(Word("Dog"), [4])
  expect map.rename(Word("CAT"), Word("Cat")) is :renamed
  expect walk(map) == ["Dog = [4]", "cat = [1, 2, 3]"]
  expect map.rename(Word("cat"), Word("DOG")) is :displaced([4])
  expect walk(map) == ["Dog = [1, 2, 3]"]
}

fn numbers_below(count: Int) -> SliverMap<Int, Int> {
  var map = SliverMap<Int, Int>.new()
  for key in 0..count { map.put(key, key) }
  map
}

test "renaming every key ten times needs no more memory" {
  set_time_limit(120s)
  var map = numbers_below(100_000)
  for start in 0..10_000_000 by 1_000_000 {
    for key in start..start + 100_000 { expect map.rename(key, key + 1_000_000) is :renamed }
  }

  for n in 0..100_000 { expect map.get(10_000_000 + n) == n }
  expect map.size == 100_000 and map.early_growths == 0
  expect map.memory().slots == 104_960 and map.memory().bytes == 1_809_152
}

test "a map whose keys are all renamed to one shrinks as after removals" {
  set_time_limit(120s)
  var map = numbers_below(100_000), by_removal = numbers_below(100_000)
  for key in 1..100_000 {
    expect map.rename(key, 0) is :displaced(value) and value == key - 1
    by_removal.remove(key)
    expect map.memory() == by_removal.memory()
  }

  expect map.size == 1 and map.get(0) == 99_999
  expect map.memory().slots == 2048 and map.memory().bytes == 59_648
}

test "a map that's on target isn't resized by a rename, whatever its size" {
  var map = SliverMap<Int, Int>.new()
  for key in 1..3000 {
    map.put(key, key)
    before = map.memory()
    expect map.rename(key, -key) is :renamed and map.memory() == before
  }
}

unique type Deed { pages: List<Int> }

Deed is Storable {
  slot_bytes = 24
  alignment = 8
  fn blank() -> Deed { Deed { pages: [] } }
}

test "a value is never copied, so it may be of a type that can't be" {
  var map = SliverMap<Int, Deed>.new()
  for key in [1, 2] { expect map.put(key, Deed { pages: [key] }) is :added }
  var displaced = Deed.blank()
  allocated = sim.bytes_allocated(() => {
    _ = map.rename(1, 3)
    if take map.rename(3, 2) is :displaced(deed) { displaced = deed }
  })

  expect allocated == 0 and displaced.pages == [2]
  expect map.size == 1 and map.get(2) is some(deed) and deed.pages == [1]
}

test "under a ceiling, a rename needs room for just the bytes that it adds" {
  var map = SliverMap<Text, Int>.new()
  map.put(long_key(1), 1)
  map.put("cat", 2)
  full = map.memory()
  map.set_ceiling(full.bytes)
  expect map.rename(long_key(1), long_key(2)) is :renamed
  expect map.rename(long_key(2), "k".repeat(81)) fails :ceiling_reached
  expect map.rename("cat", long_key(3)) fails :ceiling_reached
  expect map.rename("eel", long_key(3)) is :absent
  expect map.get(long_key(2)) == 1 and map.get("cat") == 2 and map.size == 2
  expect map.memory() == full

  expect map.rename("cat", long_key(2)) is :displaced(1)
  map.set_ceiling(full.bytes + 15)
  expect map.rename(long_key(2), "k".repeat(81)) fails :ceiling_reached
  map.set_ceiling(full.bytes + 16)
  expect map.rename(long_key(2), "k".repeat(81)) is :renamed and map.get("k".repeat(81)) == 2
}

test "one of 24 keys with a hash can be renamed to another, but no other key can" (seed: u64) {
  var map = SliverMap<Member, Int>.new(Options { seed })
  for number in 0..24 { map.put(Member { family: 1, number }, number) }
  outsider = Member { family: 2, number: 0 }
  map.put(outsider, -1) catch _ { return }  // It may have the family's own three buckets.
  before = map.memory()
  for number in 0..24 {
    renamed = Member { family: 1, number: number + 24 }
    expect map.rename(outsider, renamed) fails :too_many_with_same_hash
    expect map.rename(Member { family: 1, number }, renamed) is :renamed
    expect map.get(renamed) == number
  }

  expect map.get(outsider) == -1 and map.size == 25 and map.memory() == before
}

fn member(number: Int, sharing: Int = 1) -> Member { Member { family: number / sharing, number } }

// Returns a map of 2,048 slots, filled until a key was refused. Its members count up from 0.
fn filled_to_ceiling(sharing: Int, seed: u64) -> SliverMap<Member, Int> {
  var map = SliverMap<Member, Int>.new(Options { seed })
  map.set_ceiling(map.memory().bytes)
  _ = fill(edit map, number => member(number, sharing))
  map
}

test "in a full map of keys that point to nothing, a rename finds room when a removal and a put do" (
  is_hash_poor: Bool,
  seed: u64,
) {
  set_time_limit(120s)
  sharing = if is_hash_poor { 8 } else { 1 }
  var map = filled_to_ceiling(sharing, seed), by_hand = filled_to_ceiling(sharing, seed)
  size = map.size
  for number in 0..200 {
    (old_key, new_key) = (member(number, sharing), member(number + size, sharing))
    by_hand.remove(old_key)
    by_hand.put(new_key, number) catch :ceiling_reached {
      expect map.rename(old_key, new_key) fails :ceiling_reached
      expect map.get(old_key) == -number and not map.has(new_key) and map.size == size
      return
    }

    expect map.rename(old_key, new_key) is :renamed
  }
}

test "a map that was held back catches up by one doubling for each rename to a new key" {
  var held = filled_to_ceiling(sharing: 1, seed: 0), free = SliverMap<Member, Int>.new()
  for number in 0..held.size { free.put(member(number), number) }
  held.lift_ceiling()
  expect held.rename(member(0), member(0)) is :renamed
  expect held.rename(member(-1), member(-2)) is :absent and held.memory().slots == 2048
  for number in 1..40 {
    slots = held.memory().slots
    expect held.rename(member(number), member(-number)) is :renamed
    expect held.get(member(-number)) == -number
    expect held.memory().slots == min(slots + 8, free.memory().slots)
  }

  expect held.memory() == free.memory() and held.early_growths == 0
}

test "a rename's doubling is counted beside the old key, and needs room beside the larger" {
  (old_size, new_size, old_bytes, new_bytes) = each((70, 23, 112, 64), (23, 70, 64, 112))
  lacking = each(0, 1)
  var map = SliverMap<Text, Int>.new()
  map.set_ceiling(92_416 + old_bytes)
  map.put("k".repeat(old_size), 1)
  for number in 0..1980 { map.put("{number}", 0) }
  map.set_ceiling(92_416 + 2 * 8 * 33 + 112 - lacking)
  expect map.rename("k".repeat(old_size), "k".repeat(new_size)) is :renamed
  expect map.memory()
    == if lacking == 0 {
      Memory { slots: 2056, bytes: 92_680 + new_bytes, peak_bytes: 92_944 + old_bytes }
    } else {
      Memory { slots: 2048, bytes: 92_416 + new_bytes, peak_bytes: 92_528 }
    }
}

// Families of 20 crowd each other out, so the map grows early until it reaches its overshoot.
test "a rename counts its early growth, and one that's then refused loses nothing" (seed: u64) {
  set_time_limit(120s)
  var map = SliverMap<Member, Int>.new(Options { overshoot_percent: 5, seed })
  var keys = List.filled_by(1200, number => member(-1 - number)), refused = 0
  for number, key in keys { map.put(key, number) }
  for number in 0..1200 {
    new_key = member(number, sharing: 20)
    outcome = map.rename(keys[number], new_key) catch :overshoot_reached {
      expect not map.has(new_key)
      refused += 1
      continue
    }

    expect outcome is :renamed and not map.has(keys[number])
    keys[number] = new_key
  }

  expect refused > 0 and map.size == 1200
  expect map.memory().slots == 2248 and map.early_growths == 25
  for number, key in keys { expect map.get(key) == number }
}

// The old key is held while a subtable doubles, and a removal would have freed its 112 bytes first.
test "a rename is refused if its doubling would only fit without the old key's bytes" {
  set_time_limit(120s)
  var map = SliverMap<Text, Int>.new()
  map.set_ceiling(4_003_951)
  old_key = "k".repeat(70)
  map.put(old_key, 1)
  _ = fill(edit map, number => "{number}")
  before = map.memory()
  expect map.rename(old_key, "cat10") fails :ceiling_reached
  expect map.get(old_key) == 1 and not map.has("cat10") and map.memory() == before
  expect map.remove(old_key) == 1 and map.put("cat10", 1) is :added
}
