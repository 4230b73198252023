import sim
import ./tests/helpers { Member }

test "a key can be added, replaced, edited and removed" {
  var ages = SliverMap<Text, Int>.new()
  expect ages.put("Ann", 30) is :added
  expect ages.put("Ann", 31) is :replaced(30)
  if edit ages.get("Ann") is some(age) { age += 1 }
  expect ages.get("Ann") == 32 and ages.has("Ann") and ages.size == 1
  expect ages.get("Bo") is none and ages.remove("Bo") is none
  expect ages.remove("Ann") == 32
  expect not ages.has("Ann") and ages.size == 0
}

test "the blank key is like any other" (seed: u64) {
  var map = SliverMap<Int, Int>.new(Options { seed })
  expect not map.has(0)
  map.put(0, 0)
  expect map.get(0) == 0
  expect map.remove(0) == 0
  expect not map.has(0)
}

test "two thousand keys are told apart" (seed: u64) {
  var map = SliverMap<Int, Int>.new(Options { seed })
  for key in 0..2000 { map.put(key, -key) }
  for key in 0..2000 { expect map.get(key) == -key and not map.has(key + 2000) }
}

test "the map keeps its entries as it grows, and stays just under its target" {
  spare_percent = each(2, 5, 30, 100)
  var map = SliverMap<Int, Int>.new(Options { spare_percent })
  for key in 0..10_000 {
    map.put(key, -key)
    slots = map.memory().slots
    allowed = map.size * (100 + spare_percent) / 100
    expect allowed - slots / 256 - 2 <= slots <= max(allowed, 2048)
  }

  expect map.early_growths == 0
  for key in 0..10_000 { expect map.get(key) == -key and not map.has(key + 10_000) }
}

// Only an optimized build fits a Text key in 24 bytes, so test/memory.sh checks those.
test "a new map reports the bytes that it asked the heap for" {
  var map = SliverMap<List<u8>, u16>.new()
  allocated = sim.bytes_allocated(() => { map = SliverMap<List<u8>, u16>.new() })
  expect map.memory() == Memory { slots: 2048, bytes: allocated, peak_bytes: allocated }
}

test "a put allocates one subtable at most, and the peak counts it beside the old one" {
  var map = SliverMap<Int, u32>.new()
  for key in 0..9000 {
    before = map.memory()
    allocated = sim.bytes_allocated(() => map.put(key, 1))
    after = map.memory()
    expect allocated <= before.bytes / 128
    expect after.bytes == before.bytes + allocated / 2
    expect after.peak_bytes == max(before.peak_bytes, before.bytes + allocated)
  }
}

test "with a target of 0 the map grows only when it's all but full, and reports each time" {
  var map = SliverMap<Int, Int>.new(Options { spare_percent: 0 }), reported = 0
  for key in 0..3000 {
    before = map.memory().slots
    match map.put(key, -key) {
      :added => expect map.memory().slots == before
      :grew_early(count) => {
        expect count > 0 and map.memory().slots == before + 8 * count
        expect key >= before * 99 / 100
        reported += count
      }
      :replaced(_) => panic("{key} is new")
    }
  }

  expect reported > 100 and map.early_growths == reported
  for key in 0..3000 { expect map.get(key) == -key }
}

test "an overshoot of 1 is enough for a map with a target of 0" {
  var map = SliverMap<Int, Int>.new(Options { spare_percent: 0, overshoot_percent: 1 })
  for key in 0..10_000 { map.put(key, key) }
  expect map.size == 10_000 and map.memory().slots == 10_016 and map.early_growths == 569
}

test "the 25th key with one hash is refused, and costs no memory" (seed: u64) {
  var map = SliverMap<Member, Int>.new(Options { seed })
  for number in 0..24 { map.put(Member { family: 1, number }, number) }
  before = map.memory()
  expect map.put(Member { family: 1, number: 24 }, 24) fails :too_many_with_same_hash
  expect map.memory() == before and map.size == 24
  for number in 0..24 { expect map.get(Member { family: 1, number }) == number }

  expect map.put(Member { family: 1, number: 5 }, 50) is :replaced(5)
  map.remove(Member { family: 1, number: 0 })
  expect map.put(Member { family: 1, number: 24 }, 24) is :added
}

test "a poor hash can't make the map grow past its overshoot, or lose an entry" {
  overshoot_percent = each(0, 25)
  var map = SliverMap<Member, Int>.new(Options { overshoot_percent }), kept = List<Member>()
  for n in 0..1600 {
    member = Member { family: n / 20, number: n % 20 }
    map.put(member, n) catch :overshoot_reached {
      expect not map.has(member)
      continue
    }

    kept.push(member)
  }

  expect kept.size < 1600 and map.size == kept.size
  expect map.early_growths == (map.memory().slots - 2048) / 8
  limit = 2048 * (105 + overshoot_percent) / 100
  expect limit - 8 < map.memory().slots <= limit
  expect kept.all(member => map.get(member) == 20 * member.family + member.number)
}

test "each refusal says what's wrong" {
  expect "{NoRoom.too_many_with_same_hash}" == "the map already has 24 keys with this key's hash"
  expect "{NoRoom.overshoot_reached}".contains("overshoot_percent")
  expect "{NoRoom.ceiling_reached}".contains("ceiling")
  expect "{CeilingTooLow { least: 60 }}" == "the map needs a ceiling of at least 60 bytes"
}

test "the map shrinks as entries go, and stays within a sliver of its target" {
  spare_percent = each(2, 5, 100)
  var map = SliverMap<Int, Text>.new(Options { spare_percent })
  empty = map.memory()
  for key in 0..9000 { map.put(key, "{key}") }
  peak_bytes = map.memory().peak_bytes
  for key in 0..9000 {
    expect map.remove(key) == "{key}"
    slots = map.memory().slots
    allowed = map.size * (100 + spare_percent) / 100
    expect allowed - slots / 256 - 2 <= slots <= max(allowed + slots / 257, 2048)
  }

  expect map.memory() == Memory { ..empty, peak_bytes }
}

test "adding and removing the same key doesn't resize the map back and forth" {
  seed = u64(each(0..6)) << 20
  var map = SliverMap<Int, Int>.new(Options { spare_percent: each(0, 5), seed })
  for key in 0..2600 {
    map.put(key, 0)
    slots = map.memory().slots
    for _ in 0..3 {
      map.remove(key)
      expect map.memory().slots == slots
      map.put(key, 0)
    }
  }
}

test "a shrink that finds no room loses nothing, and is tried again later" {
  var map = SliverMap<Member, Int>.new(Options { spare_percent: 0, overshoot_percent: 100 })
  members = List.filled_by(3000, n => Member { family: n / 10, number: n % 10 })
  for n, member in members { map.put(member, n) }

  var failed_shrinks = 0
  for n, member in members {
    delay = map.shrink_delay
    expect map.remove(member) == n
    if map.shrink_delay > delay { failed_shrinks += 1 }
  }

  expect failed_shrinks > 0 and map.memory().slots == 2048
}

fn first_bucket(family: Int, seed: u64) -> hashes.Address { Hash(family.hash(seed)).bucket(0) }

// Returns a family whose first bucket merges with family 0's when its subtable halves to this many
// rows. If both have 24 members, that halving can't find room.
fn rival_family(rows: Size, seed: u64) -> Int {
  wanted = first_bucket(0, seed).twin(rows)
  last_row = 2 * rows - 1
  var family = 0
  loop {
    family += 1
    bucket = first_bucket(family, seed)
    if bucket.subtable() == wanted.subtable() and bucket.row(last_row) == wanted.row(last_row) {
      return family
    }
  }
}

test "a map that's emptied soon after a shrink found no room gives its memory back" {
  var map = SliverMap<Member, Int>.new(Options { spare_percent: 100 })
  for n in 1..=17_000 { map.put(Member { family: -n, number: 0 }, 0) }
  for family in [0, rival_family(rows: 8, seed: 0)] {
    for number in 0..24 { map.put(Member { family, number }, 0) }
  }

  map.retain((member, edit _value) => member.family >= 0)
  expect map.size == 48 and map.memory().slots > 8 * 2048
  map.retain((_, edit _value) => false)
  expect map.memory().slots == 2048
}

// A key with a hash of its own can still have the same three buckets as a family.
fn is_shut_out_by_rivals(map: SliverMap<Member, Int>, member: Member) -> Bool {
  (hash, _) = map.probe(member)
  List
    .filled_by(24, lane => Position { bucket: hash.bucket(lane / 8), slot: lane % 8 })
    .all(at => map.store.key(at).key.family >= 0)
}

type Level = Int where 0 <= it <= 3
type Leftover = Int where 0 <= it <= 40

// The rivals make shrinks fail, and may make the map grow early or be refused.
test "an emptied map is as small as a new one, whatever held it back" (
  level: Level,
  leftover: Leftover,
  are_rivals_first: Bool,
  is_by_retain: Bool,
  seed: u64,
) {
  set_time_limit(120s)
  rows: Size = 1 << level
  families = [0, rival_family(rows, seed)]
  rivals = List.filled_by(48, n => Member { family: families[n / 24], number: n })
  loners = List.filled_by(2100 * rows, n => Member { family: -1 - n, number: 0 })
  var map = SliverMap<Member, Int>.new(Options { spare_percent: 100, seed })
  empty = map.memory()
  for member in if are_rivals_first { rivals + loners } else { loners + rivals } {
    _ = map.put(member, 0) catch :overshoot_reached {
      expect member.family >= 0 or is_shut_out_by_rivals(map, member)
    }
  }

  map.retain((member, edit _value) => member.family >= -leftover)
  if is_by_retain {
    map.retain((_, edit _value) => false)
  } else {
    for member in loners[..leftover] { map.remove(member) }
    for member in rivals { map.remove(member) }
  }

  expect map.size == 0 and map.memory().bytes == empty.bytes
}

test "get_or_insert counts in place while the map grows" {
  var counts = SliverMap<Int, Int>.new()
  for n in 0..9000 { counts.get_or_insert(n % 3000, 10) += 1 }
  expect counts.size == 3000
  for key in 0..3000 { expect counts.get(key) == 13 }
}

test "a Text key is found by a Str without allocating" (seed: u64) {
  var map = SliverMap<Text, Int>.new(Options { seed })
  map.put("needle", 1)
  line = "a needle in a haystack"
  allocated = sim.bytes_allocated(() => {
    if edit get_by_str(edit map, line[2..8]) is some(count) { count += 1 }
  })

  expect allocated == 0 and map.get("needle") == 2
  expect get_by_str(map, line[2..7]) is none
}

test "retain edits what it keeps, and gives back the memory of the rest" {
  var map = SliverMap<Int, Int>.new()
  for key in 0..12_000 { map.put(key, key) }
  map.retain((key, edit value) => {
    value += 1
    key % 4 == 0
  })

  expect map.size == 3000 and 3000 < map.memory().slots <= 3150 + 8
  for key in 0..12_000 {
    expect map.get(key) == if key % 4 == 0 { some(key + 1) } else { none }
  }
}

test "retain leaves the memory of a map at its smallest as it was" {
  var map = SliverMap<u8, Bool>.new(), sum = 0
  for key in 0..256 { map.put(u8(key), key % 2 == 0) }
  full = map.memory()
  expect full.slots == 2048 and full.bytes == 30_976
  map.retain((_, edit is_even) => is_even)
  map.each((key, _) => { sum += key })
  expect map.size == 128 and sum == 16_256
  expect map.has(0) and not map.has(255) and map.memory() == full
}

data Found { key: Int }

test "each stops at its closure's first failure" {
  var map = SliverMap<Int, Int>.new(), calls = 0
  for key in 1..=10 { map.put(key, 0) }
  expect map.each((key, _) => {
    calls += 1
    fail Found { key }
  }) fails Found { .. }

  expect calls == 1
}

// Both maps have the same seed, so the order in which one yields its keys isn't random to the
// other. The sizes leave a tenth, a half and nine tenths of the subtables doubled.
test "a map filled in another's order of iteration never has to grow early" {
  size = each(34_000, 47_000, 59_000)
  var first = SliverMap<Int, Int>.new()
  var by_each = SliverMap<Int, Int>.new(), by_retain = SliverMap<Int, Int>.new()
  for key in 0..size { first.put(key, key) }
  first.each((key, value) => { by_each.put(key, value) })
  first.retain((key, edit value) => {
    by_retain.put(key, value) catch e { panic("{e}") }
    false
  })

  expect by_each.size == size and by_each.early_growths == 0
  expect by_retain.size == size and by_retain.early_growths == 0
}

test "a large map can be copied entry by entry" {
  var first = SliverMap<Int, Int>.new(), second = SliverMap<Int, Int>.new()
  for key in 0..300_000 { first.put(key, key) }
  first.each((key, value) => { second.put(key, value) })
  expect second.size == 300_000 and second.early_growths == 0
}

// The room is then spread over all of the subtables, and not gathered in the newest.
test "a steady turnover of keys needs no more memory" {
  var map = SliverMap<Int, Int>.new(Options { spare_percent: each(2, 5) })
  for key in 0..=20_000 { map.put(key, key) }
  before = map.memory()
  for key in 0..100_000 {
    expect map.remove(key) == key
    expect map.put(key + 20_001, key + 20_001) is :added
  }

  expect map.memory() == before
}

test "a Text key asks the heap for nothing up to 22 bytes, and then for its size and 24 more" {
  size = each(0..=64)
  var map = SliverMap<Text, Int>.new()
  (key, before) = ("k".repeat(size), map.memory())
  allocated = sim.bytes_allocated(() => { get_or_insert_by_str(edit map, key, 0) += 1 })
  expect allocated == (if size <= 22 { 0 } else { size + 24 })

  bytes = before.bytes + if size <= 22 { 0 } else { 16 * size.ceil_div(16) + 32 }
  expect map.memory() == Memory { ..before, bytes, peak_bytes: bytes }
}

test "a halving allocates one subtable, and the peak counts it beside the old one" {
  var map = SliverMap<Int, u32>.new(), halvings = 0
  for key in 0..9000 { map.put(key, 1) }
  for key in 0..9000 {
    before = map.memory()
    allocated = sim.bytes_allocated(() => map.remove(key))
    after = map.memory()
    expect after.bytes == before.bytes - allocated and allocated <= before.bytes / 256
    expect after.peak_bytes == max(before.peak_bytes, before.bytes + allocated)
    halvings += Int(allocated > 0)
  }

  expect halvings > 500
}

test "after a failed search, the ceiling is the last reason that's given" {
  overshoot_percent = each(0, 25)
  var map = SliverMap<Member, Int>.new(Options { spare_percent: 1, overshoot_percent })
  map.set_ceiling(map.memory().bytes + 3 * 8 * 25)  // This leaves room for two doublings.
  for number in 0..24 { map.put(Member { family: 0, number }, 0) }
  loop {
    map.put(Member { family: map.size / 20, number: map.size }, 0) catch reason {
      expect reason == if overshoot_percent == 0 { :overshoot_reached } else { :ceiling_reached }
      break
    }
  }

  expect map.memory().slots == 2064
  expect map.put(Member { family: 0, number: 24 }, 0) fails :too_many_with_same_hash
}

test "an entry is handed back for the other two reasons too" {
  (sharing, reason) = each((30, NoRoom.too_many_with_same_hash), (20, NoRoom.overshoot_reached))
  var map = SliverMap<Member, Text>.new()
  loop {
    member = Member { family: map.size / sharing, number: map.size }
    map.put_or_hand_back(member, "{member.number}") catch refused {
      expect refused == Refused { reason, key: member, value: "{member.number}" }
      expect "{refused}" == "{reason}" and not map.has(member)
      return
    }
  }
}

// Has a Text and a List inside each of a List, a pair and an array.
type Nested = List<([List<Text>; 2], (Text, List<u8>))>
type Adding = by_put | by_put_or_hand_back | by_get_or_insert | by_rename
type Spare = Int where 0 <= it <= 100

fn reserve_throughout(edit key: Nested, spare: Spare) {
  key.reserve(spare)
  for edit item in key {
    for edit texts in item.0 {
      texts.reserve(spare)
      for edit text in texts { text.reserve(spare) }
    }

    item.1.0.reserve(spare)
    item.1.1.reserve(spare)
  }
}

// A Text or a List has no spare capacity if it has to ask the heap for room for one more item.
fn expect_no_spare_capacity(edit key: Nested) {
  for edit item in key {
    for edit texts in item.0 {
      for edit text in texts { expect sim.bytes_allocated(() => text.reserve(1)) > 0 }
      expect sim.bytes_allocated(() => texts.reserve(1)) > 0
    }

    expect sim.bytes_allocated(() => item.1.0.reserve(1)) > 0
    expect sim.bytes_allocated(() => item.1.1.reserve(1)) > 0
  }

  expect sim.bytes_allocated(() => key.reserve(1)) > 0
}

test "a stored key has no spare capacity at any depth, however it was added" (
  key: Nested,
  spare: Spare,
  adding: Adding,
) {
  var map = SliverMap<(Nested, Int), Int>.new(), roomy = copy key
  reserve_throughout(edit roomy, spare)
  match adding {
    :by_put => map.put((take roomy, 1), 7)
    :by_put_or_hand_back => map.put_or_hand_back((take roomy, 1), 7)
    :by_get_or_insert => _ = map.get_or_insert((take roomy, 1), 7)
    :by_rename => {
      map.put(([], 0), 7)
      map.rename(([], 0), (take roomy, 1))
    }
  }

  // A copy wouldn't show the capacity, so this takes the stored key itself.
  var stored = map.store.vacate(map.locate((key, 1)))
  expect stored.key.key == (key, 1) and stored.value == 7
  expect_no_spare_capacity(edit stored.key.key.0)
}
