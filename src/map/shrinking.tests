// When a map shrinks. These tests look inside it, to make a halving fail and to see that it did.
import /tests/helpers { Member }

test "the map shrinks as entries go, and stays within a sliver of its target" {
  spare_percent = each(2, 5, 100)
  var map = SliverMap<Int, Text>.new(Options { spare_percent })
  empty = map.memory()
  for key in 0..9000 { map.put(key, "{key}") }
  peak_bytes = map.memory().peak_bytes
  for key in 0..9000 {
    expect map.remove(key) == "{key}"
    slots = map.memory().slots
    allowed = map.size * (100 + spare_percent) / 100
    expect allowed - slots / 256 - 2 <= slots <= max(allowed + slots / 257, 2048)
  }

  expect map.memory() == Memory { ..empty, peak_bytes }
}

test "adding and removing the same key doesn't resize the map back and forth" {
  seed = u64(each(0..6)) << 20
  var map = SliverMap<Int, Int>.new(Options { spare_percent: each(0, 5), seed })
  for key in 0..2600 {
    map.put(key, 0)
    slots = map.memory().slots
    for _ in 0..3 {
      map.remove(key)
      expect map.memory().slots == slots
      map.put(key, 0)
    }
  }
}

test "a shrink that finds no room loses nothing, and is tried again later" {
  var map = SliverMap<Member, Int>.new(Options { spare_percent: 0, overshoot_percent: 100 })
  members = List.filled_by(3000, n => Member { family: n / 10, number: n % 10 })
  for n, member in members { map.put(member, n) }

  var failed_shrinks = 0
  for n, member in members {
    delay = map.shrink_delay
    expect map.remove(member) == n
    if map.shrink_delay > delay { failed_shrinks += 1 }
  }

  expect failed_shrinks > 0 and map.memory().slots == 2048
}

fn first_bucket(family: Int, seed: u64) -> hashes.Address { Hash(family.hash(seed)).bucket(0) }

// Returns a family whose first bucket merges with family 0's when its subtable halves to this many
// rows. If both have 24 members, that halving can't find room.
fn rival_family(rows: Size, seed: u64) -> Int {
  wanted = first_bucket(0, seed).twin(rows)
  last_row = 2 * rows - 1
  var family = 0
  loop {
    family += 1
    bucket = first_bucket(family, seed)
    if bucket.subtable() == wanted.subtable() and bucket.row(last_row) == wanted.row(last_row) {
      return family
    }
  }
}

test "a map that's emptied soon after a shrink found no room gives its memory back" {
  var map = SliverMap<Member, Int>.new(Options { spare_percent: 100 })
  for n in 1..=17_000 { map.put(Member { family: -n, number: 0 }, 0) }
  for family in [0, rival_family(rows: 8, seed: 0)] {
    for number in 0..24 { map.put(Member { family, number }, 0) }
  }

  map.retain((member, edit _value) => member.family >= 0)
  expect map.size == 48 and map.memory().slots > 8 * 2048
  map.retain((_, edit _value) => false)
  expect map.memory().slots == 2048
}

// A key with a hash of its own can still have the same three buckets as a family.
fn is_shut_out_by_rivals(map: SliverMap<Member, Int>, member: Member) -> Bool {
  (hash, _) = map.probe(member)
  List
    .filled_by(24, lane => Position { bucket: hash.bucket(lane / 8), slot: lane % 8 })
    .all(at => map.store.key(at).key.family >= 0)
}

type Level = Int where 0 <= it <= 3
type Leftover = Int where 0 <= it <= 40

// The rivals make shrinks fail, and may make the map grow early or be refused.
test "an emptied map is as small as a new one, whatever held it back" (
  level: Level,
  leftover: Leftover,
  are_rivals_first: Bool,
  is_by_retain: Bool,
  seed: u64,
) {
  set_time_limit(120s)
  rows: Size = 1 << level
  families = [0, rival_family(rows, seed)]
  rivals = List.filled_by(48, n => Member { family: families[n / 24], number: n })
  loners = List.filled_by(2100 * rows, n => Member { family: -1 - n, number: 0 })
  var map = SliverMap<Member, Int>.new(Options { spare_percent: 100, seed })
  empty = map.memory()
  for member in if are_rivals_first { rivals + loners } else { loners + rivals } {
    _ = map.put(member, 0) catch :overshoot_reached {
      expect member.family >= 0 or is_shut_out_by_rivals(map, member)
    }
  }

  map.retain((member, edit _value) => member.family >= -leftover)
  if is_by_retain {
    map.retain((_, edit _value) => false)
  } else {
    for member in loners[..leftover] { map.remove(member) }
    for member in rivals { map.remove(member) }
  }

  expect map.size == 0 and map.memory().bytes == empty.bytes
}
