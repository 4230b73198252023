// A map under a ceiling, as a caller sees it.
import sim
import slivers { CeilingTooLow, Memory, Options, Refused, SliverMap }
import ./helpers { Member, RoomyTarget, fill, long_key }

test "a new map's least ceiling is its own bytes, and it then fills the slots that it has" {
  var map = SliverMap<Int, Int>.new()
  for low in [59_647, 0, Int.min_value()] {
    expect map.set_ceiling(low) fails CeilingTooLow { least: 59_648 }
  }

  expect map.ceiling() is none
  map.set_ceiling(59_648)
  expect map.ceiling() == 59_648 and fill(edit map, n => n) >= 2000 and map.early_growths == 0
  expect map.memory() == Memory { slots: 2048, bytes: 59_648, peak_bytes: 59_648 }
}

test "a map fills its spare slots before it refuses, and carries on under a higher ceiling" {
  set_time_limit(120s)
  var map = SliverMap<Int, Int>.new()
  map.set_ceiling(10_000_000)
  refused = fill(edit map, n => n)
  expect map.memory() == Memory { slots: 583_680, bytes: 9_947_392, peak_bytes: 9_982_208 }
  expect 100 * map.size >= 99 * 583_680 and map.early_growths == 0
  for key in 0..refused { expect map.get(key) == -key }
  expect not map.has(refused) and map.put(0, 1) is :replaced(0)

  map.set_ceiling(20_000_000)
  for key in refused..1_000_000 { expect map.put(key, -key) is :added }
  expect map.memory() == Memory { slots: 1_048_576, bytes: 17_850_624, peak_bytes: 17_885_440 }
  expect map.early_growths == 0
}

test "a ceiling has to leave room for a halving, so a full map can still be emptied" {
  set_time_limit(120s)
  var map = SliverMap<Int, Int>.new()
  map.set_ceiling(10_000_000)
  refused = fill(edit map, n => n)
  expect map.set_ceiling(9_982_207) fails CeilingTooLow { least: 9_982_208 }
  expect map.ceiling() == 10_000_000
  map.set_ceiling(9_982_208)
  for key in 0..refused { expect map.remove(key) == -key }
  expect map.memory() == Memory { slots: 2048, bytes: 59_648, peak_bytes: 9_982_208 }
}

test "a ceiling below the peak leaves the peak as it is" {
  var map = SliverMap<Text, Int>.new()
  map.put(long_key(1), 0)
  map.remove(long_key(1))
  map.set_ceiling(92_416)
  expect map.memory().peak_bytes == 92_528
}

test "a key whose bytes don't fit is refused, however it's added, until others make way" {
  var map = SliverMap<Text, Int>.new()
  map.set_ceiling(92_640)
  for number in [1, 2] { map.put(long_key(number), 1) }
  third = long_key(3)
  expect map.put(third, 1) fails :ceiling_reached
  expect map.put_or_hand_back(third, 1) fails Refused { reason: :ceiling_reached, .. }
  expect map.get_or_insert(third, 1) fails :ceiling_reached
  expect slivers.get_or_insert_by_str(edit map, third, 1) fails :ceiling_reached
  expect map.size == 2 and not map.has(third)

  expect map.put("cat", 1) is :added
  map.get_or_insert(long_key(1), 0) += 1
  slivers.get_or_insert_by_str(edit map, long_key(1), 0) += 1
  expect map.put(long_key(1), 0) is :replaced(3)
  map.remove(long_key(2))
  expect map.put(third, 1) is :added and map.memory().peak_bytes == 92_640
}

test "a key whose bytes don't fit is never copied, and the map doesn't grow for it" {
  var map = SliverMap<Text, Int>.new()
  map.set_ceiling(200_000)
  huge = "k".repeat(110_000)
  for number in 0..2100 {
    map.put("{number}", 0)
    var is_refused = false
    allocated = sim.bytes_allocated(() => {
      _ = slivers.get_or_insert_by_str(edit map, huge, 0) catch :ceiling_reached {
        is_refused = true
      }
    })

    expect is_refused and allocated == 0
  }
}

test "a doubling needs room for the whole new subtable and the new key together" {
  lacking = each(0, 1)
  var map = SliverMap<Text, Int>.new()
  for number in 0..1959 { map.put("{number}", 0) }
  map.set_ceiling(92_416 + 2 * 8 * 33 + 112 - lacking)
  expect map.put(long_key(1), 0) is :added
  expect map.memory().slots == if lacking == 0 { 2056 } else { 2048 }
}

test "early growth stops at the ceiling too" {
  var map = SliverMap<Int, Int>.new(Options { spare_percent: 0 })
  ceiling = 59_648 + 11 * 136
  map.set_ceiling(ceiling)
  _ = fill(edit map, n => n)
  expect map.early_growths == 10 and map.memory().peak_bytes == ceiling
}

test "after a failed search, the ceiling is the last reason that's given" {
  overshoot_percent = each(0, 25)
  var map = SliverMap<Member, Int>.new(Options { spare_percent: 1, overshoot_percent })
  map.set_ceiling(map.memory().bytes + 3 * 8 * 25)  // This leaves room for two doublings.
  for number in 0..24 { map.put(Member { family: 0, number }, 0) }
  loop {
    map.put(Member { family: map.size / 20, number: map.size }, 0) catch reason {
      expect reason == if overshoot_percent == 0 { :overshoot_reached } else { :ceiling_reached }
      break
    }
  }

  expect map.memory().slots == 2064
  expect map.put(Member { family: 0, number: 24 }, 0) fails :too_many_with_same_hash
}

test "a map that was held back catches up by one doubling for each new key" {
  var held = SliverMap<Int, Int>.new(), free = SliverMap<Int, Int>.new()
  held.set_ceiling(59_648)
  refused = fill(edit held, n => n)
  for key in 0..refused { free.put(key, 0) }
  if each(false, true) { held.lift_ceiling() } else { held.set_ceiling(Int.max_value()) }
  expect held.put(0, 0) is :replaced(0) and held.memory().slots == 2048

  for key in refused..refused + 40 {
    slots = held.memory().slots
    expect held.put(key, 0) is :added and free.put(key, 0) is :added
    expect held.memory().slots == min(slots + 8, free.memory().slots)
  }

  expect held.memory() == free.memory()
}

test "a new key's bytes, or those that a rename adds, have to leave room for the next halving" {
  var map = SliverMap<Text, Int>.new()
  for number in 0..3000 { map.put("{number}", 0) }
  full = map.memory()

  // The halving's copy takes 264 bytes, and a long key takes 112.
  ceiling = full.bytes + 264 + 3 * 112
  map.set_ceiling(ceiling - 1)
  for number in 0..2 { map.put(long_key(number), 0) }
  expect map.put(long_key(2), 0) fails :ceiling_reached
  expect map.rename("0", long_key(2)) fails :ceiling_reached
  map.set_ceiling(ceiling)
  if each(false, true) { map.put(long_key(2), 0) } else { map.rename("0", long_key(2)) }
  expect map.memory().bytes == ceiling - 264

  if each(false, true) {
    map.retain((key, edit _value) => key.size == 70)
  } else {
    for number in 0..3000 { map.remove("{number}") }
  }

  expect map.size == 3
  expect map.memory() == Memory { slots: 2048, bytes: 92_416 + 3 * 112, peak_bytes: ceiling }
}

test "at its least ceiling, a map of Lists takes just the keys that add no bytes" {
  var map = SliverMap<List<Int>, Int>.new()
  for number in 0..3000 { map.put([number], number) }
  expect map.memory().slots == 3144 and map.memory().bytes == 176_584
  expect map.set_ceiling(0) fails CeilingTooLow { least: 176_848 }
  map.set_ceiling(176_848)
  expect map.put([3000], 3000) fails :ceiling_reached
  expect map.rename([0], [0, 0]) is :renamed
  expect map.rename([1], [1, 1, 1]) fails :ceiling_reached
  expect map.get([1]) == 1
  expect map.put([], 0) is :added and map.size == 3001 and map.memory().bytes == 176_584
}

test "a refused entry is handed back with no copy, and can be put once there's room" {
  var map = SliverMap<Text, List<Int>>.new()
  expect map.memory().bytes == 125_184
  map.set_ceiling(125_184)
  var key = long_key(1), value: List<Int> = [1, 2, 3], reason: slivers.NoRoom? = none
  allocated = sim.bytes_allocated(() => {
    _ = map.put_or_hand_back(replace(edit key, ""), replace(edit value, [])) catch refused {
      reason = refused.reason
      key = take refused.key
      value = take refused.value
    }
  })

  expect reason == :ceiling_reached and key == long_key(1) and value == [1, 2, 3]
  expect allocated == 0 and map.size == 0
  map.lift_ceiling()
  expect map.ceiling() is none and map.put_or_hand_back(key, value) is :added
  expect map.memory().bytes == 125_296
  expect map.put_or_hand_back(long_key(1), []) is :replaced([1, 2, 3])
}

type Ceiling = Int where 59_648 <= it <= 1_500_000

// The first keys after the ceiling goes meet a map that's full, apart from one or two subtables.
test "a map that was filled to any ceiling catches up without growing early" (
  ceiling: Ceiling,
  spare_percent: RoomyTarget,
  seed: u64,
) {
  set_time_limit(120s)
  var map = SliverMap<Int, Int>.new(Options { spare_percent, seed })
  map.set_ceiling(ceiling)
  refused = fill(edit map, n => n)
  expect map.memory().peak_bytes <= ceiling
  map.lift_ceiling()
  for key in refused..refused + 400 { expect map.put(key, -key) is :added }

  slots = map.memory().slots
  allowed = map.size * (100 + spare_percent) / 100
  expect allowed - slots / 256 - 2 <= slots <= allowed and map.early_growths == 0
}

test "a full map that loses its short keys shrinks, and takes the long key that it refused" {
  set_time_limit(120s)
  var map = SliverMap<Text, Int>.new()
  map.set_ceiling(10_000_000)
  for number in 0..285_000 { map.put("{number}", number) }
  refused = fill(edit map, long_key)
  expect map.size == 285_000 + 661
  expect map.memory().slots == 299_008 and map.memory().bytes == 9_966_128
  expect map.rename("0", refused) fails :ceiling_reached
  expect map.get("0") == 0

  map.retain((key, edit _value) => key.size == 70)
  expect map.memory() == Memory { slots: 2048, bytes: 166_448, peak_bytes: 9_999_920 }
  expect map.put(refused, 0) is :added
}

test "a map that long keys have filled accepts the ceiling that it has, or a higher one" {
  set_time_limit(120s)
  var map = SliverMap<Text, Int>.new()
  map.set_ceiling(20_000_000)
  _ = fill(edit map, long_key)
  expect map.size == 136_109 and map.memory().bytes == 19_983_024
  expect map.set_ceiling(19_999_919) fails CeilingTooLow { least: 19_999_920 }
  for ceiling in [20_010_000, 20_000_000] {
    map.set_ceiling(ceiling)
    expect map.ceiling() == ceiling
  }
}
