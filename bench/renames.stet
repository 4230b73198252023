// Times renames beside the removals and puts that they stand for, and checks their answers. Its
// argument is a number of entries.
import slivers { Hashable, SliverMap }
import ./common/keys { random_key }
import ./common/measures { nanoseconds_each }

fn main() -> u8 {
  [count_text] = Env.args() else return usage()
  count = count_text.to_int() else return usage()
  if count <= 0 { return usage() }
  compare("Int", count, random_key)
  compare("70-byte Text", count, n => n.zero_pad(70))
  0
}

fn usage() -> u8 {
  Log.line("usage: renames ENTRIES")
  2
}

// Each way gives every entry a new key, and then moves each value to the key before its own.
fn compare<K: Hashable>(name: Str, count: Int, key: fn(Int) -> K) {
  for is_by_hand in [true, false] {
    var map = SliverMap<K, Int>.new()
    for n in 0..count { map.put(key(n), n) }
    full = map.memory()
    start = Clock.monotonic()
    for n in 0..count {
      if move(edit map, key(n), key(count + n), is_by_hand) is not none { panic("a key was taken") }
    }

    middle = Clock.monotonic()
    if map.memory() != full { panic("new keys changed the map's memory") }
    for n in reverse 1..count {
      displaced = move(edit map, key(count + n), key(count + n - 1), is_by_hand)
      if displaced != n - 1 { panic("the wrong value was displaced") }
    }

    if map.size != 1 or map.get(key(count)) != count - 1 { panic("the wrong entry is left") }
    if map.memory().slots != 2048 { panic("the map didn't shrink") }
    way = if is_by_hand { "remove and put" } else { "rename" }
    to_new = nanoseconds_each(middle - start, count).to_fixed(0)
    to_taken = nanoseconds_each(Clock.monotonic() - middle, count).to_fixed(0)
    Console.print("{name}, {way}: {to_new} ns to a new key, {to_taken} ns to one that's there")
  }
}

// Returns the value that was displaced.
inline fn move<K: Hashable>(
  edit map: SliverMap<K, Int>,
  old_key: K,
  take new_key: K,
  is_by_hand: Bool,
) -> Int? {
  if is_by_hand {
    value = map.remove(old_key) else panic("a key was lost")
    return if map.put(new_key, value) is :replaced(displaced) { displaced } else { none }
  }

  match map.rename(old_key, new_key) {
    :absent => panic("a key was lost")
    :renamed => none
    :displaced(value) => value
  }
}
