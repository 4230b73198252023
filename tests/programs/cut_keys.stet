// Fills a map with keys that were cut down in place, and checks the process's peak. That never
// falls, so each run fills just one map.
import slivers { Hashable, SliverMap }
import /bench/common/keys { key_cut_from_line }
import /bench/common/measures { process_peak_bytes }

type Way = put | put_or_hand_back | get_or_insert | rename

fn main() -> u8 {
  match Env.args() {
    ["pairs"] => fill_to_ceiling(n => (cut_text(n), n), entries: 2_670_088, bytes: 199_664_128)
    ["lists"] => fill_to_ceiling(cut_list, entries: 2_996_744, bytes: 199_729_664)
    ["nested", way] => fill_with_nested(Way.from_name(way) else return usage())
    else => return usage()
  }

  0
}

fn usage() -> u8 {
  Log.line("usage: cut_keys pairs|lists|nested put|put_or_hand_back|get_or_insert|rename")
  2
}

fn cut_text(n: Int) -> Text { key_cut_from_line(n, size: 32, line_size: 500) }

fn cut_list(n: Int) -> List<Int> {
  var numbers = List.filled(60, n)
  numbers.truncate(4)
  numbers
}

fn nested(n: Int) -> List<Text> {
  var texts = List<Text>()
  texts.reserve(50)
  for part in [n, n + 1] { texts.push(cut_text(part)) }
  texts
}

fn fill_to_ceiling<K: Hashable>(key_of: fn(Int) -> K, entries: Int, bytes: Int) {
  var map = SliverMap<K, Int>.new()
  map.set_ceiling(200_000_000)
  loop {
    map.put(key_of(map.size), 0) catch :ceiling_reached { break }
  }

  check(map, entries, bytes, most_for_process: 220_000_000)
}

fn fill_with_nested(way: Way) {
  var map = SliverMap<List<Text>, Int>.new()
  for n in 0..200_000 {
    match way {
      :put => map.put(nested(n), n)
      :put_or_hand_back => map.put_or_hand_back(nested(n), n)
      :get_or_insert => _ = map.get_or_insert(nested(n), n)
      :rename => {
        map.put(["short"], n)
        map.rename(["short"], nested(n))
      }
    }
  }

  for n in 0..200_000 {
    if map.get(nested(n)) != n { panic("key {n} was lost") }
  }

  check(map, entries: 200_000, bytes: 29_352_192, most_for_process: 35_000_000)
}

fn check<K: Hashable>(map: SliverMap<K, Int>, entries: Int, bytes: Int, most_for_process: Int) {
  process_peak = process_peak_bytes()
  reported = map.memory().bytes
  Console.print(
    "{map.size} entries: reported {reported} bytes, and the process took {process_peak}"
  )
  if map.size != entries or reported != bytes { panic("the count is wrong") }
  if process_peak > most_for_process { panic("the process is too far past the count") }
}
