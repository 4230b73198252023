// Runs small versions of the benchmark's jobs on a SliverMap and on the prelude's Map. They're
// large enough to reach the code that only runs once subtables have many rows.
import random
import slivers { Hashable, Options, SliverMap }

fn entries_of<K: Hashable + Key + Copy>(map: SliverMap<K, Int>) -> Map<K, Int> {
  var entries = Map<K, Int>()
  map.each((key, value) => { expect entries.put(key, value) is none })
  expect entries.size == map.size
  entries
}

test "numbers are added, looked up, turned over, walked and removed as in a plain map" {
  set_time_limit(120s)
  var map = SliverMap<Int, Int>.new(Options { spare_percent: each(2, 5, 50) })
  var plain = Map<Int, Int>(), rng = random.new(1)
  var keys = List.filled_by(80_000, _ => Int.wrap(rng.next()))
  for n, key in keys {
    expect (map.put(key, n) is :added) == (plain.put(key, n) is none)
  }

  for key in keys {
    expect map.get(key) == plain.get(key) and map.get(~key) == plain.get(~key)
  }

  for n in 0..20_000 {
    expect map.remove(keys[n]) == plain.swap_remove(keys[n])
    keys[n] = Int.wrap(rng.next())
    expect (map.put(keys[n], -n) is :added) == (plain.put(keys[n], -n) is none)
  }

  expect entries_of(map) == plain
  rng.shuffle(edit keys)
  for key in keys { expect map.remove(key) == plain.swap_remove(key) }
  expect map.size == 0 and map.memory().slots == 2048
}

// Has from 0 to 40 characters, of one to three bytes each.
fn word_of(rank: Int) -> Text {
  var rng = random.new(rank), word = ""
  letters = "abcdefgh\0é€".char_list()
  for _ in 0..rng.below(41) { word.push_char(letters[rng.below(letters.size)]) }
  word
}

test "words are counted and retained as in a plain map" {
  set_time_limit(120s)
  var counts = SliverMap<Text, Int>.new(), plain = Map<Text, Int>(), rng = random.new(1)
  for _ in 0..100_000 {
    word = word_of(rng.below(1 + rng.below(80_000)))
    if rng.chance(0.5) {
      counts.get_or_insert(word, 0) += 1
    } else {
      slivers.get_or_insert_by_str(edit counts, word, 0) += 1
    }

    plain.get_or_insert(word, 0) += 1
  }

  expect entries_of(counts) == plain
  counts.retain((word, edit count) => count > 1 and plain.get(word) == count)
  plain.retain((_, count) => count > 1)
  expect entries_of(counts) == plain
  for rank in 0..80_000 by 7 {
    word = word_of(rank)
    expect slivers.get_by_str(counts, word) == plain.get(word)
    expect counts.remove(word) == plain.swap_remove(word)
  }
}
