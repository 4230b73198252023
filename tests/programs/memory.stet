// Fills large maps, and checks the peak that each reports against the process's own.
import slivers { Hashable, SliverMap, Storable }
import /bench/common/keys { key_cut_from_line }
import /bench/common/measures { process_peak_bytes }

fn main() {
  // The process's peak never falls, so each map is kept while the next ones are measured.
  numbers = measured(12_000_000, n => n, 7)
  packed = measured(4_000_000, n => n, ((u8(1), u32(2)), u8(3)))
  padded = measured<Int, (Text, Bool)>(2_000_000, n => n, ("", true))
  words = measured<Text, u16>(3_000_000, n => "word number {n}", 1)

  // A key of 22 bytes is the longest that points to nothing. A longer one points to its
  // characters and to 24 bytes more, and the allocator rounds each up to a multiple of 16.
  longest_short = measured<Text, u16>(2_000_000, n => key_of_size(22, n), 1)
  shortest_long = measured<Text, u16>(2_000_000, n => key_of_size(23, n), 1)
  long = measured<Text, u16>(2_000_000, n => key_of_size(64, n), 1)
  cut = measured<Text, u16>(500_000, n => key_cut_from_line(n, size: 32, line_size: 2000), 1)
  lists = measured<List<Text>, u16>(1_000_000, n => ["a", "", key_of_size(17, n)], 1)

  // 12 million entries of 17 bytes, with 5% to spare and one subtable being copied.
  if numbers.memory().peak_bytes > 12_000_000 * 17 * 1055 / 1000 { panic("it's over its target") }
  for key in 0..12_000_000 {
    if numbers.get(key) != 7 { panic("key {key} was lost") }
  }

  texts = words.size + longest_short.size + shortest_long.size + long.size + cut.size
  Console.print("kept {numbers.size + packed.size + padded.size + texts + lists.size} entries")
}

fn key_of_size(size: Size, n: Int) -> Text { n.zero_pad(size) }

fn measured<K: Hashable, V: Storable + Copy>(
  count: Int,
  key_of: fn(Int) -> K,
  value: V,
) -> SliverMap<K, V> {
  before = process_peak_bytes()
  var map = SliverMap<K, V>.new()
  for n in 0..count { map.put(key_of(n), value) }
  used = process_peak_bytes() - before
  reported = map.memory().peak_bytes
  Console.print("{count} entries: reported {reported} bytes, and the process grew by {used}")

  // The allocator rounds sizes up, and keeps a few freed subtables, which the next map may reuse.
  slack = reported / 25 + (4 << 20)
  if (used - reported).abs() > slack { panic("the reported peak is wrong") }
  if map.early_growths > 0 { panic("it grew early") }
  map
}
