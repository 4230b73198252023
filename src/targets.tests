// The first doubling takes 2,048 slots to 2,056.
test is_time_to_grow {
  shapes.smallest, 0, 100    => false
  shapes.smallest, 1027, 100 => false
  shapes.smallest, 1028, 100 => true
  shapes.smallest, 1958, 5   => false
  shapes.smallest, 1959, 5   => true
  shapes.smallest, 2048, 0   => false
}

type Level = Int where 0 <= it < 40

test "a band ends just where the rules say to resize" (
  level: Level,
  large_count: u8,
  spare: Percent,
) {
  shape = Shape { small_rows: 1 << level, large_count }
  Band { shrinks_below, grows_from } = band(shape, spare)
  for entries in [max(shrinks_below - 1, 0), shrinks_below, grows_from - 1, grows_from] {
    expect is_time_to_grow(shape, entries, spare) == (entries >= grows_from)
    expect is_time_to_shrink(shape, entries, spare) == (entries < shrinks_below)
  }
}
