type Level = Int where 0 <= it <= 40

test "doubling a subtable splits a row between itself and one new row" (
  hash: Hash,
  choice: Choice,
  level: Level,
) {
  rows = 1 << level
  before = hash.row(choice, rows)
  expect [before, before + rows].has(hash.row(choice, 2 * rows))
}

test "keys in a regular pattern are spread evenly over the subtables" {
  stride = each(u64(1), 256, 1 << 32)
  choice = each(0..3)
  var counts = List.filled(subtable_count, 0)
  for n in 0..256 * 400 { counts[Hash(u64(n) * stride).subtable(choice)] += 1 }
  expect counts.all(count => 300 <= count <= 500)
}
