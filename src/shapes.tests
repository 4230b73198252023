test "each doubling adds at most a 256th, and can be undone" {
  var shape = smallest
  expect shape.slots() == 2048 and shape.shrunk() is none
  for _ in 0..3 * 256 {
    larger = shape.grown()
    expect larger.rows() == List.filled_by(256, n => Int(larger.rows_of(u8(n)))).sum()
    expect 0 < 256 * (larger.slots() - shape.slots()) <= shape.slots()
    expect larger.shrunk() == shape
    shape = larger
  }

  expect shape.slots() == 8 * 2048
}

test "a sweep visits each row once" (large_count: u8, is_small: Bool, shuffle: u64) {
  shape = Shape { small_rows: if is_small { 1 } else { 4 }, large_count }
  var seen = Set<(u8, Size)>()
  shape.sweep(shuffle, (subtable, row) => {
    expect row < shape.rows_of(subtable) and not seen.has((subtable, row))
    seen.add((subtable, row))
  })

  expect seen.size == shape.rows()
}
