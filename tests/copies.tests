// A map can't be copied, so a caller fills a second one from `each` or `retain`.
import slivers { SliverMap }

// Both maps have the same seed, so the order in which one yields its keys isn't random to the
// other. The sizes leave a tenth, a half and nine tenths of the subtables doubled.
test "a map filled in another's order of iteration never has to grow early" {
  size = each(34_000, 47_000, 59_000)
  var first = SliverMap<Int, Int>.new()
  var by_each = SliverMap<Int, Int>.new(), by_retain = SliverMap<Int, Int>.new()
  for key in 0..size { first.put(key, key) }
  first.each((key, value) => { by_each.put(key, value) })
  first.retain((key, edit value) => {
    by_retain.put(key, value) catch e { panic("{e}") }
    false
  })

  expect by_each.size == size and by_each.early_growths == 0
  expect by_retain.size == size and by_retain.early_growths == 0
}

test "a large map can be copied entry by entry" {
  var first = SliverMap<Int, Int>.new(), second = SliverMap<Int, Int>.new()
  for key in 0..300_000 { first.put(key, key) }
  first.each((key, value) => { second.put(key, value) })
  expect second.size == 300_000 and second.early_growths == 0
}
