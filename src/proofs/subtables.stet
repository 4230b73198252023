part of subtables

pub proof fn one_slot_changes_counts<K: Storable, V: Storable>(
  before: Subtable<K, V>,
  after: Subtable<K, V>,
  row: Int,
  slot: Slot,
  which: Which<K, V>,
) {
  require after.differs_only_at(before, row, slot)
  claim after.count(which) - before.count(which)
    == which.count_in(after.entry(row, slot)) - which.count_in(before.entry(row, slot))

  prove every other in 0..before.rows() {
    other == row or after.count_in_row(other, which) == before.count_in_row(other, which)
  } by {
    if other != row { one_slot_changes_row(before, after, other, slot, which) }
  }

  one_slot_changes_row(before, after, row, slot, which)
  unfold after.count(which)
  unfold before.count(which)
  sum_differs_at(
    range_list(0, before.rows()),
    row,
    other => after.count_in_row(other, which),
    other => before.count_in_row(other, which),
  )
}

proof fn one_slot_changes_row<K: Storable, V: Storable>(
  before: Subtable<K, V>,
  after: Subtable<K, V>,
  row: Int,
  slot: Slot,
  which: Which<K, V>,
) {
  require 0 <= row < before.rows(), row < after.rows()
  require every other in 0..slots_per_bucket {
    other == slot or identical(after.entry(row, other), before.entry(row, other))
  }

  claim after.count_in_row(row, which) - before.count_in_row(row, which)
    == which.count_in(after.entry(row, slot)) - which.count_in(before.entry(row, slot))

  unfold after.count_in_row(row, which)
  unfold before.count_in_row(row, which)
  cases slot
}

pub proof fn empty_counts_nothing<K: Storable, V: Storable>(
  subtable: Subtable<K, V>,
  which: Which<K, V>,
) {
  require subtable.is_empty()
  claim subtable.count(which) == 0

  prove every row in 0..subtable.tags.size { subtable.count_in_row(row, which) == 0 } by {
    unfold subtable.count_in_row(row, which)
  }

  unfold subtable.count(which)
}
