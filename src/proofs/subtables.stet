part of subtables

pub proof fn one_slot_changes_counts<K: Storable, V: Storable>(
  before: Subtable<K, V>,
  after: Subtable<K, V>,
  row: Int,
  slot: Slot,
  which: Which<K, V>,
) {
  require after.differs_only_at(before, row, slot)
  claim after.count(which) - before.count(which)
    == which.count_in(after.entry(row, slot)) - which.count_in(before.entry(row, slot))

  prove every r in 0..before.tags.size {
    r == row or after.count_in_row(r, which) == before.count_in_row(r, which)
  } by {
    unfold after.count_in_row(r, which)
    unfold before.count_in_row(r, which)
  }

  prove after.count_in_row(row, which) - before.count_in_row(row, which)
      == which.count_in(after.entry(row, slot)) - which.count_in(before.entry(row, slot)) by {
    unfold after.count_in_row(row, which)
    unfold before.count_in_row(row, which)
  }

  unfold after.count(which)
  unfold before.count(which)
}

pub proof fn empty_counts_nothing<K: Storable, V: Storable>(
  subtable: Subtable<K, V>,
  which: Which<K, V>,
) {
  require subtable.is_empty()
  claim subtable.count(which) == 0

  prove every row in 0..subtable.tags.size { subtable.count_in_row(row, which) == 0 } by {
    unfold subtable.count_in_row(row, which)
  }

  unfold subtable.count(which)
}
