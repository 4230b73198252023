part of subtables

pub proof fn one_slot_changes_counts<K: SlotKey, V: Storable>(
  before: Subtable<K, V>,
  after: Subtable<K, V>,
  row: Int,
  slot: Slot,
  which: Which<K, V>,
) {
  require after.differs_only_at(before, row, slot)
  claim after.count(which) - before.count(which)
    == which.count_in(after.entry(row, slot)) - which.count_in(before.entry(row, slot))

  prove every other in 0..before.rows() {
    other == row or after.count_in_row(other, which) == before.count_in_row(other, which)
  } by {
    if other != row { one_slot_changes_row(before, after, other, slot, which) }
  }

  one_slot_changes_row(before, after, row, slot, which)
  sum_differs_at(
    range_list(0, before.rows()),
    row,
    other => after.count_in_row(other, which),
    other => before.count_in_row(other, which),
  )
}

proof fn one_slot_changes_row<K: SlotKey, V: Storable>(
  before: Subtable<K, V>,
  after: Subtable<K, V>,
  row: Int,
  slot: Slot,
  which: Which<K, V>,
) {
  require 0 <= row < before.rows(), row < after.rows()
  require every other in 0..slots_per_bucket {
    other == slot or identical(after.entry(row, other), before.entry(row, other))
  }

  claim after.count_in_row(row, which) - before.count_in_row(row, which)
    == which.count_in(after.entry(row, slot)) - which.count_in(before.entry(row, slot))

  unfold after.count_in_row(row, which)
  unfold before.count_in_row(row, which)
  cases slot
}

pub proof fn counts_each_slot<K: SlotKey, V: Storable>(
  subtable: Subtable<K, V>,
  row: Int,
  slot: Slot,
  which: Which<K, V>,
) {
  require 0 <= row < subtable.rows()
  claim subtable.count(which) >= which.count_in(subtable.entry(row, slot))

  prove subtable.count_in_row(row, which) >= which.count_in(subtable.entry(row, slot))

  sum_without(range_list(0, subtable.rows()), row, other => subtable.count_in_row(other, which))
}

pub proof fn counts_only_slots<K: SlotKey, V: Storable>(
  subtable: Subtable<K, V>,
  which: Which<K, V>,
) {
  require every row in 0..subtable.rows() {
    every slot in 0..slots_per_bucket { which.count_in(subtable.entry(row, slot)) == 0 }
  }

  claim subtable.count(which) == 0

  prove every row in 0..subtable.rows() { subtable.count_in_row(row, which) == 0 } by {
    unfold subtable.count_in_row(row, which)
  }

  unfold subtable.count(which)
}

// If every entry is counted by `whole` as often as by the other two, so are all of them.
pub proof fn parts_fit_in_whole<K: SlotKey, V: Storable>(
  subtable: Subtable<K, V>,
  a: Which<K, V>,
  b: Which<K, V>,
  whole: Which<K, V>,
) {
  require every entry: Entry<K, V> {
    a.count_in(entry) + b.count_in(entry) <= whole.count_in(entry)
  }

  claim subtable.count(a) + subtable.count(b) <= subtable.count(whole)

  prove every row in 0..subtable.rows() {
    subtable.count_in_row(row, a) + subtable.count_in_row(row, b)
      <= subtable.count_in_row(row, whole)
  } by {
    unfold subtable.count_in_row(row, a)
    unfold subtable.count_in_row(row, b)
    unfold subtable.count_in_row(row, whole)
  }

  unfold subtable.count(a)
  unfold subtable.count(b)
  unfold subtable.count(whole)
}

proof fn new_value_keeps_keys<K: SlotKey, V: Storable>(
  start: Subtable<K, V>,
  before: Subtable<K, V>,
  after: Subtable<K, V>,
  row: Int,
  slot: Slot,
  removed: Removed,
) {
  require before.has_some_keys_of(start, removed), after.differs_only_at(before, row, slot)
  require after.tags[row][slot] == before.tags[row][slot]
  require identical(after.entry(row, slot).key, before.entry(row, slot).key)
  claim after.has_some_keys_of(start, removed)

  one_slot_changes_counts(before, after, row, slot, :all)
  one_slot_changes_counts(before, after, row, slot, :key_bytes)
  prove every key: K { after.count(:with_key(key)) == before.count(:with_key(key)) } by {
    one_slot_changes_counts(before, after, row, slot, :with_key(key))
  }
}

proof fn removal_keeps_other_keys<K: SlotKey, V: Storable>(
  start: Subtable<K, V>,
  before: Subtable<K, V>,
  after: Subtable<K, V>,
  row: Int,
  slot: Slot,
  earlier: Removed,
  removed: Removed,
) {
  require before.has_some_keys_of(start, earlier), after.differs_only_at(before, row, slot)
  require removed.entries == earlier.entries + 1
  require removed.key_bytes == earlier.key_bytes + before.entry(row, slot).key.pointed_to_bytes()
  require before.tags[row][slot] != tags.empty, after.tags[row][slot] == tags.empty
  claim after.has_some_keys_of(start, removed)

  one_slot_changes_counts(before, after, row, slot, :all)
  one_slot_changes_counts(before, after, row, slot, :key_bytes)
  prove every key: K { after.count(:with_key(key)) <= before.count(:with_key(key)) } by {
    one_slot_changes_counts(before, after, row, slot, :with_key(key))
  }
}

pub proof fn same_slots_give_same_subtable<K: SlotKey, V: Storable>(
  a: Subtable<K, V>,
  b: Subtable<K, V>,
) {
  require a.tags.size == b.tags.size, a.vacancies == b.vacancies
  require every row in 0..a.tags.size {
    every slot in 0..slots_per_bucket { identical(a.entry(row, slot), b.entry(row, slot)) }
  }

  claim identical(a, b)
}
