part of stores

proof fn one_slot_changed<K: SlotKey, V: Storable>(
  before: Store<K, V>,
  after: Store<K, V>,
  cell: Cell,
) {
  spec number = cell.place.subtable

  require after.differs_only_in(before, number)
  require after.subtables[number].differs_only_at(
    before.subtables[number],
    cell.place.row,
    cell.slot,
  )

  claim after.differs_only_at(before, cell)
  claim every which: Which<K, V> {
    after.count(which) - before.count(which)
      == after.subtables[number].count(which) - before.subtables[number].count(which)
  } by {
    unfold after.count(which)
    unfold before.count(which)
  }

  claim if before.is_sound()
      and (if after.held(cell) is some(entry) { after.is_home(entry.key, cell.place, entry.tag) }) {
    after.is_sound()
  }

  prove every other: Cell {
    other == cell or identical(after.held(other), before.held(other))
  }
}

// In a sound store, an entry's key and tag name its candidates.
pub proof fn renumbering_is_exact<K: SlotKey, V: Storable>(store: Store<K, V>, at: Position) {
  claim if store.is_sound() and store.held(store.cell(at)) is some(entry) {
    store.are_candidates(store.hash_of(entry.key).starting_at(entry.tag), store.cell(at))
  }

  if store.is_sound() and store.held(store.cell(at)) is some(entry) {
    home_names_all_homes(store.shape, store.hash_of(entry.key), store.cell(at).place, entry.tag)
  }
}

// So do its place and tag, in one of the largest subtables.
pub proof fn inferring_is_exact<K: SlotKey, V: Storable>(store: Store<K, V>, at: Position) {
  claim if store.is_sound() and store.is_among_largest(at.bucket) {
    store.are_candidates(Hash.inferred(at.bucket, store.tag(at)), store.cell(at))
  }

  renumbering_is_exact(store, at)
  if store.is_sound()
      and store.is_among_largest(at.bucket)
      and store.held(store.cell(at)) is some(entry) {
    largest_home_names_all_homes(store.shape, store.hash_of(entry.key), at.bucket, entry.tag)
  }
}

proof fn home_names_all_homes(shape: Shape, hash: Hash, place: Place, tag: u8) {
  spec renumbered = hash.starting_at(tag)

  require shape.is_home(hash, place, tag)

  claim shape.place(renumbered.bucket(0)) == place
  claim every step in 0..3 {
    shape.is_home(hash, shape.place(renumbered.bucket(step)), renumbered.tag(step))
  } by {
    hashes.starting_at_only_renumbers(hash, choice_of(hash, tag), step)
  }

  home_is_chosen(shape, hash, place, tag)
  hashes.starting_at_only_renumbers(hash, choice_of(hash, tag), 0)
}

spec fn choice_of(hash: Hash, tag: u8) -> hashes.Choice {
  if tag == hash.tag(0) { 0 } else if tag == hash.tag(1) { 1 } else { 2 }
}

proof fn home_is_chosen(shape: Shape, hash: Hash, place: Place, tag: u8) {
  spec choice = choice_of(hash, tag)

  require shape.is_home(hash, place, tag)

  claim tag == hash.tag(choice) and place == shape.place(hash.bucket(choice))

  hashes.candidates_have_different_tags(hash)
}

proof fn largest_home_names_all_homes(shape: Shape, hash: Hash, bucket: Address, tag: u8) {
  require shape.is_home(hash, shape.place(bucket), tag)
  require every other: u8 { shape.rows_of(other) <= shape.rows_of(bucket.subtable()) }
  claim shape.is_alike(Hash.inferred(bucket, tag), hash.starting_at(tag))

  home_is_chosen(shape, hash, shape.place(bucket), tag)
  spec choice = choice_of(hash, tag)
  spec rows = shape.rows_of(bucket.subtable())
  prove every step in 0..3 {
    shape.place(Hash.inferred(bucket, tag).bucket(step))
        == shape.place(hash.starting_at(tag).bucket(step))
      and Hash.inferred(bucket, tag).tag(step) == hash.starting_at(tag).tag(step)
  } by {
    spec other_rows = shape.rows_of(hash.bucket((choice + step) % 3).subtable())
    masks_nest(other_rows, rows)
    hashes.starting_at_only_renumbers(hash, choice, step)
    hashes.inferred_candidates_are_the_keys(hash, choice, bucket, rows - 1, step, other_rows - 1)
  }
}

proof fn masks_nest(fewer: Size, more: Size) {
  require fewer.is_power_of_two(), more.is_power_of_two(), fewer <= more
  claim (fewer - 1) & (more - 1) == fewer - 1 by bits
}

proof fn resizing_keeps_entries<K: SlotKey, V: Storable>(
  before: Store<K, V>,
  after: Store<K, V>,
  number: u8,
) {
  spec was = before.subtables[number]
  spec now = after.subtables[number]

  require after.seed == before.seed
  require every other: u8 {
    other == number or identical(after.subtables[other], before.subtables[other])
  }

  require every which: Which<K, V> { now.count(which) == was.count(which) }
  require now.is_merged_from(was) or now.is_split_from(was, after.seed)

  claim after.keeps_entries_of(before)

  prove every which: Which<K, V> { after.count(which) == before.count(which) } by {
    unfold after.count(which)
    unfold before.count(which)
  }

  if before.is_sound() {
    prove every cell: Cell {
      if after.held(cell) is some(entry) { after.is_home(entry.key, cell.place, entry.tag) }
    } by {
      if cell.place.subtable != number {
        other_entry_is_home(before, after, cell)
      } else if now.is_merged_from(was) {
        merged_entry_is_home(before, after, cell)
      } else {
        split_entry_is_home(before, after, cell)
      }
    }
  }
}

proof fn other_entry_is_home<K: SlotKey, V: Storable>(
  before: Store<K, V>,
  after: Store<K, V>,
  cell: Cell,
) {
  require before.is_sound(), after.seed == before.seed
  require identical(after.subtables[cell.place.subtable], before.subtables[cell.place.subtable])
  claim if after.held(cell) is some(entry) { after.is_home(entry.key, cell.place, entry.tag) }

  if after.held(cell) is some(entry) {
    row_is_home(before, cell.place, cell.slot, entry)
    home_stays(before.shape, after.shape, before.hash_of(entry.key), cell.place, entry.tag)
  }
}

proof fn merged_entry_is_home<K: SlotKey, V: Storable>(
  before: Store<K, V>,
  after: Store<K, V>,
  cell: Cell,
) {
  spec was = before.subtables[cell.place.subtable]
  spec now = after.subtables[cell.place.subtable]

  require before.is_sound(), after.seed == before.seed, now.is_merged_from(was)

  claim if after.held(cell) is some(entry) { after.is_home(entry.key, cell.place, entry.tag) }

  if after.held(cell) is some(entry) {
    spec row = cell.place.row
    spec source = Place {
      ..cell.place,
      row: if was.row_has(row, entry) { row } else { row + now.rows() },
    }

    prove every slot in 0..8 {
      if identical(was.entry(source.row, slot), entry) {
        before.is_home(entry.key, source, entry.tag)
      }
    } by {
      row_is_home(before, source, slot, entry)
    }

    home_merges(before.shape, after.shape, before.hash_of(entry.key), source, cell.place, entry.tag)
  }
}

proof fn split_entry_is_home<K: SlotKey, V: Storable>(
  before: Store<K, V>,
  after: Store<K, V>,
  cell: Cell,
) {
  spec was = before.subtables[cell.place.subtable]
  spec now = after.subtables[cell.place.subtable]

  require before.is_sound(), after.seed == before.seed
  require now.is_split_from(was, after.seed)

  claim if after.held(cell) is some(entry) { after.is_home(entry.key, cell.place, entry.tag) }

  if after.held(cell) is some(entry) {
    spec row = cell.place.row
    spec half = before.shape.rows_of(cell.place.subtable)
    spec hash = before.hash_of(entry.key)
    spec lower = Place { ..cell.place, row: if row < half { row } else { row - half } }

    prove subtables.is_in_upper_half(entry.key, entry.tag, after.seed, 2 * half) == (row >= half)
    row_is_home(before, lower, cell.slot, entry)
    home_splits(before.shape, after.shape, hash, lower, cell.place, entry.tag)
  }
}

proof fn row_is_home<K: SlotKey, V: Storable>(
  store: Store<K, V>,
  place: Place,
  slot: Slot,
  entry: Entry<K, V>,
) {
  require store.is_sound(), 0 <= place.row < store.subtables[place.subtable].rows()
  require entry.tag != tags.empty,
    identical(store.subtables[place.subtable].entry(place.row, slot), entry)
  claim store.is_home(entry.key, place, entry.tag)

  unfold store.held(Cell { place, slot })
}

proof fn home_stays(before: Shape, after: Shape, hash: Hash, place: Place, tag: u8) {
  require before.is_home(hash, place, tag),
    after.rows_of(place.subtable) == before.rows_of(place.subtable)
  claim after.is_home(hash, place, tag)
}

proof fn home_splits(before: Shape, after: Shape, hash: Hash, from: Place, to: Place, tag: u8) {
  spec half = before.rows_of(from.subtable)

  require before.is_home(hash, from, tag),
    to.subtable == from.subtable,
    after.rows_of(from.subtable) == 2 * half
  require to.row
    == from.row + if hash.starting_at(tag).bucket(0).row(2 * half - 1) >= half { half } else { 0 }

  claim after.is_home(hash, to, tag)

  home_is_chosen(before, hash, from, tag)
  hashes.starting_at_only_renumbers(hash, choice_of(hash, tag), 0)
  hashes.doubling_splits_a_row_in_two(hash.bucket(choice_of(hash, tag)), half)
  unfold after.is_home(hash, to, tag)
}

proof fn home_merges(before: Shape, after: Shape, hash: Hash, from: Place, to: Place, tag: u8) {
  spec half = after.rows_of(from.subtable)

  require before.is_home(hash, from, tag),
    to.subtable == from.subtable,
    before.rows_of(from.subtable) == 2 * half
  require 0 <= to.row < half, from.row == to.row or from.row == to.row + half

  claim after.is_home(hash, to, tag)

  home_is_chosen(before, hash, from, tag)
  hashes.doubling_splits_a_row_in_two(hash.bucket(choice_of(hash, tag)), half)
}

pub proof fn address_is_of_its_row(shape: Shape, subtable: u8, row: Size) {
  require row < shape.rows_of(subtable)
  claim shape.place(Address(subtable, row)) == Place { subtable, row }
}

pub proof fn candidate_is_home(shape: Shape, hash: Hash, bucket: Address) {
  require hash.has_candidate(bucket)
  claim shape.is_home(hash, shape.place(bucket), hash.tag_in(bucket))
}

proof fn first_subtables_have_their_rows<K: SlotKey, V: Storable>(store: Store<K, V>, count: Int) {
  require 0 <= count <= subtable_count
  decreases count
  claim store.subtables[..count].sum(subtable => subtable.rows())
    == store.shape.small_rows * (count + min(count, store.shape.large_count))

  if count > 0 { first_subtables_have_their_rows(store, count - 1) }
}

pub proof fn same_filling_gives_same_store<K: SlotKey, V: Storable>(
  before: Store<K, V>,
  a: Store<K, V>,
  b: Store<K, V>,
  at: Position,
  entry: Entry<K, V>,
) {
  require a.is_filled_from(before, at, entry), b.is_filled_from(before, at, entry)
  claim identical(a, b)

  spec number = at.bucket.subtable()
  subtables.same_slots_give_same_subtable(a.subtables[number], b.subtables[number])
}
