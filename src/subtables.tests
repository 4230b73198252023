import sim
import ./key_forms { Whole }

const seed: u64 = 5

// Returns the row and the tag of the key's first candidate.
fn home_of(key: Int, rows: Size) -> (Size, u8) {
  hash = Hash(Whole { key }.slot_hash(seed))
  (hash.bucket(0).row(rows - 1), hash.tag(0))
}

fn holds(subtable: Subtable<Whole<Int>, Text>, key: Int) -> Bool {
  (row, tag) = home_of(key, subtable.rows())
  subtable.tags[row].find(tag) is some(slot)
    and subtable.key(row, slot).key == key
    and subtable.value(row, slot) == "value {key}"
}

test "a full subtable keeps its entries as it's doubled and halved again" {
  var subtable = Subtable<Whole<Int>, Text>.new(2), keys = List<Int>()
  for key in 1..100 {
    (row, tag) = home_of(key, rows: 2)
    if subtable.tags[row].has(tag) { continue }  // `holds` finds a key by its tag.
    slot = tags.first_empty(subtable.tags[row]) else continue
    subtable.fill(row, slot, Entry { tag, key: Whole { key }, value: "value {key}" })
    keys.push(key)
  }

  for rows in [4, 8, 4, 2] {
    subtable.resize(rows, seed)
    expect subtable.rows() == rows
    expect keys.all(key => holds(subtable, key))
    expect subtable.tags.sum(row => 8 - tags.room(row)) == 16
    expect subtable.vacancies == 8 * rows - 16
  }
}

test "a vacated slot is empty, and lets go of its entry" {
  var subtable = Subtable<Whole<Text>, Text>.new(1)
  subtable.fill(0, 3, Entry { tag: 9, key: Whole { key: "key" }, value: "value" })
  entry = subtable.vacate(0, 3)
  expect entry.tag == 9 and entry.key.key == "key" and entry.value == "value"
  expect subtable.tags[0] == tags.all_empty
    and subtable.value(0, 3) == ""
    and subtable.vacancies == 8
}

test "resizing allocates the new rows and nothing else" {
  var subtable = Subtable<Whole<Int>, Int>.new(64)
  expect sim.bytes_allocated(() => subtable.resize(128, seed)) == 128 * (8 + 64 + 64)
}
