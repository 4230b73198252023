import sim

// Returns the keys that were stored. Those whose bucket is full are left out.
fn load(edit subtable: Subtable<Int, Text>, keys: [Int], number: u8) -> List<Int> {
  var stored = List<Int>()
  for key in keys {
    hash = Hash(key.hash(0))
    for choice in 0..3 {
      row = hash.row(choice, subtable.rows())
      if hash.subtable(choice) == number and tags.first_empty(subtable.tags[row]) is some(slot) {
        subtable.fill(row, slot, Entry { tag: hash.tag(), key, value: "value {key}" })
        stored.push(key)
      }
    }
  }

  stored
}

fn holds(subtable: Subtable<Int, Text>, key: Int, number: u8) -> Bool {
  hash = Hash(key.hash(0))
  row = hash.row(hash.choice_in(number), subtable.rows())
  slot = subtable.buckets[row].keys.find(key) else return false
  tags.at(subtable.tags[row], slot) == hash.tag() and subtable.value(row, slot) == "value {key}"
}

test "a full subtable keeps its entries as it's doubled and halved again" (number: u8) {
  var subtable = Subtable<Int, Text>.new(2)
  stored = load(edit subtable, List.filled_by(5000, n => n + 1), number)
  expect stored.size == 16

  for rows in [4, 8, 4, 2] {
    subtable.resize(rows, number, 0)
    expect subtable.rows() == rows
    expect stored.all(key => holds(subtable, key, number))
    expect subtable.tags.sum(word => 8 - tags.room(word)) == 16
    expect subtable.vacancies == 8 * rows - 16 and subtable.is_roomy() == (rows > 2)
  }
}

test "a vacated slot is empty, and lets go of its entry" {
  var subtable = Subtable<Text, Text>.new(1)
  subtable.fill(0, 3, Entry { tag: 9, key: "key", value: "value" })
  entry = subtable.vacate(0, 3)
  expect entry.tag == 9 and entry.key == "key" and entry.value == "value"
  expect subtable.tags[0] == 0 and subtable.value(0, 3) == "" and subtable.vacancies == 8
}

test "resizing allocates the new rows and nothing else" {
  var subtable = Subtable<Int, Int>.new(64)
  expect sim.bytes_allocated(() => subtable.resize(128, 0, 0)) == 128 * (8 + 64 + 64)
}
