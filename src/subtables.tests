import sim
import ./traits { Whole }

// Key n belongs in row n, counting round and round the subtable's rows.
fn holds(subtable: Subtable<Whole<Int>, Text>, key: Int) -> Bool {
  row = key % subtable.rows()
  slot = subtable.tags[row].find(u8(key)) else return false
  subtable.key(row, slot).key == key and subtable.value(row, slot) == "value {key}"
}

test "a full subtable keeps its entries as it's doubled and halved again" {
  var subtable = Subtable<Whole<Int>, Text>.new(2)
  keys = List.filled_by(16, n => n + 1)
  for n, key in keys {
    subtable.fill(key % 2, n / 2, Entry { tag: u8(key), key: Whole { key }, value: "value {key}" })
  }

  for rows in [4, 8, 4, 2] {
    subtable.resize(rows, (stored, _) => stored.key % rows >= rows / 2)
    expect subtable.rows() == rows
    expect keys.all(key => holds(subtable, key))
    expect subtable.tags.sum(row => 8 - tags.room(row)) == 16
    expect subtable.vacancies == 8 * rows - 16
  }
}

test "a vacated slot is empty, and lets go of its entry" {
  var subtable = Subtable<Whole<Text>, Text>.new(1)
  subtable.fill(0, 3, Entry { tag: 9, key: Whole { key: "key" }, value: "value" })
  entry = subtable.vacate(0, 3)
  expect entry.tag == 9 and entry.key.key == "key" and entry.value == "value"
  expect subtable.tags[0] == tags.all_empty
    and subtable.value(0, 3) == ""
    and subtable.vacancies == 8
}

test "resizing allocates the new rows and nothing else" {
  var subtable = Subtable<Whole<Int>, Int>.new(64)
  expect sim.bytes_allocated(() => subtable.resize(128, (_, _) => false)) == 128 * (8 + 64 + 64)
}
