port Examiner {
  examine(key: Int)
}

type Notebook { examined: List<Int> = [] }

Notebook is Examiner {
  fn examine(edit self, key: Int) { @examined.push(key) }
}

type Missing {}

Missing is Wanted<Whole<Int>> {
  fn accepts(self, stored: Whole<Int>) -> Bool {
    Examiner.examine(stored.key)
    false
  }
}

// Every slot has a tag that's being looked for, so the lookup tests each key that it comes near.
test "a lookup examines the 24 slots of its candidate buckets, and no others" (
  bits: u64,
  growths: u8,
) {
  var store = Store<Whole<Int>, Int>.new(0), count = 0
  for _ in 0..2 * Int(growths) { store.grow() }
  hash = Hash(bits)
  candidates = [0, 1, 2].map(choice => hash.bucket(choice))
  var expected = List<Int>()
  for subtable in 0..subtable_count {
    for row in 0..store.subtables[subtable].rows() {
      bucket = Address(u8(subtable), row)
      choice = candidates.find_where(other => {
        other.subtable() == subtable and store.row_of(other) == row
      })

      for slot in 0..8 {
        tag = hash.tag(choice else (slot % 3))
        store.fill(Position { bucket, slot }, Entry { tag, key: Whole { key: count }, value: 0 })
        if choice is not none { expected.push(count) }
        count += 1
      }
    }
  }

  var notebook = Notebook {}
  with Examiner = edit notebook { expect store.find(hash, Missing {}) is none }
  expect notebook.examined.size == 24 and notebook.examined.sorted() == expected
}

fn sizes(store: Store<Whole<Int>, Int>) -> List<Size> {
  store.subtables.map(subtable => subtable.rows())
}

test "each step resizes one subtable, and leaves none more than twice another" {
  var store = Store<Whole<Int>, Int>.new(0)
  for step in 0..1200 {
    before = sizes(store)
    if step < 600 { store.grow() } else { store.shrink() }
    after = sizes(store)
    expect List.filled_by(subtable_count, n => before[n] != after[n]).count(differs => differs) == 1
    expect (after.max() else 0) <= 2 * (after.min() else 0)
    expect after.sum(rows => Int(rows)) == store.shape.rows()
  }
}
