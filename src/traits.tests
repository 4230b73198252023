import sim

// Measures a type by what the heap is asked for, which owes nothing to its `slot_bytes`.
fn has_true_size<T: Storable>() -> Bool {
  var slots = List<T>()
  allocated = sim.bytes_allocated(() => { slots = List.filled_by(1024, _ => T.blank()) })
  allocated / slots.size == T.slot_bytes
}

// Tests are built with padding that an optimized build leaves out, so test/memory.sh has the
// pairs of unequal numbers.
test "each type's slot_bytes is what a blank one really takes" {
  expect has_true_size<Int>() and has_true_size<i32>()
  expect has_true_size<i16>() and has_true_size<i8>()
  expect has_true_size<u64>() and has_true_size<u32>()
  expect has_true_size<u16>() and has_true_size<u8>()
  expect has_true_size<F64>() and has_true_size<F32>() and has_true_size<Bool>()
  expect has_true_size<Text>() and has_true_size<List<Text>>()
  expect has_true_size<[u8; 20]>() and has_true_size<[(u32, u32); 3]>()
  expect has_true_size<(u16, u16)>() and has_true_size<(Text, Bool)>()
}

test "keys with several parts don't collide when the parts are swapped, repeated or zero" {
  var pairs = Set<u64>(), lists = Set<u64>()
  for a in 0..40 {
    for b in 0..40 {
      pairs.add((a, b).hash(0))
      lists.add(List.filled(a + 1, b).hash(0))
    }
  }

  expect pairs.size == 1600 and lists.size == 1600
}

fn depends_on_seed<K: Hashable>(key: K) -> Bool { key.hash(1) != key.hash(2) }

test "the seed changes every kind of hash" {
  expect depends_on_seed(-7) and depends_on_seed(i32(-7))
  expect depends_on_seed(i16(-7)) and depends_on_seed(i8(-7))
  expect depends_on_seed(u64(7)) and depends_on_seed(u32(7))
  expect depends_on_seed(u16(7)) and depends_on_seed(u8(7))
  expect depends_on_seed<Text>("") and depends_on_seed(List<u8>())
  expect depends_on_seed([1, 2]) and depends_on_seed((1, 2))
}

fn pointed_to<K: Hashable>(key: K) -> Size { key.pointed_to_bytes() }

test "a List points to its items, rounded up, and to what they point to" {
  expect pointed_to<List<Int>>([1, 2, 3]) == 32 and pointed_to(List<Int>()) == 0
  expect pointed_to(List.filled(16, u8(0))) == 16 and pointed_to(List.filled(17, u8(0))) == 32
  expect pointed_to<List<Text>>(["a", "", "abcdefghijklmnopq"]) == 80 + 16 + 0 + 32
  expect pointed_to<List<List<u16>>>([[1], [], [2, 3]]) == 80 + 16 + 0 + 16
}

test "pairs and arrays point to what their parts do" {
  expect pointed_to(7) == 0 and pointed_to((1, 2)) == 0 and pointed_to([1, 2, 3]) == 0
  expect pointed_to<(Text, Int)>(("abc", 7)) == 16
  expect pointed_to<(Text, List<Int>)>(("k".repeat(70), [1])) == 80 + 16
  expect pointed_to<[Text; 2]>(["abc", "k".repeat(17)]) == 16 + 32
}
