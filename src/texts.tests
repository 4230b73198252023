import sim

fn packed(text: Str, seed: u64) -> PackedText { PackedText.pack(text, TextProbe(text, seed)) }

fn expect_round_trip(text: Str, seed: u64) {
  stored = packed(text, seed)
  var scratch = "left over"
  stored.unpack(edit scratch)
  expect stored.lend(scratch) == text

  probe = TextProbe(text, seed)
  expect probe.finds(stored, text) and stored.slot_hash(seed) == probe.hash
}

test "any text comes back as it was packed" (text: Text, seed: u64) {
  expect_round_trip(text, seed)
}

// Zeros are also what pads the shortest texts.
test "texts that differ in one byte or in size are told apart" {
  filler = each("\0", "a")
  var all = List<Text>()
  for size in 0..=max_short_size + 3 {
    all.push(filler.repeat(size))
    for at in 0..size {
      all.push("{filler.repeat(at)}b{filler.repeat(size - at - 1)}")
    }
  }

  stored = all.map(text => packed(text, 0))
  for n, text in all {
    expect_round_trip(text, 0)
    probe = TextProbe(text, 0)
    for other, key in stored {
      expect probe.finds(key, text) == (other == n)
      expect (key.slot_hash(0) == probe.hash) == (other == n)
    }
  }
}

test "long texts with one hash are told apart" {
  (wanted, other) = ("a".repeat(30), "b".repeat(30))
  probe = TextProbe(wanted, 0)
  expect not probe.finds(PackedText.pack(other, probe), wanted)
}

test "the seed changes the hash of a short text and a long one" {
  text = "a".repeat(each(0, 5, 30))
  expect TextProbe(text, 1).hash != TextProbe(text, 2).hash
}

fn bytes_for_copies(text: Str) -> Int {
  stored = packed(text, 0)
  var slots = List<PackedText>()
  sim.bytes_allocated(() => { slots = List.filled(64, stored) }) / slots.size
}

test "only a long text owns any memory" {
  expect bytes_for_copies("a".repeat(max_short_size)) == bytes_for_copies("")
  expect bytes_for_copies("a".repeat(max_short_size + 1)) > bytes_for_copies("")
}
