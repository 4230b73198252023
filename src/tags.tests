// These are the bytes at which a trick with carries goes wrong.
type Awkward = u8 where it <= 1 or 0x7f <= it <= 0x81 or it == 0xff

fn word_of(bytes: [u8]) -> u64 { bytes.le64(0) else panic("a bucket has eight tags") }

test "a word of tags acts as eight separate bytes" (awkward: [Awkward; 8], slot: Slot, tag: u8) {
  var bytes = awkward.map(byte => u8(byte))
  word = word_of(bytes)
  expect at(word, slot) == bytes[slot]
  expect matches(word, bytes[slot]) == word_of(bytes.map(byte => u8(Int(byte == bytes[slot]))))
  expect room(word) == bytes.count(byte => byte == 0)
  expect first_empty(word) == bytes.find(0)

  bytes[slot] = tag
  expect replaced(word, slot, tag) == word_of(bytes)
}

test room {
  0                     => 8
  0x0100_0000_0000_0080 => 6
  0xffff_ffff_ffff_ffff => 0
}
