// These are the bytes at which a trick with carries or signs goes wrong.
type Awkward = u8 where it <= 1 or 0x7f <= it <= 0x81 or it == 0xff

test "a bucket's holes are its tags that are 0" (awkward: [Awkward; 8], slot: Slot) {
  var tags = all_empty
  for at, byte in awkward { tags[at] = byte }
  expect ((holes(tags) >> slot) & 1 == 1) == (tags[slot] == 0)
  expect room(tags) == tags.count(byte => byte == 0)
  expect zero_bytes(tags.load_le64(0)).le_bytes().list() == tags.map(tag => u8(Int(tag == 0)))
  expect first_empty(tags) == tags.find(0)
}

test room {
  [0; 8]                      => 8
  [0x80, 0, 0, 0, 0, 0, 0, 1] => 6
  [0xff; 8]                   => 0
}

test "joined tags keep their order" (first: Tags, second: Tags, third: Tags) {
  expect joined(first, second, third).list() == concat([first, second, third, all_empty])
}

test "three buckets' holes are found at once" (first: Tags, second: Tags, third: Tags) {
  expect holes_in_three(first, second, third).le_bytes()
    == [holes(first), holes(second), holes(third), holes(third)]
}
