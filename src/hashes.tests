type Level = Int where 0 <= it <= 40

test "doubling a subtable splits a row between itself and one new row" (
  hash: Hash,
  choice: Choice,
  level: Level,
) {
  rows = 1 << level
  before = hash.bucket(choice).row(rows - 1)
  expect [before, before + rows].has(hash.bucket(choice).row(2 * rows - 1))
}

test "keys in a regular pattern are spread evenly over the subtables, rows and tags" {
  stride = u64(1) << each(0..=47)
  choice = each(0..3)
  var subtables = [0; 256], rows = [0; 256], first_tags = [0; 256]
  for n in 0..256 * 400 {
    hash = Hash(u64(n) * stride)
    subtables[hash.bucket(choice).subtable()] += 1
    rows[hash.bucket(choice).row(255)] += 1
    first_tags[hash.first_tag] += 1
  }

  for counts in [subtables, rows, first_tags] { expect counts.all(count => 300 <= count <= 500) }
}

test "an entry's place and tag lead to its other candidates" (bits: u64) {
  for first_tag in 0..256 {
    hash = Hash { bits, first_tag: u8(first_tag) }
    for choice in 0..3 {
      (bucket, tag) = (hash.bucket(choice), hash.tag(choice))
      inferred = Hash.inferred(bucket, tag)
      expect inferred == hash.starting_at(tag) and hash.tag_in(bucket) == tag
      expect inferred.bucket(1).subtable() == bucket.subtable() ^ tag
      for step in 0..3 {
        expect inferred.bucket(step) == hash.bucket((choice + step) % 3)
        expect inferred.tag(step) == hash.tag((choice + step) % 3)
      }
    }
  }
}
