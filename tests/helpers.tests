// The keys, ranges and steps that several files of tests use.
import slivers { Hashable, SliverMap, Storable }

// A key with a poor hash, which all the members of a family share.
pub data Member { family: Int, number: Int }

pub Member is Storable, Hashable {
  slot_bytes = 16
  fn blank() -> Member { Member { family: 0, number: 0 } }
  fn hash(self, seed: u64) -> u64 { @family.hash(seed) }
}

// A key that ignores case, so it's equal to others that aren't just like it.
pub type Word { text: Text }

pub fn Word.new(text: Str) -> Word { Word { text } }
pub fn Word.spelling(self) -> Str { @text }

pub Word is Equal {
  fn equals(self, other: Word) -> Bool { @text.equals_no_case_ascii(other.text) }
}

pub Word is Storable, Hashable {
  slot_bytes = 24
  alignment = 8
  fn blank() -> Word { Word { text: "" } }
  fn hash(self, seed: u64) -> u64 { @text.lower_ascii().hash(seed) }
}

// Has 70 bytes, so the map counts 112 for it.
pub fn long_key(number: Int) -> Text { number.zero_pad(70) }

// A step that drops the multiples of one of these drops from a quarter of the keys to all of them.
pub type Divisor = Int where 1 <= it <= 4

// A target at which searches stay short.
pub type RoomyTarget = Int where 2 <= it <= 100

// Adds a key for each number from the map's size on, with minus that number as its value. Returns
// the first key that's refused for the ceiling.
pub fn fill<K: Hashable>(edit map: SliverMap<K, Int>, key_of: fn(Int) -> K) -> K {
  loop {
    number = map.size
    map.put(key_of(number), -number) catch :ceiling_reached { return key_of(number) }
  }
}
