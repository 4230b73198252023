// The two traits that a caller implements for its own keys and values, and their implementations
// for Stet's types.
import splitmix
import type_parts { Array }
import xxh
import ./key_forms { KeyForm, Whole }
import ./texts { PackedText }

// A type that a slot can hold.
pub trait Storable: Owned {
  // The bytes that one value takes in a slot, without any memory that it points to. For a record
  // that's the sum of its fields, rounded up to its alignment. It's only used to count memory.
  const slot_bytes: Size

  // This is 8 for a type that holds a Text or a List. An optimized build doesn't pad the others.
  const alignment: Int = 1

  // Returns what an empty slot holds, which shouldn't own any memory. Callers never see it, and may
  // store an equal value. Using it in place of an optional saves up to 8 bytes in every slot.
  // One may be made and dropped at any time, so its cleanup must do nothing.
  blank() -> Self
}

// A type that can be a key.
pub trait Hashable: Storable + Equal {
  // Equal keys must have the same hash, and different keys should seldom share one. The bits don't
  // have to look random, since the map mixes them.
  hash(self, seed: u64) -> u64

  // The bytes that this key has on the heap, which the map counts for as long as it holds the key.
  // It's asked when the key is added and when it's removed, and must give the same answer.
  pointed_to_bytes(self) -> Size { 0 }

  // Frees the memory that this key has no use for, since that isn't counted. It's called just
  // before the key is stored, and has to leave it the same key.
  free_spare_capacity(edit self) {
    claim identical(self, old self)
  }

  // What a slot holds for such a key. A type outside this package leaves it as it is.
  type Stored: KeyForm<Self> = Whole<Self>
}

Int is Storable, Hashable {
  slot_bytes = 8
  fn blank() -> Int { 0 }
  fn hash(self, seed: u64) -> u64 { u64.wrap(self) ^ seed }
}

i32 is Storable, Hashable {
  slot_bytes = 4
  fn blank() -> i32 { 0 }
  fn hash(self, seed: u64) -> u64 { u64.wrap(self) ^ seed }
}

i16 is Storable, Hashable {
  slot_bytes = 2
  fn blank() -> i16 { 0 }
  fn hash(self, seed: u64) -> u64 { u64.wrap(self) ^ seed }
}

i8 is Storable, Hashable {
  slot_bytes = 1
  fn blank() -> i8 { 0 }
  fn hash(self, seed: u64) -> u64 { u64.wrap(self) ^ seed }
}

u64 is Storable, Hashable {
  slot_bytes = 8
  fn blank() -> u64 { 0 }
  fn hash(self, seed: u64) -> u64 { self ^ seed }
}

u32 is Storable, Hashable {
  slot_bytes = 4
  fn blank() -> u32 { 0 }
  fn hash(self, seed: u64) -> u64 { u64(self) ^ seed }
}

u16 is Storable, Hashable {
  slot_bytes = 2
  fn blank() -> u16 { 0 }
  fn hash(self, seed: u64) -> u64 { u64(self) ^ seed }
}

u8 is Storable, Hashable {
  slot_bytes = 1
  fn blank() -> u8 { 0 }
  fn hash(self, seed: u64) -> u64 { u64(self) ^ seed }
}

F64 is Storable {
  slot_bytes = 8
  fn blank() -> F64 { 0.0 }
}

F32 is Storable {
  slot_bytes = 4
  fn blank() -> F32 { 0.0 }
}

Bool is Storable {
  slot_bytes = 1
  fn blank() -> Bool { false }
}

Text is Storable, Hashable {
  slot_bytes = 24
  alignment = 8
  Stored = PackedText
  fn blank() -> Text { "" }
  fn hash(self, seed: u64) -> u64 { hash_text(self, seed) }

  // These are for a Text inside another key. One that's a key by itself is stored as a PackedText.
  fn pointed_to_bytes(self) -> Size { allocation_bytes(@size) }
  fn free_spare_capacity(edit self) { @shrink_to_fit() }
}

// What an allocation of this size is counted as.
pub fn allocation_bytes(size: Size) -> Size { size.round_up(16) }

pub fn hash_text(text: Str, seed: u64) -> u64 { xxh.xxh64(text, seed) }

List<T: Owned> is Storable {
  slot_bytes = 24
  alignment = 8
  fn blank() -> List<T> { [] }
}

List<T: Hashable> is Hashable {
  fn hash(self, seed: u64) -> u64 { hash_items(self, seed) }

  fn pointed_to_bytes(self) -> Size {
    allocation_bytes(@size * T.slot_bytes) + pointed_to_by_items(self)
  }

  fn free_spare_capacity(edit self) {
    @shrink_to_fit()
    free_spare_capacity_of_items(edit self)
  }
}

Array<T: Storable + Copy, n> is Storable {
  slot_bytes = n * T.slot_bytes
  alignment = T.alignment
  fn blank() -> [T; n] { [T.blank(); n] }
}

Array<T: Hashable + Copy, n> is Hashable {
  fn hash(self, seed: u64) -> u64 { hash_items(self, seed) }
  fn pointed_to_bytes(self) -> Size { pointed_to_by_items(self) }
  fn free_spare_capacity(edit self) { free_spare_capacity_of_items(edit self) }
}

fn pointed_to_by_items<T: Hashable>(items: [T]) -> Size {
  items.sum(item => Int(item.pointed_to_bytes()))
}

fn free_spare_capacity_of_items<T: Hashable>(edit items: [T]) {
  claim identical(items, old items)

  for edit item in items { item.free_spare_capacity() }
}

// The size is mixed in so that lists of different sizes don't collide in a regular way.
fn hash_items<T: Hashable>(items: [T], seed: u64) -> u64 {
  var hash = seed ^ u64(items.size)
  for item in items { hash = item.hash(splitmix.mix(hash)) }
  hash
}

pub type Pair<A, B> = (A, B)

Pair<A: Storable, B: Storable> is Storable {
  slot_bytes = (A.slot_bytes + B.slot_bytes).round_up(max(A.alignment, B.alignment))
  alignment = max(A.alignment, B.alignment)
  fn blank() -> (A, B) { (A.blank(), B.blank()) }
}

Pair<A: Hashable, B: Hashable> is Hashable {
  fn hash(self, seed: u64) -> u64 { self.1.hash(splitmix.mix(self.0.hash(seed))) }
  fn pointed_to_bytes(self) -> Size { self.0.pointed_to_bytes() + self.1.pointed_to_bytes() }

  fn free_spare_capacity(edit self) {
    self.0.free_spare_capacity()
    self.1.free_spare_capacity()
  }
}
