// What the map needs to know about the types of its keys and values.
import splitmix
import type_parts { Array }
import xxh
import ./texts { PackedText }

// A type that a slot can hold.
pub trait Storable: Owned {
  // The bytes that one value takes in a slot, without any memory that it points to. For a record
  // that's the sum of its fields, rounded up to its alignment. It's only used to count memory.
  const slot_bytes: Size

  // This is 8 for a type that holds a Text or a List. An optimized build doesn't pad the others.
  const alignment: Int = 1

  // Returns what an empty slot holds, which shouldn't own any memory. Callers never see it, and may
  // store an equal value. Using it in place of an optional saves up to 8 bytes in every slot.
  // One may be made and dropped at any time, so its cleanup must do nothing.
  blank() -> Self
}

// A type that can be a key.
pub trait Hashable: Storable + Equal {
  // Equal keys must have the same hash, and different keys should seldom share one. The bits don't
  // have to look random, since the map mixes them.
  hash(self, seed: u64) -> u64

  // The bytes that this key has on the heap, which the map counts for as long as it holds the key.
  // It's asked when the key is added and when it's removed, and must give the same answer.
  pointed_to_bytes(self) -> Size { 0 }

  // Frees the memory that this key has no use for, since that isn't counted. It's called just
  // before the key is stored, and has to leave it the same key.
  free_spare_capacity(edit self) {
    claim identical(self, old self)
  }

  // What a slot holds for such a key. A type outside this package leaves it as it is.
  type Stored: KeyForm<Self> = Whole<Self>
}

// A key as a slot holds it. This is all that's needed to move it, and to count its memory.
pub trait SlotKey: Storable {
  slot_hash(self, seed: u64) -> u64
  pointed_to_bytes(self) -> Size
}

// A form in which a slot can hold a key of type K.
pub trait KeyForm<K>: SlotKey {
  // What a call works out about its key just once.
  type Probe: Plain

  // Also returns the `slot_hash` that the key would have.
  probe(key: K, seed: u64) -> (u64, Self.Probe)
  is_key(self, key: K, probe: Self.Probe) -> Bool

  pack(take key: K, probe: Self.Probe) -> Self
    claim identical(result, Self.packed_form(key, probe))
    claim result.pointed_to_bytes() == Self.bytes_once_packed(key)

  // What the key would point to, so that one that doesn't fit is never packed.
  bytes_once_packed(key: K) -> Size

  // Claims can't call `pack`, since it takes its key, so they use this.
  spec packed_form(key: K, probe: Self.Probe) -> Self

  // These two give the key back. A form that has no K to lend rebuilds one in `scratch` first.
  unpack(self, edit scratch: K)
  lend(self, scratch: K) -> read K
}

// What a lookup is after, among keys that slots hold as a Form.
pub trait Wanted<Form> { accepts(self, stored: Form) -> Bool }

// A key that's being looked for, and its probe.
pub data WantedKey<K, Form: KeyForm<K>> { key: read K, probe: Form.Probe }

pub WantedKey<K, Form: KeyForm<K>> is Wanted<Form> {
  inline fn accepts(self, stored: Form) -> Bool { stored.is_key(@key, @probe) }
}

// Holds a key as it was given, but for its spare capacity.
pub data Whole<K: Owned> { key: K }
pub data NoProbe {}

pub Whole<K: Hashable> is Storable, SlotKey, KeyForm<K> {
  slot_bytes = K.slot_bytes
  alignment = K.alignment
  Probe = NoProbe

  fn blank() -> Whole<K> { Whole { key: K.blank() } }
  fn slot_hash(self, seed: u64) -> u64 { @key.hash(seed) }
  fn pointed_to_bytes(self) -> Size { @key.pointed_to_bytes() }
  fn probe(key: K, seed: u64) -> (u64, NoProbe) { (key.hash(seed), NoProbe {}) }
  fn is_key(self, key: K, _probe: NoProbe) -> Bool { @key == key }

  fn pack(take key: K, _probe: NoProbe) -> Whole<K> {
    var whole = Whole { key }
    whole.key.free_spare_capacity()
    whole
  }

  fn bytes_once_packed(key: K) -> Size { key.pointed_to_bytes() }
  spec fn packed_form(key: K, _probe: NoProbe) -> Whole<K> { Whole { key } }
  fn unpack(self, edit _scratch: K) {}
  fn lend(self, _scratch: K) -> read K { @key }
}

Int is Storable, Hashable {
  slot_bytes = 8
  fn blank() -> Int { 0 }
  fn hash(self, seed: u64) -> u64 { u64.wrap(self) ^ seed }
}

i32 is Storable, Hashable {
  slot_bytes = 4
  fn blank() -> i32 { 0 }
  fn hash(self, seed: u64) -> u64 { u64.wrap(self) ^ seed }
}

i16 is Storable, Hashable {
  slot_bytes = 2
  fn blank() -> i16 { 0 }
  fn hash(self, seed: u64) -> u64 { u64.wrap(self) ^ seed }
}

i8 is Storable, Hashable {
  slot_bytes = 1
  fn blank() -> i8 { 0 }
  fn hash(self, seed: u64) -> u64 { u64.wrap(self) ^ seed }
}

u64 is Storable, Hashable {
  slot_bytes = 8
  fn blank() -> u64 { 0 }
  fn hash(self, seed: u64) -> u64 { self ^ seed }
}

u32 is Storable, Hashable {
  slot_bytes = 4
  fn blank() -> u32 { 0 }
  fn hash(self, seed: u64) -> u64 { u64(self) ^ seed }
}

u16 is Storable, Hashable {
  slot_bytes = 2
  fn blank() -> u16 { 0 }
  fn hash(self, seed: u64) -> u64 { u64(self) ^ seed }
}

u8 is Storable, Hashable {
  slot_bytes = 1
  fn blank() -> u8 { 0 }
  fn hash(self, seed: u64) -> u64 { u64(self) ^ seed }
}

F64 is Storable {
  slot_bytes = 8
  fn blank() -> F64 { 0.0 }
}

F32 is Storable {
  slot_bytes = 4
  fn blank() -> F32 { 0.0 }
}

Bool is Storable {
  slot_bytes = 1
  fn blank() -> Bool { false }
}

Text is Storable, Hashable {
  slot_bytes = 24
  alignment = 8
  Stored = PackedText
  fn blank() -> Text { "" }
  fn hash(self, seed: u64) -> u64 { hash_text(self, seed) }

  // These are for a Text inside another key. One that's a key by itself is stored as a PackedText.
  fn pointed_to_bytes(self) -> Size { allocation_bytes(@size) }
  fn free_spare_capacity(edit self) { @shrink_to_fit() }
}

// What an allocation of this size is counted as.
pub fn allocation_bytes(size: Size) -> Size { size.round_up(16) }

pub fn hash_text(text: Str, seed: u64) -> u64 { xxh.xxh64(text, seed) }

List<T: Owned> is Storable {
  slot_bytes = 24
  alignment = 8
  fn blank() -> List<T> { [] }
}

List<T: Hashable> is Hashable {
  fn hash(self, seed: u64) -> u64 { hash_items(self, seed) }

  fn pointed_to_bytes(self) -> Size {
    allocation_bytes(@size * T.slot_bytes) + pointed_to_by_items(self)
  }

  fn free_spare_capacity(edit self) {
    @shrink_to_fit()
    free_spare_capacity_of_items(edit self)
  }
}

Array<T: Storable + Copy, n> is Storable {
  slot_bytes = n * T.slot_bytes
  alignment = T.alignment
  fn blank() -> [T; n] { [T.blank(); n] }
}

Array<T: Hashable + Copy, n> is Hashable {
  fn hash(self, seed: u64) -> u64 { hash_items(self, seed) }
  fn pointed_to_bytes(self) -> Size { pointed_to_by_items(self) }
  fn free_spare_capacity(edit self) { free_spare_capacity_of_items(edit self) }
}

fn pointed_to_by_items<T: Hashable>(items: [T]) -> Size {
  items.sum(item => Int(item.pointed_to_bytes()))
}

fn free_spare_capacity_of_items<T: Hashable>(edit items: [T]) {
  claim identical(items, old items)

  for edit item in items { item.free_spare_capacity() }
}

// The size is mixed in so that lists of different sizes don't collide in a regular way.
fn hash_items<T: Hashable>(items: [T], seed: u64) -> u64 {
  var hash = seed ^ u64(items.size)
  for item in items { hash = item.hash(splitmix.mix(hash)) }
  hash
}

pub type Pair<A, B> = (A, B)

Pair<A: Storable, B: Storable> is Storable {
  slot_bytes = (A.slot_bytes + B.slot_bytes).round_up(max(A.alignment, B.alignment))
  alignment = max(A.alignment, B.alignment)
  fn blank() -> (A, B) { (A.blank(), B.blank()) }
}

Pair<A: Hashable, B: Hashable> is Hashable {
  fn hash(self, seed: u64) -> u64 { self.1.hash(splitmix.mix(self.0.hash(seed))) }
  fn pointed_to_bytes(self) -> Size { self.0.pointed_to_bytes() + self.1.pointed_to_bytes() }

  fn free_spare_capacity(edit self) {
    self.0.free_spare_capacity()
    self.1.free_spare_capacity()
  }
}

// What a slot holds for this key.
pub spec fn stored_form<K: Hashable>(key: K, seed: u64) -> K.Stored {
  K.Stored.packed_form(key, K.Stored.probe(key, seed).1)
}

// What the map's proofs need of a type of key. A key is found by the hash that it's moved by, it
// matches its own stored form and no other, and no other key has that form.
pub spec fn is_lawful<K: Hashable>(seed: u64) -> Bool {
  opaque

  every key: K {
    (hash, probe) = K.Stored.probe(key, seed)
    form = stored_form(key, seed)
    form.slot_hash(seed) == hash
      and (every stored: K.Stored { stored.is_key(key, probe) == identical(stored, form) })
      and every other: K {
        identical(stored_form(other, seed), form) == identical(other, key)
      }
  }
}

pub proof fn integer_keys_are_lawful(seed: u64) {
  claim is_lawful<Int>(seed)
    and is_lawful<i32>(seed)
    and is_lawful<i16>(seed)
    and is_lawful<i8>(seed)
  claim is_lawful<u64>(seed)
    and is_lawful<u32>(seed)
    and is_lawful<u16>(seed)
    and is_lawful<u8>(seed)
}

// A proof is for one type at a time, so these stand for the pairs, Lists and arrays.
pub proof fn compound_keys_are_lawful(seed: u64) {
  claim is_lawful<(Int, Int)>(seed)
  claim is_lawful<List<u8>>(seed)
  claim is_lawful<[u8; 16]>(seed)
}
