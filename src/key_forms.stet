// How the package holds keys and looks for them. A caller never implements these traits.
//
// A slot doesn't hold the caller's key itself, but a form of it, which `Hashable.Stored` names. A
// Text's form is the PackedText of texts.stet, and every other key's is a Whole. The map converts
// keys by KeyForm, and the code below it only needs to know that a form is a SlotKey.
import ./traits { Hashable, Storable }

// A key as a slot holds it. This is all that's needed to move it, and to count its memory.
pub trait SlotKey: Storable {
  slot_hash(self, seed: u64) -> u64
  pointed_to_bytes(self) -> Size
}

// A form in which a slot can hold a key of type K.
pub trait KeyForm<K>: SlotKey {
  // What a call works out about its key just once.
  type Probe: Plain

  // Also returns the `slot_hash` that the key would have.
  probe(key: K, seed: u64) -> (u64, Self.Probe)
  is_key(self, key: K, probe: Self.Probe) -> Bool

  pack(take key: K, probe: Self.Probe) -> Self
    claim identical(result, Self.packed_form(key, probe))
    claim result.pointed_to_bytes() == Self.bytes_once_packed(key)

  // What the key would point to, so that one that doesn't fit is never packed.
  bytes_once_packed(key: K) -> Size

  // Claims can't call `pack`, since it takes its key, so they use this.
  spec packed_form(key: K, probe: Self.Probe) -> Self

  // These two give the key back. A form that has no K to lend rebuilds one in `scratch` first.
  unpack(self, edit scratch: K)
  lend(self, scratch: K) -> read K
}

// Holds a key as it was given, but for its spare capacity.
pub data Whole<K: Owned> { key: K }
pub data NoProbe {}

pub Whole<K: Hashable> is Storable, SlotKey, KeyForm<K> {
  slot_bytes = K.slot_bytes
  alignment = K.alignment
  Probe = NoProbe

  fn blank() -> Whole<K> { Whole { key: K.blank() } }
  fn slot_hash(self, seed: u64) -> u64 { @key.hash(seed) }
  fn pointed_to_bytes(self) -> Size { @key.pointed_to_bytes() }
  fn probe(key: K, seed: u64) -> (u64, NoProbe) { (key.hash(seed), NoProbe {}) }
  fn is_key(self, key: K, _probe: NoProbe) -> Bool { @key == key }

  fn pack(take key: K, _probe: NoProbe) -> Whole<K> {
    var whole = Whole { key }
    whole.key.free_spare_capacity()
    whole
  }

  fn bytes_once_packed(key: K) -> Size { key.pointed_to_bytes() }
  spec fn packed_form(key: K, _probe: NoProbe) -> Whole<K> { Whole { key } }
  fn unpack(self, edit _scratch: K) {}
  fn lend(self, _scratch: K) -> read K { @key }
}

// What a lookup is after, among keys that slots hold as a Form.
//
// A closure would be simpler. But if the values have a cleanup, Stet takes it that a closure in the
// map's generic code may run one, and a proof then can't rely on its answer. This trait doesn't
// mention the values, so it's free of that.
pub trait Wanted<Form> { accepts(self, stored: Form) -> Bool }

// A key that's being looked for, and its probe.
pub data WantedKey<K, Form: KeyForm<K>> { key: read K, probe: Form.Probe }

pub WantedKey<K, Form: KeyForm<K>> is Wanted<Form> {
  inline fn accepts(self, stored: Form) -> Bool { stored.is_key(@key, @probe) }
}

// The rest is only for proofs.

// What a slot holds for this key.
pub spec fn stored_form<K: Hashable>(key: K, seed: u64) -> K.Stored {
  K.Stored.packed_form(key, K.Stored.probe(key, seed).1)
}

// What the map's proofs need of a type of key. A key is found by the hash that it's moved by, it
// matches its own stored form and no other, and no other key has that form.
pub spec fn is_lawful<K: Hashable>(seed: u64) -> Bool {
  opaque

  every key: K {
    (hash, probe) = K.Stored.probe(key, seed)
    form = stored_form(key, seed)
    form.slot_hash(seed) == hash
      and (every stored: K.Stored { stored.is_key(key, probe) == identical(stored, form) })
      and every other: K {
        identical(stored_form(other, seed), form) == identical(other, key)
      }
  }
}

pub proof fn integer_keys_are_lawful(seed: u64) {
  claim is_lawful<Int>(seed)
    and is_lawful<i32>(seed)
    and is_lawful<i16>(seed)
    and is_lawful<i8>(seed)
  claim is_lawful<u64>(seed)
    and is_lawful<u32>(seed)
    and is_lawful<u16>(seed)
    and is_lawful<u8>(seed)
}

// A proof is for one type at a time, so these stand for the pairs, Lists and arrays.
pub proof fn compound_keys_are_lawful(seed: u64) {
  claim is_lawful<(Int, Int)>(seed)
  claim is_lawful<List<u8>>(seed)
  claim is_lawful<[u8; 16]>(seed)
}
