// How a slot holds a Text key. A short one is packed into the slot itself, which saves an
// allocation for each entry and a cache miss for each lookup.
import ./hashes
import ./key_forms { KeyForm, SlotKey, Wanted }
import ./tags { byte_of }
import ./traits { Storable }

// This is all that fits beside a size and a case, in the 24 bytes that a Text would take.
const max_short_size = 22

// A text in pieces of 4, 4, 4, 4, 4 and 2 bytes. A piece that would run past the end starts earlier
// instead, so that packing needs no loop and no branch on the size.
type Short { first: u64, second: u64, fifth_piece: u32, last_piece: u16, size: u8 }

inline fn piece_start(piece: Int, size: Size) -> Int { min(4 * piece, size - 4) }

inline fn Short.new(bytes: [u8]) -> Short {
  require bytes.size <= max_short_size
  claim result.spells(bytes)

  size = u8(bytes.size)
  if size < 4 {
    return Short { first: bytes.load_le64_padded(), second: 0, fifth_piece: 0, last_piece: 0, size }
  }

  var pieces = [u32(0); 5]
  for piece in 0..5 {
    pieces[piece] = bytes.load_le32(piece_start(piece, bytes.size))
  }

  Short {
    first: u64(pieces[0]) | (u64(pieces[1]) << 32),
    second: u64(pieces[2]) | (u64(pieces[3]) << 32),
    fifth_piece: pieces[4],
    last_piece: bytes.load_le16(bytes.size - 2),
    size,
  }
}

inline fn Short.hash(self, seed: u64) -> u64 {
  odd: u64 = 0x9e37_79b9_7f4a_7c15
  rest = u64(@fifth_piece) | (u64(@last_piece) << 32) | (u64(@size) << 48)
  hashes.fold(hashes.fold(@first ^ seed, odd) ^ @second, odd) ^ rest
}

fn Short.unpack(self, edit text: Text) {
  claim every original: List<u8> {
    if @spells(original) { text == original }
  }

  var bytes = [u8(0); max_short_size]
  if @size < 4 {
    bytes.store_le64(0, @first)
  } else {
    for piece, bits in [@first, @first >> 32, @second, @second >> 32, u64(@fifth_piece)] {
      bytes.store_le32(piece_start(piece, @size), u32.wrap(bits))
    }

    bytes.store_le16(@size - 2, @last_piece)
  }

  text.clear()
  text.add(bytes[..@size].utf8() else panic("a packed text is damaged"))
}

pub type PackedText { form: Form }
  // So each text has just one packed form.
  claim match @form {
    :short(size, _, _, _, _) => size <= max_short_size
    :long(_, whole) => whole.value.size > max_short_size
  }

// `short` has a Short's fields, since a whole one would be padded to 32 bytes. A long text keeps
// its hash, so that moving it needn't read it.
type Form = short(u8, u16, u32, u64, u64) | long(u64, Box<Text>)

// What a text points to once it's packed. A long one has its characters and its Box.
pub inline fn packed_bytes(text: Str) -> Size {
  if text.size <= max_short_size { 0 } else { traits.allocation_bytes(text.size) + box_bytes }
}

const box_bytes = 32

inline fn Short.packed(self) -> PackedText {
  require @size <= max_short_size

  PackedText { form: :short(@size, @last_piece, @fifth_piece, @first, @second) }
}

// Undoes `Short.packed`.
inline fn PackedText.as_short(self) -> Short {
  proved require @form is :short(..)

  :short(size, last_piece, fifth_piece, first, second) = @form else never
  Short { first, second, fifth_piece, last_piece, size }
}

// A text that's being looked for. `short` means nothing unless the text is short.
pub type TextProbe { pub readonly hash: u64, short: Short }

const empty = Short { first: 0, second: 0, fifth_piece: 0, last_piece: 0, size: 0 }

// No text packs to this.
const not_short = Short { ..empty, size: max_short_size + 1 }

pub inline fn TextProbe.new(text: Str, seed: u64) -> TextProbe {
  if text.size > max_short_size {
    return TextProbe { hash: traits.hash_text(text, seed), short: not_short }
  }

  short = Short(text)
  TextProbe { hash: short.hash(seed), short }
}

// In each of these, `text` is the one that the probe was made from.
pub inline fn TextProbe.finds(self, stored: PackedText, text: Str) -> Bool {
  match stored.form {
    :short(..) => stored.as_short() == @short
    :long(hash, whole) => hash == @hash and whole.value == text
  }
}

pub inline fn TextProbe.pack(self, text: Str) -> PackedText {
  if text.size <= max_short_size { @short.packed() } else { @boxed(text) }
}

// It copies the text, since the caller's own may have any amount of spare capacity.
fn TextProbe.boxed(self, text: Str) -> PackedText {
  proved require text.size > max_short_size

  PackedText { form: :long(@hash, Box.of(copy text)) }
}

// A Str that's being looked for, and its probe.
pub data WantedStr { text: Str, probe: TextProbe }

pub WantedStr is Wanted<PackedText> {
  inline fn accepts(self, stored: PackedText) -> Bool { @probe.finds(stored, @text) }
}

pub PackedText is Storable, SlotKey, KeyForm<Text> {
  slot_bytes = 24
  alignment = 8
  Probe = TextProbe

  fn blank() -> PackedText { empty.packed() }

  fn slot_hash(self, seed: u64) -> u64 {
    match @form {
      :short(..) => @as_short().hash(seed)
      :long(hash, _) => hash
    }
  }

  inline fn pointed_to_bytes(self) -> Size {
    if @form is :long(_, whole) { packed_bytes(whole.value) } else { 0 }
  }

  inline fn probe(key: Text, seed: u64) -> (u64, TextProbe) {
    made = TextProbe(key, seed)
    (made.hash, made)
  }

  inline fn is_key(self, key: Text, probe: TextProbe) -> Bool { probe.finds(self, key) }

  inline fn pack(take key: Text, probe: TextProbe) -> PackedText { probe.pack(key) }

  inline fn bytes_once_packed(key: Text) -> Size { packed_bytes(key) }

  spec fn packed_form(key: Text, probe: TextProbe) -> PackedText { probe.pack(key) }

  fn unpack(self, edit scratch: Text) {
    if @form is :short(..) { @as_short().unpack(edit scratch) }
  }

  fn lend(self, scratch: Text) -> read Text {
    if @form is :long(_, whole) { whole.value } else { scratch }
  }
}

// The rest is only for proofs.

// Whether each piece has the bytes of this text that it should.
spec fn Short.spells(self, bytes: [u8]) -> Bool {
  @size == bytes.size
    and @size <= max_short_size
    and if @size < 4 {
      every at in 0..@size { byte_of(@first, at) == bytes[at] }
    } else {
      has_piece(bytes, piece_start(0, @size), @first)
        and has_piece(bytes, piece_start(1, @size), @first >> 32)
        and has_piece(bytes, piece_start(2, @size), @second)
        and has_piece(bytes, piece_start(3, @size), @second >> 32)
        and has_piece(bytes, piece_start(4, @size), u64(@fifth_piece))
        and bytes.load_le16(@size - 2) == @last_piece
    }
}

spec fn has_piece(bytes: [u8], start: Int, bits: u64) -> Bool {
  0 <= start <= bytes.size - 4 and bytes.load_le32(start) == u32.wrap(bits)
}

pub proof fn short_texts_never_pack_alike(a: Str, b: Str) {
  require a.size <= max_short_size, b.size <= max_short_size
  claim (Short(a) == Short(b)) == (a == b)
}

pub proof fn text_keys_are_lawful(seed: u64) { claim key_forms.is_lawful<Text>(seed) }
