// Laws about several calls, each written as a function that makes them. This file is only here for
// its proofs, and the package's users can't import it.
import ./src/texts { PackedText }
import ./src/traits

// A Text key of any size comes back as it was given. These are the calls that `put` and `each`
// make.
pub fn text_comes_back(key: Text, seed: u64, edit scratch: Text) -> Bool {
  claim result

  (_, probe) = PackedText.probe(key, seed)
  stored = PackedText.pack(key, probe)
  stored.unpack(edit scratch)
  stored.lend(scratch) == key
}
