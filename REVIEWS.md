# Reviews

## 2027-01-08, of commit 4c43fc2

One small bug. I saw no lost or changed entry, wrong count of bytes, passed ceiling or panic.

### What I tried

Everything ran in optimized builds of a separate project that added this one with `stet add`.
- The README's examples, and a release of a program with its own type of key.
- About 1,100 random runs against Stet's Map, of up to 200,000 keys, with renames, `retain`, changing
  ceilings and targets from 0 to 100. They had Int keys, Text keys with NULs and emoji, and keys with
  their own `==` and a poor hash. The bytes were checked after each call that worked, and each map was
  emptied at the end.
- About 400 regular families of keys: strides, grids, the bits of floats, nested Lists and repeated
  Texts. None was refused or made the map grow early.
- Copying, renaming, removing and retaining in the order of `each`, with up to 5 million entries.
- The process's peak under a ceiling, for Texts of 23 bytes to 2.2 MB, and for pairs, arrays and Lists.
  The README's table held, as did its figure for the speed of a rename. Values of 64 kB work too.

### Bug: a rename to a shorter key is refused where a removal and a put work

```stet
var map = SliverMap<Text, Int>.new()
map.set_ceiling(4_003_951)
map.put("k".repeat(70), 1)
loop { _ = map.put("{map.size}", 0) catch _ { break } }  // It ends with 120,045 entries.
map.rename("k".repeat(70), "cat10")
```

- **Right answer:** `:renamed`. README.md says that a rename "finds room in a full map when a removal
  and a put would", and "needs room only for the bytes that it adds". This one frees 112 bytes. On the
  same map, removing the long key and putting "cat10" gives `:added`, within the ceiling.
- **What it did:** failed with `:ceiling_reached`, as did 23 of the names "cat0" to "cat99". The entry
  stayed under its old key.

It's narrow: the map has to be full, and short of room for a doubling by no more than the bytes that
the rename frees. NOTES.md's line on a rename that doubles allows it, so the two files disagree.

### For the owner to decide

README.md or NOTES.md names the first four of these gaps, but not how large they can be. The sizes are
the process's peak, for a map with Int values under a ceiling of 200 MB, which its count never passed.

1. **Should the README warn that keeping some long keys can triple the process?** Fill a map with Text
   keys until one is refused, `retain` every tenth, and repeat with keys of 30, 50, 70, 90, 110, 40,
   60 and 128 bytes in turn. The process reached **650 MB**, or 548 MB when every hundredth was kept.
   The README's only figure for kept memory is 17%, so a job that left that much room would be killed.
   It stayed within 214 MB if the map was emptied each time, or if the sizes were always mixed.
2. **Should a caller's own type of key have to say what it points to?** A record with a 70-byte Text and
   no `pointed_to_bytes` builds with no warning, and took **986 MB**.
3. **Should a Text inside a pair be stored as an exact copy, as a Text key is?** `(Text, Int)` keys whose
   32-byte Texts were truncated from 500-byte lines took **1,512 MB**. Texts that were made by
   interpolation, and Lists that were made by `push`, took at most 230 MB.
4. **May a nearly empty map be stuck at its ceiling?** Put "0" to "5699999", then 70-byte keys until one
   is refused, and `retain` only the 18,653 long ones. The map still has 5,996,544 slots and
   199,999,920 bytes, and refuses the next long key, since no halving fits. So a job that makes room by
   dropping its short keys gains none for long ones. Removing 4,827 of the long keys took it to 2 MB.
5. **Should the README mention `alignment`?** Only src/traits.stet says that a type which holds a Text
   needs it. Without it, keys of `(such a record, u32)` with u8 values are counted too low, and took 233 MB.

## 2027-01-08, a second review, of commit fc006da

Two bugs, both with values that have to be closed or given back. Each stops a caller's build or release,
and neither gives a wrong answer. I saw no lost or changed entry, passed ceiling or panic. The code is as
the last review saw it, so its bug and its questions are still open.

### What I tried

I looked where the last review didn't, from separate projects that added this one with `stet add`.
- `stet release` of 17 callers that use every method, each with its own types: pairs, arrays, Lists,
  variants, floats, unique values, maps as values, a key with its own `==`, and one hashed by `siphash`.
  A release proves the package's claims again for those types. All passed but the two in bug 1.
- 2.2 billion `u32` keys in 13.8 GB. A walk gave that many entries, each with the right value, and every
  37th key was looked up. The map never grew early.
- The project's tests as Wasm, where the 91 that can run passed. As JavaScript, those in src/ and
  tests/key_bytes.tests passed, and I stopped the whole suite after five minutes.
- Copying up to 20 million entries in the order of `each`, into maps with a ceiling or no overshoot, and
  caches under a ceiling that drop entries by their turn in eight ways.
- Times for filling, turning over, renaming and emptying at targets from 0 to 100, and with 2 to 24 keys
  to a hash. A target of 0 is 20 times slower to fill or empty than 5, and nothing took minutes.
- Keys and values of no size, a 50 MB key, 64 kB values inside tasks, keys that are borrowed from the
  map's own values, and the process's peak for 16 layouts of key and value.

### Bug 1: a program that renames an entry whose value holds files can't be released

```stet
import io
import local/slivers { SliverMap }

fn main() {
  var files = SliverMap<Text, List<io.File>>.new()
  _ = files.put("old", [])
  _ = files.rename("old", "new")
  Console.print("{files.size}")
}
```

- **Right answer:** `stet release` passes. TICKET.md says that a rename "works for every type of key and
  value", and README.md allows "any List" as a value. With a removal and a put in place of the rename,
  the same program is released.
- **What it did:** `stet release`, `stet prove` and `stet prove --thorough` all fail, since "the claim at
  deps/local.slivers/src/searches.stet:70 isn't proved", for `Search.trade_slot<PackedText, List<File>>`.
  `stet run` and `stet build` work and print 1, so the caller only finds out when it's time to ship.

The release also fails for a `List<Job>`, with `unique type Job { id: Int } cleanup Log.line("…")`. It
passes for a unique type that has no cleanup.

### Bug 2: a value whose cleanup calls a shared port doesn't compile

```stet
import local/slivers { SliverMap }

shared port Seats = Hall { release }
type Hall { released: Int = 0 }
fn Hall.release(edit self, _seat: Int) { @released += 1 }
unique type Hold { seat: Int } cleanup Seats.release(seat)

fn main() {
  with Seats = Hall {} {
    var holds = SliverMap<Int, List<Hold>>.new()
    _ = holds.put(1, [Hold { seat: 7 }])
    Console.print("{holds.size}")
  }
}
```

- **Right answer:** it prints 1, as it does with Stet's Map. README.md allows "any List", and this is how
  Stet's own guide writes a reservation.
- **What it did:** `stet check` passes, but `stet build` and `stet run` stop in `Store.reshape` with "Stet
  couldn't compile this program … This is a bug in Stet". So that part may be the toolchain's to mend.
  `stet release` fails earlier, on 7 of the package's claims. With a plain port whose provider doesn't
  edit itself, the program builds and is released.

### For the owner to decide

1. **Should the README warn against a cleanup on a `Storable` type?** It runs for every `blank()` that the
   map drops, though src/traits.stet says that callers never see one. With `Hold` as the value, a plain
   port and a blank of `Hold { seat: 0 }`, putting a hold on seat 7 **released seat 0** at once. Dropping
   the map released it 2,047 times more. The README's example calls its blank "still a valid key".
2. **Should the README say that the count only holds in an optimized build?** Under a ceiling of 100 MB,
   `(Int, u8)` keys with u8 values took **183 MB** when built with `--dev`, and 103 MB otherwise. Int keys
   with `(F64, Bool)` values took 152 MB under `stet run`. Only src/traits.stet hints at that.
3. **Should the README say how poor a hash may be?** Its only number is 24 keys to a hash. With a key of
   a user and an item that hashes just the user, a million keys all fit at 6 items each. At 8 items, 254
   were refused, at 10 it was 8%, and at 24 it was 65%, starting with the 201st key.
4. **May raising a ceiling be rejected?** A map that 70-byte keys have filled to a ceiling of 20,000,000
   rejects 20,010,000, as it needs "at least 20016832". That follows the README's rule, but it means that
   a caller who lifts a full map's ceiling can't always put it back.
5. **Is "at least 98% full before a search fails at the ceiling" meant to cover a cache?** One that drops
   the first 1% of `retain` at each refusal was refused at 97.7% full under 30 MB, and at 97.1% under
   100 kB. The next try always worked.
