# Reviews

## 2027-01-08, of commit 4c43fc2

One small bug. I saw no lost or changed entry, wrong count of bytes, passed ceiling or panic.

### What I tried

Everything ran in optimized builds of a separate project that added this one with `stet add`.
- The README's examples, and a release of a program with its own type of key.
- About 1,100 random runs against Stet's Map, of up to 200,000 keys, with renames, `retain`, changing
  ceilings and targets from 0 to 100. They had Int keys, Text keys with NULs and emoji, and keys with
  their own `==` and a poor hash. The bytes were checked after each call that worked, and each map was
  emptied at the end.
- About 400 regular families of keys: strides, grids, the bits of floats, nested Lists and repeated
  Texts. None was refused or made the map grow early.
- Copying, renaming, removing and retaining in the order of `each`, with up to 5 million entries.
- The process's peak under a ceiling, for Texts of 23 bytes to 2.2 MB, and for pairs, arrays and Lists.
  The README's table held, as did its figure for the speed of a rename. Values of 64 kB work too.

### Bug: a rename to a shorter key is refused where a removal and a put work

```stet
var map = SliverMap<Text, Int>.new()
map.set_ceiling(4_003_951)
map.put("k".repeat(70), 1)
loop { _ = map.put("{map.size}", 0) catch _ { break } }  // It ends with 120,045 entries.
map.rename("k".repeat(70), "cat10")
```

- **Right answer:** `:renamed`. README.md says that a rename "finds room in a full map when a removal
  and a put would", and "needs room only for the bytes that it adds". This one frees 112 bytes. On the
  same map, removing the long key and putting "cat10" gives `:added`, within the ceiling.
- **What it did:** failed with `:ceiling_reached`, as did 23 of the names "cat0" to "cat99". The entry
  stayed under its old key.

It's narrow: the map has to be full, and short of room for a doubling by no more than the bytes that
the rename frees. NOTES.md's line on a rename that doubles allows it, so the two files disagree.

### For the owner to decide

README.md or NOTES.md names the first four of these gaps, but not how large they can be. The sizes are
the process's peak, for a map with Int values under a ceiling of 200 MB, which its count never passed.

1. **Should the README warn that keeping some long keys can triple the process?** Fill a map with Text
   keys until one is refused, `retain` every tenth, and repeat with keys of 30, 50, 70, 90, 110, 40,
   60 and 128 bytes in turn. The process reached **650 MB**, or 548 MB when every hundredth was kept.
   The README's only figure for kept memory is 17%, so a job that left that much room would be killed.
   It stayed within 214 MB if the map was emptied each time, or if the sizes were always mixed.
2. **Should a caller's own type of key have to say what it points to?** A record with a 70-byte Text and
   no `pointed_to_bytes` builds with no warning, and took **986 MB**.
3. **Should a Text inside a pair be stored as an exact copy, as a Text key is?** `(Text, Int)` keys whose
   32-byte Texts were truncated from 500-byte lines took **1,512 MB**. Texts that were made by
   interpolation, and Lists that were made by `push`, took at most 230 MB.
4. **May a nearly empty map be stuck at its ceiling?** Put "0" to "5699999", then 70-byte keys until one
   is refused, and `retain` only the 18,653 long ones. The map still has 5,996,544 slots and
   199,999,920 bytes, and refuses the next long key, since no halving fits. So a job that makes room by
   dropping its short keys gains none for long ones. Removing 4,827 of the long keys took it to 2 MB.
5. **Should the README mention `alignment`?** Only src/traits.stet says that a type which holds a Text
   needs it. Without it, keys of `(such a record, u32)` with u8 values are counted too low, and took 233 MB.
