# Notes

## Open questions about the spec
None.

## Rules that must always hold
1. No entry is lost, doubled or changed, however it's moved: the map answers as a plain map would.
2. A lookup examines only its key's candidate buckets.
3. No more than one subtable is being copied at any time.
4. No subtable is more than twice the size of another.
5. The map grows ahead of its target only after a placement search fails, and always reports it.
6. The current and peak memory that the map reports are what it really holds and held. The current
   bytes are exactly those of the slots, the fixed parts and the keys that it holds now.
7. While a ceiling is set, the counted bytes never pass it, even while a subtable is being copied.
8. A refusal loses and changes no entry. A key is refused for the ceiling only if its bytes don't fit,
   or its search failed and a doubling doesn't fit. Its bytes, or those that a rename adds, fit only if
   they leave room for the next halving's copy, if there is one.
9. Replacing or changing an entry's value, or removing the entry, always works. So does a rename to a key
   that's in the map. A rename to any other key may be refused, and then the entry keeps its old key.
10. After a rename, the new key has exactly the value that the old key had.
11. A rename changes no entry but those of its two keys.
12. A ceiling never keeps a map from shrinking. A map accepts the ceiling that it has, or a higher one.
13. A stored key of the package's own types has no spare capacity, at any depth.
14. A stored value's cleanup runs just once, and never while the map holds it. A blank may be made and
    dropped at any time, so a caller has to see that its cleanup does nothing.

## Other rules that a user would notice
- Spare space is a share of the entries: a target of 5% allows 105 slots for every 100 entries.
- The map shrinks: removals halve subtables, one at a time.
- Keys that share one hash have the same candidate buckets at every size, so the map refuses one that
  growing can't make room for. Keys with a poor hash may crowd out another key too.
- A move toward new room needn't wait for a key that needs it. In a map of over 65,536 slots, every
  second doubling is followed by a search's first move for many full buckets at once, so that call
  reads up to all of the map's tags. A key whose buckets are still full gets a search of its own.
- The map needn't stand up to keys that an attacker chooses, and the default seed is 0. About 25 chosen
  Ints push a map of 10,000 to its overshoot and get a key refused.
- A map with a target of 0 keeps no room when it shrinks, so it may have to grow again at once.
- There's no `reserve`, since that would be growth ahead of the target with no failed search.
- The target is for the map at rest. The peak is higher by the one subtable that was being copied.
- The peak doesn't count a new key during the doubling that it causes, since the key isn't stored
  until the copy is over. The doubling still needs room for both under a ceiling.
- Catching up is one doubling for each new key. If that key's search then fails, a second doubling is
  reported as early, though the map may still be behind its target.
- A subtable is halved only once the map would still be over its target without it. So after
  removals the map may be over by up to a 256th, and one key coming and going only resizes it twice
  if a search fails. With a target of 0, a halving may be undone by early growth at the next `put`.
- After early growth, the map doesn't shrink until it has lost a sliver's worth of entries overall, or
  has since grown on target. A sliver is the slots that the next doubling would add.
- After a shrink that found no room, the next waits for a sliver's worth of removals, or half as many
  as there are entries if that's fewer. So a map that's been emptied is as small as a new one.
- A search gives up after 512 buckets' entries have been tried. For a new key, that's at most three
  moves deep.
- A map with fewer than 2,048 entries measures its overshoot as if it had 2,048.
- A refused call drops its key and value, unless it's `put_or_hand_back`. Any early growth that it
  tried stays, and is counted. A refused rename drops only the new key.
- Setting, changing or lifting a ceiling resizes nothing. A doubling that was held back waits for a new
  key.
- A rename to a key that isn't in the map gets the old key's slot and bytes to use, so under a ceiling
  it needs room only for the bytes that it adds. It counts as a new key for catching up, and not as a
  removal, so it never halves a subtable. It doubles one on target only if a removal and a put would.
- If a rename doubles a subtable, the old key is still held during the copy. So the peak counts that
  key and not the new one, and the doubling needs room beside the larger of the two. A rename is
  refused even if that doubling would fit without the old key's bytes.
- A map can't be copied. Filling another from `each` or `retain` must work, even with the same seed.
  That order may make the second map grow early, though at the default target it very seldom does.
- Dropping entries by their turn in `each` or `retain`, as a cache might, must not get keys refused.
  It empties whole buckets, so the map may grow early, to about 5% spare, or 9% if it's small.
- `retain` may halve many subtables in one call, but one after another.
