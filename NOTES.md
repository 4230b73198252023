# Notes

## Open questions about the spec
None.

## Rules that must always hold
1. No entry is lost, doubled or changed, however it's moved: the map answers as a plain map would. A
   rename gives the new key exactly the old key's value, and changes no other entry.
2. A lookup examines only its key's candidate buckets.
3. No more than one subtable is being copied at any time, and none is more than twice another's size.
4. The map grows ahead of its target only after a placement search fails, and always reports it.
5. The current and peak memory that the map reports are what it really holds and held. The current
   bytes are exactly those of the slots, the fixed parts and the keys that it holds now.
6. While a ceiling is set, the counted bytes never pass it, even while a subtable is being copied. It
   never keeps the map from shrinking, and the map accepts the same ceiling again, or a higher one.
7. Only a key that isn't in the map is ever refused, whether it's put or is a rename's new key. A
   refusal loses and changes no entry.
8. A key is refused for the ceiling only if the bytes that it adds would leave no room for the next
   halving's copy, or if its search failed and a doubling doesn't fit.
9. A stored key of the package's own types has no spare capacity, at any depth.
10. A stored value's cleanup runs just once, and never while the map holds it. A blank may be made and
    dropped at any time, so a caller has to see that its cleanup does nothing.

## Other rules that a user would notice
- A map can't be copied. There's no `reserve`, since that would be early growth with no failed search.
- A search gives up after 512 buckets' entries have been tried. For a new key, that's at most three
  moves deep.
- In a map of over 65,536 slots, every second doubling is followed by a search's first move for many
  full buckets at once, so that call reads up to all of the map's tags.
- A map with fewer than 2,048 entries measures its overshoot as if it had 2,048.
- The target is for the map at rest, so the peak is higher by the subtable that was being copied. The
  peak doesn't count a new key during the doubling that it causes, since the key isn't stored yet.
- A doubling that a ceiling held back waits for a new key. If that key's search then fails, a second
  doubling is reported as early, though the map may still be behind its target.
- A refused call drops its key and value, unless it's `put_or_hand_back`, and a refused rename drops
  only the new key. Any early growth that the call tried stays, and is counted.
- A rename to a key that isn't in the map counts as a new key, and not as a removal. So it never halves
  a subtable, and doubles one on target only if a removal and a put would. That doubling needs room
  beside the larger of the two keys, and the peak counts the old one.
- Removals halve subtables one after another, for as long as the map would still be over its target
  without the next. So it may stay over by a 256th, and one key coming and going only resizes it twice
  if a search fails, as the very next `put` may with a target of 0. A halving waits in two cases, where
  a sliver is the slots that the next doubling would add.
  - After early growth, it waits until the map has lost a sliver's worth of entries overall, or has
    grown on target.
  - After a halving that found no room, it waits for a sliver's worth of removals, or for half as many
    as there are entries if that's fewer.
- Adding or dropping keys in the order of `each` or `retain` must not get keys refused, even when it
  fills a second map with the same seed. That map very seldom grows early at the default target. A
  cache that drops entries by their turn may grow early, to about 5% spare, or 9% if it's small.
- The map needn't stand up to keys that an attacker chooses. About 25 chosen Ints push a map of 10,000
  to its overshoot and get a key refused.
