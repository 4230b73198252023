# Notes

## Open questions about the spec
- **What is spare space a share of?** It's taken as a share of the entries: a target of 5% allows
  105 slots for every 100 entries.
- **Does the map shrink?** The spec only speaks of growing, but it asks for memory close to what the
  entries need. So removals halve subtables, one at a time.
- **What if growing can't make room?** Keys that share one hash have the same candidate buckets at
  every size. The map refuses such a key, and doesn't grow until the job is killed.
- **Must each move toward new room wait for a key that needs it?** It's taken not to. In a map of over
  65,536 slots, every second doubling is followed by a search's first move for many full buckets at
  once, so that call reads up to all of the map's tags. A key whose buckets are still full gets a
  breadth-first search of its own.
- **Must the map stand up to keys that an attacker chooses?** It's taken not to, and the default seed
  is 0. About 25 chosen Ints, found in 30 ms, push a map of 10,000 to its overshoot and get a key
  refused. The alternative is a keyed hash and a random seed, which is slower and needs a port.
- **Should a map with a target of 0 keep some room when it shrinks?** It's taken not to, so it may have
  to grow again at once. The alternative is to shrink as if the target were 1.

## Rules that must always hold
1. No entry is lost, doubled or changed, however it's moved: the map answers as a plain map would.
2. A lookup examines only its key's candidate buckets.
3. No more than one subtable is being copied at any time.
4. No subtable is more than twice the size of another.
5. The map grows ahead of its target only after a placement search fails, and always reports it.
6. The current and peak memory that the map reports are what it really holds and held.

## Other rules that a user would notice
- There's no `reserve`, since that would be growth ahead of the target with no failed search.
- The target is for the map at rest. The peak is higher by the one subtable that was being copied.
- A subtable is halved only once the map would still be over its target without it. So after
  removals the map may be over by up to a 256th, and one key coming and going only resizes it twice
  if a search fails. With a target of 0, a halving may be undone by early growth at the next `put`.
- After early growth, the map doesn't shrink until it has lost a sliver's worth of entries overall, or
  has since grown on target. A sliver is the slots that the next doubling would add.
- After a shrink that found no room, the next waits for a sliver's worth of removals, or half as many
  as there are entries if that's fewer. So a map that's been emptied is as small as a new one.
- A search gives up after 512 buckets' entries have been tried. For a new key, that's at most three
  moves deep.
- A map with fewer than 2,048 entries measures its overshoot as if it had 2,048.
- A refused `put` drops its key and value. Any early growth that it tried stays, and is counted.
- A map can't be copied. Filling another from `each` or `retain` must work, even with the same seed.
  That order may make the second map grow early, though at the default target it very seldom does.
- Dropping entries by their turn in `each` or `retain`, as a cache might, must not get keys refused.
  It empties whole buckets, so the map may grow early, to about 5% spare, or 9% if it's small.
- `retain` may halve many subtables in one call, but one after another.
