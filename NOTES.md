# Notes

## Open questions about the spec
- **What is spare space a share of?** It's taken as a share of the entries: a target of 5% allows
  105 slots for every 100 entries.
- **Does the map shrink?** The spec only speaks of growing, but it asks for memory close to what the
  entries need. So removals halve subtables, one at a time.
- **What if growing can't make room?** Keys that share one hash have the same candidate buckets at
  every size. The map refuses such a key, and doesn't grow until the job is killed.

## Rules that must always hold
1. No entry is lost, doubled or changed, however it's moved: the map answers as a plain map would.
2. A lookup examines only its key's candidate buckets.
3. No more than one subtable is being copied at any time.
4. No subtable is more than twice the size of another.
5. The map grows ahead of its target only after a placement search fails, and always reports it.
6. The current and peak memory that the map reports are what it really holds and held.
