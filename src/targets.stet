// The rules for when a map changes its size.
import ./shapes { Shape, smallest }

// Spare slots, as a share of the entries.
pub type Percent = Int where 0 <= it <= 100

fn is_within(slots: Int, entries: Size, spare_percent: Int) -> Bool {
  100 * slots <= (100 + spare_percent) * entries
}

// A map grows as soon as it can do so and still meet its target. Waiting longer would only make the
// searches longer.
pub fn is_time_to_grow(shape: Shape, entries: Size, spare: Percent) -> Bool {
  claim result == (100 * (shape.slots() + shape.sliver() - entries) <= spare * entries)

  is_within(shape.slots() + shape.sliver(), entries, spare)
}

// Whether a map whose search has failed may grow ahead of its target. A map with few entries is
// measured against its starting size, which is already beyond any target.
pub fn may_grow_early(shape: Shape, entries: Size, spare: Percent, overshoot: Percent) -> Bool {
  claim result
    == (100 * (shape.slots() + shape.sliver()) <= (100 + spare + overshoot) * max(entries, 2048))

  is_within(shape.slots() + shape.sliver(), max(entries, smallest.slots()), spare + overshoot)
}

// A map shrinks once it would have more than its target even after doing so. That's a whole sliver
// away from where it grows, so adding and removing one key doesn't copy a subtable each time.
pub fn is_time_to_shrink(shape: Shape, entries: Size, spare: Percent) -> Bool {
  claim if result {
    shape.shrunk() is some(smaller) and smaller.slots() > entries
  }

  claim if result and shape.shrunk() is some(smaller) {
    not is_time_to_grow(smaller, entries, spare)
  }

  claim result
    == (shape.shrunk() is some(smaller) and 100 * (smaller.slots() - entries) > spare * entries)

  smaller = shape.shrunk() else return false
  not is_within(smaller.slots(), entries, spare)
}

// The sizes at which a map of one shape needn't ask whether to resize, so that most calls only
// have to compare two numbers.
pub data Band { shrinks_below: Int, grows_from: Int }

pub fn band(shape: Shape, spare: Percent) -> Band {
  claim every entries in 0..1 << 54 {
    is_time_to_grow(shape, entries, spare) == (entries >= result.grows_from)
  }

  claim every entries in 0..1 << 54 {
    is_time_to_shrink(shape, entries, spare) == (entries < result.shrinks_below)
  }

  Band {
    shrinks_below: shape.shrunk().map(smaller => fewest_entries(smaller.slots(), spare)) else 0,
    grows_from: fewest_entries(shape.slots() + shape.sliver(), spare),
  }
}

// The fewest entries for which this many slots are within the target.
fn fewest_entries(slots: Int, spare: Percent) -> Int { (100 * slots).ceil_div(100 + spare) }
