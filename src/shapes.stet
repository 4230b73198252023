// The sizes of all the subtables. They double in turn from the first to the last, and halve in the
// opposite order, so two numbers describe them all.
import splitmix
import ./hashes { Address, Hash, subtable_count }
import ./tags { slots_per_bucket }

// At this limit a map would have 2^51 slots, which is more than a process can address.
type Rows = Int where 1 <= it <= 1 << 40

// The first `large_count` subtables have twice `small_rows`, and the rest have `small_rows`.
pub data Shape { small_rows: Rows, large_count: u8 } where small_rows.is_power_of_two()

pub const smallest = Shape { small_rows: 1, large_count: 0 }

pub fn Shape.rows_of(self, subtable: u8) -> Size {
  claim result.is_power_of_two()

  if subtable < @large_count { 2 * @small_rows } else { @small_rows }
}

pub fn Shape.rows(self) -> Int { @small_rows * (subtable_count + Int(@large_count)) }

pub fn Shape.slots(self) -> Int { @rows() * slots_per_bucket }

// The slots that the next doubling adds.
pub fn Shape.sliver(self) -> Int { @small_rows * slots_per_bucket }

pub fn Shape.next_to_double(self) -> u8 { @large_count }

// The turns go round, so the one before the first subtable is the last.
pub fn Shape.last_doubled(self) -> u8 {
  claim if @shrunk() is some(smaller) { result == smaller.next_to_double() }

  @large_count -% 1
}

pub fn Shape.grown(self) -> Shape {
  claim every subtable: u8 {
    result.rows_of(subtable)
      == @rows_of(subtable) * if subtable == @next_to_double() { 2 } else { 1 }
  }

  claim result.slots() == @slots() + @sliver() and result.doublings() == @doublings() + 1
  claim result.is_a_sliver_more_than(self)

  if @large_count == subtable_count - 1 {
    Shape { small_rows: 2 * @small_rows, large_count: 0 }
  } else {
    Shape { small_rows: @small_rows, large_count: @large_count + 1 }
  }
}

// Undoes the last doubling.
pub fn Shape.shrunk(self) -> Shape? {
  claim if result is some(smaller) { smaller.grown() == self } else { self == smallest }
  claim if result is some(smaller) { smaller.doublings() == @doublings() - 1 }
  claim if result is some(smaller) { @is_a_sliver_more_than(smaller) }

  if @large_count > 0 {
    Shape { small_rows: @small_rows, large_count: @large_count - 1 }
  } else if @small_rows > 1 {
    Shape { small_rows: @small_rows / 2, large_count: subtable_count - 1 }
  } else {
    none
  }
}

// Visits every row of every subtable, taking from all of the subtables in proportion to their
// sizes. Going through one at a time would yield long runs of keys whose candidates are in the same
// few subtables, and a second map that was filled in that order would have no room for them.
//
// `shuffle` chooses the order of the subtables, and the row that each starts from. So the rows that
// come early with one shuffle are no likelier than others to come early with another.
pub inline fn Shape.sweep<E>(self, shuffle: u64, visit: fn(u8, Size) fails E) fails E {
  var order = [u8(0); subtable_count]
  for turn in 0..subtable_count { order[turn] = u8(turn) }

  for round in 0..@small_rows {
    var state = shuffle  // Every round draws the same numbers.
    for turn in 0..subtable_count {
      drawn = splitmix.next(edit state)

      // The order is shuffled as it's needed, since a caller may only want one entry.
      if round == 0 {
        order.swap(turn, turn + Int(drawn.mul_high(u64(subtable_count - turn))))
      }

      subtable = order[turn]
      share = if subtable < @large_count { 2 } else { 1 }
      last_row = u64(share * @small_rows - 1)
      for step in share * round..share * (round + 1) {
        visit(subtable, Int((drawn +% u64(step)) & last_row))
      }
    }
  }
}

// The rest is only for proofs.

// How many doublings lead from the smallest shape to this one.
pub spec fn Shape.doublings(self) -> Int {
  opaque

  subtable_count * @small_rows.trailing_zeros() + @large_count
}

// What one doubling does to the totals. Unlike `grown`, this can't panic.
pub spec fn Shape.is_a_sliver_more_than(self, smaller: Shape) -> Bool {
  @rows() == smaller.rows() + smaller.small_rows
    and @doublings() == smaller.doublings() + 1
    and @rows_of(smaller.next_to_double()) == 2 * smaller.small_rows
}

// Many addresses name the same bucket, but it has only one Place.
pub spec data Place { subtable: u8, row: Int }

pub spec fn Shape.place(self, bucket: Address) -> Place {
  Place { subtable: bucket.subtable(), row: bucket.row(@rows_of(bucket.subtable()) - 1) }
}

// Whether a lookup of this hash would look for this tag in this place.
pub spec fn Shape.is_home(self, hash: Hash, place: Place, tag: u8) -> Bool {
  opaque

  claim if result { tag != tags.empty }

  any choice in 0..3 {
    tag == hash.tag(choice) and place == @place(hash.bucket(choice))
  }
}

// Whether two hashes have the same candidates and tags, in the same order.
pub spec fn Shape.is_alike(self, a: Hash, b: Hash) -> Bool {
  every choice in 0..3 {
    @place(a.bucket(choice)) == @place(b.bucket(choice)) and a.tag(choice) == b.tag(choice)
  }
}
