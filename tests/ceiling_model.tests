// Takes generated steps under a changing ceiling, and checks each call against a plain Map and a
// count of bytes that follows the rules in README.md, and shares no code with the map.
import slivers { CeilingTooLow, Options, SliverMap }
import ./helpers { Divisor }

type Hundreds = Int where 0 <= it <= 30
type Slack = Int where -2 <= it <= 20_000
type Number = Int where 0 <= it <= 5000

type Step =
  | add(Hundreds)
  | remove(Hundreds)
  | rename(Hundreds, Number)
  | drop_multiples_of(Divisor)
  | set(Slack)
  | lift

type Steps = List<Step> where it.size <= 10

// About a third are short, and a few are larger than a subtable.
fn key_of(number: Int) -> Text {
  number.zero_pad(if number % 97 == 0 { 700 } else { number % 60 })
}

fn bytes_of(key: Str) -> Int {
  if key.size <= 22 { 0 } else { (key.size + 15) / 16 * 16 + 32 }
}

const slot_bytes = 33
const fixed_bytes = 92_416 - 2048 * slot_bytes

// The slots in the smallest subtable of a map that has this many.
fn smallest_subtable(slots: Int) -> Int {
  var size = 8
  while 256 * 2 * size <= slots { size *= 2 }
  size
}

type Model {
  numbers: Set<Int> = Set(),
  slots: Int = 2048,
  key_bytes: Int = 0,
  peak_bytes: Int = 92_416,
  ceiling: Int? = none,
}

fn Model.bytes(self) -> Int { fixed_bytes + @slots * slot_bytes + @key_bytes }
fn Model.fits(self, more: Int) -> Bool { @ceiling is not some(most) or @bytes() + more <= most }
fn Model.doubled(self) -> Int { 2 * smallest_subtable(@slots) * slot_bytes }

fn Model.halved(self) -> Int {
  if @slots == 2048 { 0 } else { smallest_subtable(@slots - 1) * slot_bytes }
}

fn Model.fits_key(self, bytes: Int) -> Bool { @fits(bytes + @halved()) }

fn Model.allocate(edit self, bytes: Int) {
  expect @fits(bytes)
  @peak_bytes = max(@peak_bytes, @bytes() + bytes)
}

// Makes the copies that would take the map to this many slots, each of which has to fit.
fn Model.resize_to(edit self, slots: Int, new_key_bytes: Int = 0) {
  while @slots < slots {
    expect @fits(@doubled() + new_key_bytes)
    @allocate(@doubled())
    @slots += smallest_subtable(@slots)
  }

  while @slots > slots {
    @allocate(@halved())
    @slots -= smallest_subtable(@slots - 1)
  }
}

fn Model.remember(edit self, number: Int) {
  bytes = bytes_of(key_of(number))
  @allocate(bytes)
  @key_bytes += bytes
  @numbers.add(number)
}

fn Model.forget(edit self, number: Int) {
  if @numbers.has(number) { @key_bytes -= bytes_of(key_of(number)) }
  _ = @numbers.swap_remove(number)
}

type Both { map: SliverMap<Text, Int>, model: Model, spare_percent: Int }

// Follows the map's growth for a new key that joins this many other entries, or tried to. It has to
// double a subtable if the target and the ceiling allow.
fn Both.expect_growth(edit self, others: Int, added_bytes: Int) {
  grown = @model.slots + smallest_subtable(@model.slots)
  is_due =
    100 * grown <= (100 + @spare_percent) * others and @model.fits(@model.doubled() + added_bytes)
  expect @map.memory().slots >= if is_due { grown } else { @model.slots }
  @model.resize_to(@map.memory().slots, added_bytes)
}

// Only a new key may be refused, and only if its bytes don't fit or the map is full and can't grow.
fn Both.expect_needed_refusal(self, number: Int, added_bytes: Int) {
  is_all_but_full = 100 * @map.size >= 98 * @model.slots
  expect not @model.numbers.has(number) and not @map.has(key_of(number))
  expect not @model.fits_key(added_bytes)
    or (is_all_but_full and not @model.fits(@model.doubled() + added_bytes))
}

// Returns whether the key is now in the map.
fn Both.add(edit self, number: Int) -> Bool {
  key = key_of(number)
  is_new = not @model.numbers.has(number)
  var is_taken = true
  add_somehow(edit @map, key, number) catch :ceiling_reached { is_taken = false }
  if is_new { @expect_growth(@model.numbers.size, bytes_of(key)) }
  if not is_taken {
    @expect_needed_refusal(number, bytes_of(key))
  } else if is_new {
    @model.remember(number)
  }

  @expect_same_memory()
  is_taken
}

fn add_somehow(edit map: SliverMap<Text, Int>, key: Str, number: Int) {
  match number % 7 {
    0 => map.put(key, number)
    1 | 2 => map.put_or_hand_back(key, number) catch refused { fail refused.reason }
    3 | 4 => _ = map.get_or_insert(key, number)
    else => _ = slivers.get_or_insert_by_str(edit map, key, number)
  }
}

// Stops after a few refusals, since each may take a whole search.
fn Both.add_from(edit self, start: Int) {
  var refusals = 0
  for number in start..start + 2500 {
    if not @add(number) { refusals += 1 }
    if refusals == 20 { return }
  }
}

// Returns false if it's refused. Each value has to be its key's number, so it's then changed too.
fn Both.rename(edit self, from: Int, to: Int) -> Bool {
  (old_key, new_key) = (key_of(from), key_of(to))
  (has_old, has_new) = (@model.numbers.has(from), @model.numbers.has(to))
  others = @model.numbers.size - 1
  added_bytes = max(bytes_of(new_key) - bytes_of(old_key), 0)
  outcome = @map.rename(old_key, new_key) catch :ceiling_reached {
    expect has_old and @map.get(old_key) == from
    @expect_growth(others, added_bytes)
    @expect_needed_refusal(to, added_bytes)
    @expect_same_memory()
    return false
  }

  if not has_old or from == to {
    expect outcome == (if has_old { :renamed } else { :absent })
    expect @map.memory().slots == @model.slots
  } else if has_new {
    expect outcome == :displaced(to)
    @model.forget(from)
  } else {
    expect outcome is :renamed
    @expect_growth(others, added_bytes)
    @model.forget(from)
    @model.remember(to)
  }

  if has_old { expect @map.put(new_key, to) == :replaced(from) }
  @expect_same_memory()
  true
}

fn Both.rename_from(edit self, start: Int, new_start: Int) {
  var refusals = 0
  for offset in 0..1000 {
    if not @rename(start + offset, new_start + offset) { refusals += 1 }
    if refusals == 20 { return }
  }
}

fn Both.take_step(edit self, step: Step) {
  match step {
    :add(start) => @add_from(100 * start)
    :remove(start) => for number in 100 * start..100 * start + 1500 {
      expect @map.remove(key_of(number))
        == if @model.numbers.has(number) { some(number) } else { none }
      @model.forget(number)
      @expect_same_memory()
    }
    :rename(start, new_start) => @rename_from(100 * start, new_start)
    :drop_multiples_of(divisor) => {
      @map.retain((_, edit number) => number % divisor != 0)
      for number in @model.numbers.keys() {
        if number % divisor == 0 { @model.forget(number) }
      }
    }
    :set(slack) => {
      least = @model.bytes() + @model.halved()
      if slack < 0 {
        expect @map.set_ceiling(least + slack) fails CeilingTooLow { least: given }
          and given == least
      } else {
        @map.set_ceiling(least + slack)
        @model.ceiling = least + slack
      }
    }
    :lift => {
      @map.lift_ceiling()
      @model.ceiling = none
    }
  }

  @expect_same_memory()
  expect @map.ceiling() == @model.ceiling and @map.size == @model.numbers.size
  for number in @model.numbers { expect @map.get(key_of(number)) == number }
}

fn Both.expect_same_memory(edit self) {
  memory = @map.memory()
  @model.resize_to(memory.slots)
  expect memory.bytes == @model.bytes() and memory.peak_bytes == @model.peak_bytes
  expect @model.fits(@model.halved())
}

test "under any ceilings, the bytes are exact, every copy fits and no refusal is needless" (
  slack: Slack,
  steps: Steps,
  spare_percent: slivers.Percent,
  seed: u64,
) {
  set_time_limit(120s)
  map = SliverMap<Text, Int>.new(Options { spare_percent, seed })
  var both = Both { map, model: Model {}, spare_percent }

  // It starts past the smallest size and up against a ceiling, so that even a few steps meet one.
  for step in [Step.add(0), :set(slack), :add(25)] { both.take_step(step) }
  for step in steps { both.take_step(step) }
  both.take_step(:drop_multiples_of(1))
  expect both.map.memory().bytes == 92_416
}
