// Runs the same steps on a SliverMap and on the prelude's Map, using only what a caller can see.
import slivers { Hashable, Options, SliverMap, Storable }
import ./helpers { Divisor, RoomyTarget, Word }

// A step acts on a run of keys, so that a few steps are enough to make the map grow and shrink.
type Hundreds = Int where 0 <= it <= 40
data Run { start: Hundreds, size: Hundreds }

type Step =
  | put(Run)
  | add_to(Run)
  | remove(Run)
  | drop_multiples_of(Divisor)
  | rename(Run, Hundreds)

type Steps = List<Step> where it.size <= 8

table Target | percent: Int {
  zero       | 0
  tight      | 1
  usual      | 5
  double     | 100
}

fn Run.numbers(self) -> List<Int> { List.filled_by(100 * @size, n => 100 * @start + n) }

// Keys and values both own memory, so one that's dropped or doubled in a move is noticed. Each
// `sharing` keys in a row have the same hash.
data Name { text: Text, hash_group: Int }

Name is Storable, Hashable {
  slot_bytes = 32
  fn blank() -> Name { Name { text: "", hash_group: 0 } }
  fn hash(self, seed: u64) -> u64 { @hash_group.hash(seed) }
}

fn name_of(number: Int, sharing: Int) -> Name {
  Name { text: "{number}", hash_group: number / sharing }
}

fn number_in_name(name: Name) -> Int { number_in_word(name.text) }

// Has from 2 to about 32 bytes, so some are packed into their slots and some aren't. The fillers
// are the byte that pads a short key, a letter, and a character of two bytes.
fn word_of(number: Int) -> Text {
  filler = ["\0", "a", "é"][number % 3]
  "{filler.repeat(number % 26 / filler.size)}:{number}"
}

fn number_in_word(word: Text) -> Int {
  (before, after) = word.cut(':')
  (after else before).to_int() else panic("a blank or damaged key was shown")
}

type Both<K: Hashable + Copy> {
  map: SliverMap<K, Text>,
  model: Map<Int, Text>,
  options: Options,
  key_of: fn(Int) -> K,
  number_of: fn(K) -> Int,
}

fn with_names(options: Options, sharing: Int) -> Both<Name> {
  Both {
    map: SliverMap.new(options),
    model: Map(),
    options,
    key_of: name_of(_, sharing),
    number_of: number_in_name,
  }
}

fn with_words(options: Options) -> Both<Text> {
  Both {
    map: SliverMap.new(options),
    model: Map(),
    options,
    key_of: word_of,
    number_of: number_in_word,
  }
}

fn Both.put(edit self, number: Int, value: Text) {
  before = @map.memory()
  earlier_growths = @map.early_growths
  outcome = @map.put(@key_of(number), value)
  previous = @model.put(number, value)
  growths = @map.early_growths - earlier_growths
  match outcome {
    :replaced(old_value) => expect previous == old_value and @map.memory() == before
    :grew_early(count) => expect previous is none and count == growths and count > 0
    :added => {
      expect previous is none and growths == 0
      slots = @map.memory().slots
      expect slots == before.slots or 100 * slots <= (100 + @options.spare_percent) * @map.size
    }
  }
}

fn Both.add_to(edit self, number: Int) {
  @map.get_or_insert(@key_of(number), "new").add("+")
  @model.get_or_insert(number, "new").add("+")
}

fn Both.rename(edit self, from: Int, to: Int) {
  outcome = @map.rename(@key_of(from), @key_of(to))
  value = @model.swap_remove(from) else {
    expect outcome is :absent
    return
  }

  expect outcome == if @model.put(to, value) is some(was) { :displaced(was) } else { :renamed }
}

fn Both.take_step(edit self, step: Step, first_number: Int = 0) {
  match step {
    :put(run) => for n in run.numbers() { @put(first_number + n, "{n} of {run.size}") }
    :add_to(run) => for n in run.numbers() { @add_to(first_number + n) }
    :remove(run) => for n in run.numbers() {
      expect @map.remove(@key_of(first_number + n)) == @model.swap_remove(first_number + n)
    }
    :drop_multiples_of(divisor) => @drop_multiples_of(divisor)
    :rename(run, new_start) => for n in run.numbers() {
      @rename(first_number + n, first_number + n + 100 * (new_start - run.start))
    }
  }
}

// Each value is marked as it's offered, so one that's skipped or offered twice is noticed.
fn Both.drop_multiples_of(edit self, divisor: Divisor) {
  var offered = 0
  @map.retain((key, edit value) => {
    offered += 1
    value.add("!")
    @number_of(key) % divisor != 0
  })

  expect offered == @model.size
  @model.retain((number, _) => number % divisor != 0)
  for number in @model.keys() { @model[number].add("!") }
}

fn Both.expect_agreement(self, first_number: Int = 0) {
  var visited = Map<Int, Text>()
  @map.each((key, value) => {
    number = @number_of(key)
    expect key == @key_of(number) and visited.put(number, value) is none
  })

  expect visited == @model and @map.size == @model.size
  for number, value in @model { expect @map.get(@key_of(number)) == value }
  for number in first_number..first_number + 8000 by 7 {
    expect @map.has(@key_of(number)) == @model.has(number)
  }

  memory = @map.memory()
  expect memory.slots >= @map.size and memory.peak_bytes >= memory.bytes
}

// It starts past the map's smallest size, so that even a short list of steps resizes it.
fn Both.take_steps(edit self, steps: Steps) {
  @take_step(:put(Run { start: 0, size: 25 }))
  for step in steps {
    @take_step(step)
    @expect_agreement()
  }
}

test "it answers as a plain map does" (
  steps: Steps,
  target: Target,
  seed: u64,
  is_hash_poor: Bool,
) {
  set_time_limit(120s)
  options = Options { spare_percent: target.percent, seed }
  var both = with_names(options, sharing: if is_hash_poor { 4 } else { 1 })
  both.take_steps(steps)
}

test "with Text keys, it answers as a plain map does" (steps: Steps, target: Target, seed: u64) {
  set_time_limit(120s)
  var both = with_words(Options { spare_percent: target.percent, seed })
  both.take_steps(steps)
}

// New room is only spread in a map of over 65,536 slots. A target of 0 is left to the smaller maps,
// since its searches would take too long here.
type FewSteps = List<Step> where it.size <= 4

test "a map that spreads its room answers as a plain map does" (
  steps: FewSteps,
  spare_percent: RoomyTarget,
  seed: u64,
) {
  set_time_limit(120s)
  var both = with_words(Options { spare_percent, seed })
  while both.map.memory().slots < 65_536 + 4 * 256 { both.put(both.map.size, "") }

  // The steps' keys start among the last of those, and go on to new ones.
  first_number = both.map.size - 2000
  for step in steps { both.take_step(step, first_number) }
  both.expect_agreement(first_number)
}

test "a large map with a poor hash answers as a plain map does" {
  set_time_limit(120s)
  var both = with_names(Options { overshoot_percent: 100 }, sharing: each(4, 10))
  for number in 0..75_000 { both.put(number, "{number}") }
  both.expect_agreement()
  both.take_step(:drop_multiples_of(2))
  both.expect_agreement()
}

// Groups of 20 crowd each other out, and a group of 30 can never fit.
test "a refused key changes no entry, and the map stays within its overshoot" (
  seed: u64,
  is_group_too_large: Bool,
  is_by_put: Bool,
) {
  set_time_limit(120s)
  options = Options { overshoot_percent: 5, seed }
  var both = with_names(options, sharing: if is_group_too_large { 30 } else { 20 }), refused = 0
  for number in 0..1200 {
    (if is_by_put { both.put(number, "{number}") } else { both.add_to(number) }) catch _ {
      expect not both.map.has(both.key_of(number))
      refused += 1
    }
  }

  slots = both.map.memory().slots
  expect refused > 0 and both.map.size == 1200 - refused
  expect slots <= 2048 * 110 / 100 and slots == 2048 + 8 * both.map.early_growths
  both.expect_agreement()
}

// The proofs leave out a key that's equal to others that aren't just like it.
test "keys that are equal by their own test are one key" (seed: u64) {
  var map = SliverMap<Word, Int>.new(Options { seed })
  for n in 0..2500 { expect map.put(Word("key {n}"), n) is :added }
  for n in 0..2500 {
    expect map.put(Word("KEY {n}"), -n) is :replaced(earlier) and earlier == n
  }

  for n in 0..2500 { expect map.remove(Word("Key {n}")) == -n }
  expect map.size == 0
}
