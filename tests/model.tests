// Runs the same steps on a SliverMap and on the prelude's Map, using only what a caller can see.
import slivers { Hashable, Options, SliverMap, Storable }

// A step acts on a run of keys, so that a few steps are enough to make the map grow and shrink.
type Hundreds = Int where 0 <= it <= 40
data Run { start: Hundreds, size: Hundreds }
type Step = put(Run) | add_to(Run) | remove(Run) | drop_multiples_of(Divisor)
type Divisor = Int where 1 <= it <= 4
type Steps = List<Step> where it.size <= 8

table Target | percent: Int {
  zero       | 0
  tight      | 1
  usual      | 5
  double     | 100
}

fn Run.numbers(self) -> List<Int> { List.filled_by(100 * @size, n => 100 * @start + n) }

// Keys and values both own memory, so one that's dropped or doubled in a move is noticed. Each
// `sharing` keys in a row have the same hash.
data Name { text: Text, hash_group: Int }

Name is Storable, Hashable {
  slot_bytes = 32
  fn blank() -> Name { Name { text: "", hash_group: 0 } }
  fn hash(self, seed: u64) -> u64 { @hash_group.hash(seed) }
}

type Both {
  map: SliverMap<Name, Text>,
  model: Map<Int, Text> = Map(),
  options: Options,
  sharing: Int,
}

fn Both.name(self, number: Int) -> Name { Name { text: "{number}", hash_group: number / @sharing } }

fn Both.put(edit self, number: Int, value: Text) {
  before = @map.memory()
  earlier_growths = @map.early_growths
  outcome = @map.put(@name(number), value)
  previous = @model.put(number, value)
  growths = @map.early_growths - earlier_growths
  match outcome {
    :replaced(old_value) => expect previous == old_value and @map.memory() == before
    :grew_early(count) => expect previous is none and count == growths and count > 0
    :added => {
      expect previous is none and growths == 0
      slots = @map.memory().slots
      expect slots == before.slots or 100 * slots <= (100 + @options.spare_percent) * @map.size
    }
  }
}

fn Both.take_step(edit self, step: Step) {
  match step {
    :put(run) => for number in run.numbers() { @put(number, "{number} of {run.size}") }
    :add_to(run) => for number in run.numbers() {
      @map.get_or_insert(@name(number), "new").add("+")
      @model.get_or_insert(number, "new").add("+")
    }
    :remove(run) => for number in run.numbers() {
      expect @map.remove(@name(number)) == @model.swap_remove(number)
    }
    :drop_multiples_of(divisor) => {
      @map.retain((name, edit _) => number_of(name) % divisor != 0)
      @model.retain((number, _) => number % divisor != 0)
    }
  }
}

fn number_of(name: Name) -> Int { name.text.to_int() else panic("a blank key was shown") }

fn Both.expect_agreement(self) {
  var visited = Map<Int, Text>()
  @map.each((name, value) => { expect visited.put(number_of(name), value) is none })
  expect visited == @model and @map.size == @model.size
  for number, value in @model { expect @map.get(@name(number)) == value }
  for number in 0..8000 by 7 { expect @map.has(@name(number)) == @model.has(number) }

  memory = @map.memory()
  expect memory.slots >= @map.size and memory.peak_bytes >= memory.bytes
}

test "it answers as a plain map does" (
  steps: Steps,
  target: Target,
  seed: u64,
  is_hash_poor: Bool,
) {
  set_time_limit(120s)
  options = Options { spare_percent: target.percent, seed }
  var both = Both {
    map: SliverMap.new(options),
    options,
    sharing: if is_hash_poor { 4 } else { 1 },
  }

  // It starts past the map's smallest size, so that even a short list of steps resizes it.
  both.take_step(:put(Run { start: 0, size: 25 }))
  for step in steps {
    both.take_step(step)
    both.expect_agreement()
  }
}

// New room is only spread in a map of over 65,536 slots, which those steps never reach.
test "a large map with a poor hash answers as a plain map does" {
  set_time_limit(120s)
  options = Options { overshoot_percent: 100 }
  var both = Both { map: SliverMap.new(options), options, sharing: each(4, 10) }
  for number in 0..75_000 { both.put(number, "{number}") }
  both.expect_agreement()
  both.take_step(:drop_multiples_of(2))
  both.expect_agreement()
}
