// Runs maps up to a ceiling. `spill` counts more long keys than fit, and checks the process's peak.
// `costs` times puts as a map of Ints nears its ceiling, and then times refusals.
import slivers { SliverMap }
import splitmix
import ./common/measures { nanoseconds_each, process_peak_bytes }

const ceiling = 200_000_000

fn main() -> u8 {
  match Env.args() {
    ["spill"] => spill()
    ["costs"] => time_costs()
    else => {
      Log.line("usage: ceiling spill|costs")
      return 2
    }
  }

  0
}

fn spill() {
  start = Clock.monotonic()
  var counts = SliverMap<Text, Int>.new(), total = 0, refusals = 0
  counts.set_ceiling(ceiling)
  for n in 0..5_000_000 {
    url = n.zero_pad(70)
    count(edit counts, url) catch :ceiling_reached {
      refusals += 1
      write_out(edit counts, edit total)
      count(edit counts, url)
    }
  }

  write_out(edit counts, edit total)
  process_peak = process_peak_bytes()
  map_peak = counts.memory().peak_bytes
  Console.print("counted {total} in {Clock.monotonic() - start}, with {refusals} refusals")
  Console.print("the map's peak was {map_peak} bytes, and the process's was {process_peak}")
  if total != 5_000_000 { panic("the total is wrong") }
  if map_peak > ceiling { panic("the map passed its ceiling") }
  if process_peak > 220_000_000 { panic("the process is too far past the ceiling") }
}

fn count(edit counts: SliverMap<Text, Int>, url: Str) {
  slivers.get_or_insert_by_str(edit counts, url, 0) += 1
}

fn write_out(edit counts: SliverMap<Text, Int>, edit total: Int) {
  counts.retain((_, edit times) => {
    total += times
    false
  })
}

fn time_costs() {
  var map = SliverMap<Int, Int>.new(), state: u64 = 1
  map.set_ceiling(ceiling)
  time_puts("growing", 11_000_000, edit map, edit state)
  for per_thousand in [960, 970, 980, 990, 995, 998] {
    wanted = map.memory().slots * per_thousand / 1000 - map.size
    time_puts("to {F64(per_thousand) / 10.0}% full", wanted, edit map, edit state)
  }

  for _ in 0..10 { time_puts("beyond", 5000, edit map, edit state) }
}

fn time_puts(name: Str, puts: Int, edit map: SliverMap<Int, Int>, edit state: u64) {
  start = Clock.monotonic()
  var refusals = 0
  for _ in 0..puts {
    _ = map.put(Int.wrap(splitmix.next(edit state)), 0) catch :ceiling_reached { refusals += 1 }
  }

  nanoseconds = nanoseconds_each(Clock.monotonic() - start, puts)
  outcome = "{refusals} of {puts} refused, {map.memory().slots - map.size} slots left"
  Console.print("{name.pad_end(14)} {nanoseconds.to_fixed(0)} ns a put, {outcome}")
}
