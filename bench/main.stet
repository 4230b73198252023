// Times a map of Int keys and values, and compares the memory it reports with the process's own.
// Its arguments are a number of entries, and then a target in percent or "std" for the prelude's
// Map.
import slivers { Options, Percent, SliverMap }
import ./common/keys { shuffled }
import ./common/measures { nanoseconds_each, process_peak_bytes }

fn main() -> u8 {
  [count_text, kind] = Env.args() else return usage()
  count = count_text.to_int() else return usage()
  if count <= 0 { return usage() }
  if kind.to_int() is some(number) and Percent.of(number) is some(spare_percent) {
    time_slivers(count, spare_percent)
  } else if kind == "std" {
    time_std(count)
  } else {
    return usage()
  }

  Console.print("process peak  {process_peak_bytes().with_commas()} bytes")
  0
}

fn usage() -> u8 {
  Log.line("usage: bench ENTRIES SPARE_PERCENT|std")
  2
}

fn time_slivers(count: Int, spare_percent: Percent) {
  var map = SliverMap<Int, Int>.new(Options { spare_percent })

  time("put", count, n => Int(map.put(key(n), n) is not :replaced(_)))
  full = map.memory()
  time("get", count, n => Int(map.get(key(shuffled(n, count))) == shuffled(n, count)))
  time("get, absent", count, n => Int(not map.has(key(count + n))))
  time("remove", count, n => Int(map.remove(key(shuffled(n, count))) is not none))
  Console.print("early growths {map.early_growths}")
  Console.print("when full     {full.bytes.with_commas()} bytes")
  Console.print("map's peak    {map.memory().peak_bytes.with_commas()} bytes")
}

// The prelude's Map stores its entries in the order they were added, so both maps are read
// shuffled.
fn time_std(count: Int) {
  var map = Map<Int, Int>()
  time("put", count, n => Int(map.put(key(n), n) is none))
  time("get", count, n => Int(map.get(key(shuffled(n, count))) == shuffled(n, count)))
  time("get, absent", count, n => Int(not map.has(key(count + n))))
  time("remove", count, n => Int(map.swap_remove(key(shuffled(n, count))) is not none))
}

fn key(n: Int) -> Int { n *% 0x2545_f491_4f6c_dd1d }

// `operation` returns 1 if it got the right answer.
fn time<E>(name: Str, count: Int, operation: fn(Int) -> Int fails E) fails E {
  start = Clock.monotonic()
  var right = 0
  for n in 0..count { right += operation(n) }
  nanoseconds = nanoseconds_each(Clock.monotonic() - start, count)
  if right != count { panic("{name} gave {count - right} wrong answers") }
  Console.print("{name.pad_end(13)} {nanoseconds.to_fixed(1)} ns")
}
