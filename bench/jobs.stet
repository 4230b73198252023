// Times the two jobs that the map is tuned for, written as an ordinary caller would write them. The
// arguments are a job, and optionally its size, which is otherwise 20 million.
import random
import slivers { SliverMap }
import ./common/keys { random_key, shuffled }
import ./common/measures { process_peak_bytes }

const default_size = 20_000_000

// Words are made in batches, as if they were read from a file, and making them isn't timed.
const batch_size = 10_000

fn main() -> u8 {
  args = Env.args()
  size = match args {
    [_] => default_size
    [_, size_text] => size_text.to_int() else return usage()
    else => return usage()
  }

  if size < 20 { return usage() }
  match args[0] {
    "numbers" => time_numbers(size)
    "words" => time_words(size, is_by_str: false)
    "words-by-str" => time_words(size, is_by_str: true)
    else => return usage()
  }

  Console.print("process peak  {process_peak_bytes().with_commas()} bytes")
  0
}

fn usage() -> u8 {
  Log.line("usage: jobs numbers|words|words-by-str [SIZE], where SIZE is at least 20")
  2
}

fn time_numbers(size: Int) {
  var map = SliverMap<Int, Int>.new(), rng = random.new(1), checksum = 0
  turnover = size / 4
  var total = phase("grow", () => {
    for n in 0..size { map.put(random_key(n), random_key(-n)) }
  })

  total += phase("look up", () => {
    for _ in 0..2 * size {
      if map.get(random_key(rng.below(2 * size))) is some(value) { checksum +%= value }
    }
  })

  total += phase("turn over", () => {
    for n in 0..turnover {
      checksum +%= map.remove(random_key(shuffled(n, size))) else panic("a key was lost")
      map.put(random_key(size + n), random_key(-n))
    }
  })

  total += phase("walk", () => map.each((key, value) => { checksum +%= key ^ value }))
  total += phase("empty", () => {
    for n in turnover..size + turnover {
      number = if n < size { shuffled(n, size) } else { n }
      checksum +%= map.remove(random_key(number)) else panic("a key was lost")
    }
  })

  print_time("total", total)
  Console.print("checksum      {checksum}, with {map.size} left")
  print_growth(map.early_growths, map.memory())
}

fn time_words(size: Int, is_by_str: Bool) {
  var counts = SliverMap<Text, Int>.new(), rng = random.new(1), counting = 0s, text = ""
  vocabulary = size * 3 / 20
  for start in 0..size by batch_size {
    text.clear()
    for _ in start..min(start + batch_size, size) {
      // Half of the draws come from the commonest sixteenth of the words.
      rank = (rng.float().powi(4) * F64(vocabulary)).to_int() else panic("a rank isn't finite")
      add_word(edit text, rank)
    }

    words = text.words().list()
    counting += time(() => {
      if is_by_str {
        for word in words { slivers.get_or_insert_by_str(edit counts, word, 0) += 1 }
      } else {
        for word in words { counts.get_or_insert(word, 0) += 1 }
      }
    })
  }

  print_time("count", counting)
  different = counts.size
  retaining = phase("retain", () => counts.retain((_, edit count) => count > 1))
  print_time("total", counting + retaining)

  var checksum = 0
  counts.each((word, count) => { checksum += word.size * count })
  Console.print("checksum      {checksum}, with {counts.size} of {different} left")
  print_growth(counts.early_growths, counts.memory())
}

// Adds the word of this rank, which has 4 to 20 letters, and a space.
fn add_word(edit text: Text, rank: Int) {
  var rng = random.new(u64(rank))
  for _ in 0..4 + rng.below(17) { text.push('a' + u8(rng.below(26))) }
  text.push(' ')
}

fn phase<E>(name: Str, work: fn() fails E) -> Duration fails E {
  duration = time(work)
  print_time(name, duration)
  duration
}

fn time<E>(work: fn() fails E) -> Duration fails E {
  start = Clock.monotonic()
  work()
  Clock.monotonic() - start
}

fn print_time(name: Str, duration: Duration) {
  Console.print("{name.pad_end(13)} {(duration.float_seconds() * 1000.0).to_fixed(3)} ms")
}

fn print_growth(early_growths: Int, memory: slivers.Memory) {
  Console.print("early growths {early_growths}")
  Console.print("map's peak    {memory.peak_bytes.with_commas()} bytes")
}
