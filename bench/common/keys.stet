// Makes keys and orders to visit them in, for the programs in bench/ and tests/programs/.
import splitmix

// Returns a key that looks random, and is different for each number.
pub fn random_key(n: Int) -> Int { Int.wrap(splitmix.mix(u64.wrap(n))) }

// Returns the nth of the numbers below `count`, in a shuffled order. The multiplier is a prime
// above any count that fits in memory here, so no two numbers meet.
pub fn shuffled(n: Int, count: Int) -> Int { n * 2_147_483_647 % count }

// Returns a key of `size` bytes that still has room for the whole line that it was cut from.
pub fn key_cut_from_line(n: Int, size: Size, line_size: Size) -> Text {
  var line = n.zero_pad(size).pad_end(line_size)
  line.truncate(size)
  line
}
