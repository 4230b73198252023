// Measures time and memory, for the programs in bench/ and tests/programs/.
import unix { Process }

// The most memory that the process has held since it started. It never falls.
pub fn process_peak_bytes() -> Int {
  :ok(_, _, peak_bytes) = Process.resource_usage() else panic("the system didn't report its memory")
  peak_bytes
}

pub fn nanoseconds_each(total: Duration, count: Int) -> F64 {
  total.float_seconds() * 1e9 / F64(count)
}
