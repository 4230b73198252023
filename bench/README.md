# Benchmarks

These times are from a shared virtual machine, where a read from main memory takes about 170 ns and
times vary by a third or more. To repeat one, build its program from the project's top, as in
`stet build bench/main.stet -o tmp/bench`.

## Single calls

main.stet uses Int keys and values. Run `tmp/bench 1000000 5` for the default target, or
`tmp/bench 1000000 std` for Stet's Map.

| Entries | Map | Process's peak | put | get | get, absent | remove |
|-|-|-:|-:|-:|-:|-:|
| 1 million | SliverMap | 19 MB | 83 ns | 30 ns | 8 ns | 65 ns |
| 1 million | Stet's Map | 34 MB | 24 ns | 36 ns | 14 ns | 57 ns |
| 100 million | SliverMap | 1,809 MB | 225 ns | 123 ns | 50 ns | 192 ns |
| 100 million | Stet's Map | 3,475 MB | 119 ns | 106 ns | 68 ns | 169 ns |

At 100 million, the entries themselves are 1,600 MB, and the map reported a peak of 1,787 MB.

## Whole jobs

jobs.stet has the two jobs that the map is tuned for, and takes one of these as its argument.

| Job | What it does | Time | Process's peak |
|-|-|-:|-:|
| `numbers` | It adds 20 million Ints, looks up 40 million, replaces 5 million, walks the map and empties it. | 10.1 s | 368 MB |
| `words` | It counts 20 million words from a vocabulary of 3 million with `get_or_insert`, and retains the repeated ones. | 3.4 s | 101 MB |
| `words-by-str` | It does the same with `get_or_insert_by_str`. | 2.3 s | 101 MB |

## Renames

renames.stet takes a number of entries, such as 1000000. A rename takes as long as a removal and a put,
to within about 15%, with Int keys or 70-byte Texts.

## Near a ceiling

ceiling.stet has a ceiling of 200 MB. With the argument `costs`, it shows how searches get longer as
the spare slots fill, for Int keys and values.

| Slots that are full | A put takes |
|-|-:|
| Up to 97% | 0.3 µs |
| 97 to 98% | 0.4 µs |
| 98 to 99% | 1.2 µs |
| 99 to 99.5% | 4 µs |
| 99.5 to 99.8%, where refusals begin | 16 µs |
| 99.9%, where nearly every key is refused | 170 µs |

A key whose own bytes don't fit costs only a lookup. With the argument `spill`, it counts 5 million long
keys, and empties the map at each refusal. That takes 5 s, with 3 refusals, and the process's peak is
206 MB.
