// Counts the visits that a random walk pays to each cell of a grid, and shows how closely the map's
// memory follows its entries, on the way up and on the way down.
import random
import slivers { Options, SliverMap }

type Cell = (i32, i32)

const moves: List<Cell> = [(1, 0), (-1, 0), (0, 1), (0, -1)]

fn main() {
  var visits = SliverMap<Cell, u32>.new(Options { spare_percent: 5 })
  var rng = random.new(1), cell: Cell = (0, 0)
  for step in 1..=400_000 {
    (across, down) = moves[rng.below(moves.size)]
    cell = (cell.0 + across, cell.1 + down)
    visits.get_or_insert(cell, 0) += 1
    if step % 100_000 == 0 { report("after {step.with_commas()} steps", visits) }
  }

  visits.retain((_, edit count) => count >= 10)
  report("with 10 visits or more", visits)
  Console.print("It grew ahead of its target {visits.early_growths.with_noun("time", "times")}.")
}

fn report(label: Str, visits: SliverMap<Cell, u32>) {
  memory = visits.memory()
  counts = "{visits.size.with_commas()} cells in {memory.slots.with_commas()} slots"
  Console.print("{label}: {counts}, {memory.bytes / 1000} kB (peak {memory.peak_bytes / 1000} kB)")
}
