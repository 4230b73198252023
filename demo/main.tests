import system { FakeLog, FakeStdout }

test "the demo's memory follows its entries up and down" {
  var stdout = FakeStdout.new()
  code = with Console = edit stdout, Log = FakeLog.new() { main() }
  lines = stdout.out.utf8_lossy().lines().map(line => copy line)
  expect code == 0 and lines.size == 6
  expect lines[3] == "after 400,000 steps: 88,704 cells in 92,928 slots, 1232 kB (peak 1236 kB)"
  expect lines[4] == "with 10 visits or more: 9,552 cells in 10,048 slots, 155 kB (peak 1236 kB)"
  expect lines[5] == "It grew ahead of its target 0 times."
}
