import system { FakeLog, FakeStdout }

test "the demo's first line grows in place, then moves, and outlasts a refusal" {
  var stdout = FakeStdout.new()
  code = with Console = edit stdout, Log = FakeLog.new() { main() }
  expect code == 0

  printed = stdout.out.utf8_lossy()
  expect printed.contains("at 264: Dear Ann and Cy,\n")
  expect printed.contains("Refused: no room for a line of 70008 bytes\n")
  expect printed.count("at 316: Dear Ann and Cy and all the cousins too,\n") == 2
}
