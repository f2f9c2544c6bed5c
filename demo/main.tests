import system { FakeLog, FakeStdout }

test "the demo settles, oscillates, and settles again" {
  var stdout = FakeStdout.new()
  code = with Console = edit stdout, Log = FakeLog.new() { main() }
  printed = stdout.out.utf8_lossy()
  expect code == 0 and printed.count("Settled after") == 2
  expect printed.contains("A replay ends where it began: true")
}
