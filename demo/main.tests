import system { FakeLog, FakeStdout }

test "the demo settles, oscillates, settles again, and has its links fail" {
  var stdout = FakeStdout.new()
  code = with Console = edit stdout, Log = FakeLog.new() { main() }
  printed = stdout.out.utf8_lossy()
  expect code == 0 and printed.count("Settled after") == 4
  expect printed.contains("Links down: ash - hub") and printed.contains("Tried 7 links.")
  expect printed.contains("A replay ends where it began: true")
}
