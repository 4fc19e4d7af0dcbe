import system { FakeLog, FakeStdout }

test "the message arrives, apart from the stale sentence" {
  var stdout = FakeStdout.new()
  code = with Console = edit stdout, Log = FakeLog.new() { main() }
  expect code == 0
  printed = stdout.out.utf8_lossy()
  expect printed.contains("#3 was confirmed, with a round trip of 10\n  numbers 1..3 were reported")
  expect printed.contains("time 40\n  1 expired\n  sent #8 32..37")
  expect printed.ends_with("received: Gate 12. -------------- Now boarding.\n")
}
