import system { FakeLog, FakeStdout }

test "the message arrives, apart from the stale sentence" {
  var stdout = FakeStdout.new()
  code = with Console = edit stdout, Log = FakeLog.new() { main() }
  expect code == 0
  expect stdout.out.utf8_lossy().ends_with("received: Gate 12. -------------- Now boarding.\n")
}
