import system { FakeLog, FakeStdout }

const usual_output = """
  time 0
    sent #0 0..8 "Gate 12."
    sent #1 8..16 " Boardin", which is dropped
    sent #2 16..24 "g soon. ", which is dropped
    sent #3 24..32 "Now boar"
  time 10
    #0 was confirmed, with a round trip of 10
    #3 was confirmed, with a round trip of 10
    numbers 1..3 were reported lost
    sent #4 8..9 " "
    sent #5 9..23 skip
    sent #6 23..24 " "
    sent #7 32..37 "ding.", which is dropped
  time 20
    #4 was confirmed
    #5 was confirmed
    #6 was confirmed
  time 40
    1 expired
    sent #8 32..37 "ding."
  time 50
    #8 was confirmed
    numbers 7..8 were reported lost
  received: Gate 12. -------------- Now boarding.

  """

test "the message arrives, apart from the stale sentence" {
  var stdout = FakeStdout.new()
  code = with Console = edit stdout, Log = FakeLog.new() { main() }
  expect code == 0 and stdout.out.utf8_lossy() == usual_output
}

data Run { printed: Text, failure: Text? }

fn run_with(window_at: fn(Int) -> Int) -> Run {
  var stdout = FakeStdout.new(), failure: Text? = none
  with Console = edit stdout {
    transfer(window_at) catch reason { failure = "{reason}" }
  }

  Run { printed: stdout.out.utf8_lossy(), failure }
}

test "the sender waits for room when its window shrinks" {
  run = run_with(time => if time < 20 { 32 } else { 4 })
  expect run.failure is none
  expect run.printed.cut_text("time 20\n").1 == """
      #4 was confirmed
      #5 was confirmed
      #6 was confirmed
    time 40
      1 expired
      sent #8 32..36 "ding"
    time 50
      #8 was confirmed
      numbers 7..8 were reported lost
      sent #9 36..37 "."
    time 60
      #9 was confirmed
    received: Gate 12. -------------- Now boarding.

    """
}

test "a closed window is a failure" {
  run = run_with(_ => 0)
  expect run.printed == "time 0\n"
  expect run.failure?.starts_with("can't finish") == true
}
