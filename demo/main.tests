import system { FakeLog, FakeStdout }
import ./link { link_delay }

const usual_output = """
  time 0
    sent #0 0..8 "Gate 12."
    sent #1 8..16 " Boardin", which is dropped
    sent #2 16..24 "g soon. ", which is dropped
    sent #3 24..32 "Now boar"
  time 10
    #0 was confirmed, with a round trip of 10
    #3 was confirmed, with a round trip of 10
    numbers 1..3 were reported lost
    sent #4 8..9 " "
    sent #5 9..23 skip
    sent #6 23..24 " "
    sent #7 32..37 "ding.", which is dropped
  time 20
    #4 was confirmed
    #5 was confirmed
    #6 was confirmed
  time 40
    1 expired
    sent #8 32..37 "ding."
  time 50
    #8 was confirmed
    numbers 7..8 were reported lost
  received: Gate 12. -------------- Now boarding.

  """

test "the message arrives, apart from the stale sentence" {
  var stdout = FakeStdout.new()
  code = with Console = edit stdout, Log = FakeLog.new() { main() }
  expect code == 0 and stdout.out.utf8_lossy() == usual_output
}

data Run { printed: Text, failure: Text? }

fn run_with(window_at: fn(Int) -> Int) -> Run {
  var stdout = FakeStdout.new(), failure: Text? = none
  with Console = edit stdout {
    transfer(window_at) catch reason { failure = "{reason}" }
  }

  Run { printed: stdout.out.utf8_lossy(), failure }
}

test "the sender waits for room when its window shrinks" {
  run = run_with(time => if time < 20 { 32 } else { 4 })
  expect run.failure is none
  expect run.printed.cut_text("time 20\n").1 == """
      #4 was confirmed
      #5 was confirmed
      #6 was confirmed
    time 40
      1 expired
      sent #8 32..36 "ding"
    time 50
      #8 was confirmed
      numbers 7..8 were reported lost
      sent #9 36..37 "."
    time 60
      #9 was confirmed
    received: Gate 12. -------------- Now boarding.

    """
}

test "a closed window is a failure" {
  run = run_with(_ => 0)
  expect run.printed == "time 0\n"
  expect run.failure?.starts_with("can't finish") == true
}

test "a closed window is no failure while something is in flight, or once all is confirmed" {
  run = run_with(time => if time == 20 or time == 50 { 0 } else { 32 })
  expect run == Run { printed: usual_output, failure: none }
}

// Whether this is the whole message, in which only the stale sentence may have been skipped.
fn is_whole(received: Str) -> Bool {
  received.size == message.size and every at in 0..message.size {
    received[at] == message[at] or (stale.start <= at < stale.end and received[at] == '-')
  }
}

type Window = Int where -8 <= it <= 40

// The window takes the next value each time that the link could answer, and then stays at the last.
test "it only succeeds with the whole message, and only fails for lack of room" (
  windows: List<Window>,
  last: Window,
) {
  run = run_with(time => windows.get(time / link_delay) else last)
  received = run.printed.cut_text("received: ").1
  if run.failure is none {
    expect is_whole((try received).trim_suffix("\n"))
  } else {
    stopped_at =
      try run.printed.lines().filter_map(line => line.strip_prefix("time ")?.to_int()).last()
    expect received is none and (windows.get(stopped_at / link_delay) else last) <= 0
  }
}
