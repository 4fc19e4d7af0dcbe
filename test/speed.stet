// Checks that calls cost about as much in a large buffer as in a small one. It compares CPU times
// within one run, so it doesn't depend on how fast or how busy the machine is.
import send_buffer { Content, SendBuffer }
import unix

const rounds = 30_000
const packet_size = 1200

// A large buffer is a few times slower, for its cache misses and deeper searches. A call that went
// through all of its items or ranges would be hundreds of times slower.
const max_slowdown = 30

// Two cases have nothing to compare with. This is dozens of times what they need.
const fixed_limit = 3s

fn cpu_time() -> Duration { 1us * (unix.Process.read_clock(:thread) / 1000) }

type Stopwatch { start: Duration, limit: Duration }

fn Stopwatch.new(limit: Duration) -> Stopwatch { Stopwatch { start: cpu_time(), limit } }

fn Stopwatch.elapsed(self) -> Duration { cpu_time() - @start }

// A case stops early once this is true. Reading the clock is slow, so it only asks now and then.
fn Stopwatch.is_past_limit(self) -> Bool { @elapsed() > @limit }

// Returns how long all the rounds took. It stops early once they've taken longer than the limit.
fn time<E>(limit: Duration, run_round: fn() fails E) -> Duration fails E {
  watch = Stopwatch.new(limit)
  for round in 0..rounds {
    run_round()
    if round % 100 == 0 and watch.is_past_limit() { break }
  }

  watch.elapsed()
}

// Each round sends a packet twice, and confirms the oldest one.
fn steady_stream(window: Size, limit: Duration) -> Duration {
  packet = List.filled(packet_size, u8('x'))
  var buffer = SendBuffer<u8>.new()
  buffer.append(packet.repeat(window))
  _ = buffer.next(window * packet_size)

  time(limit, () => {
    buffer.append(packet)
    piece = buffer.next(packet_size) else panic("the new packet wasn't offered")
    buffer.mark_lost(piece.start, piece.end)
    _ = buffer.next(packet_size)
    buffer.confirm(buffer.front(), buffer.front() + packet_size)
  })
}

// Every other offset is confirmed. The rest are lost in the first third of the stream, abandoned in
// the second and in flight in the last. Each round's calls change one range at most, however many
// they span.
fn fragmented_stream(ranges: Size, limit: Duration) -> Duration {
  third = 2 * ranges
  var buffer = SendBuffer<u8>.new()
  buffer.append(List.filled(3 * third, u8('x')))
  _ = buffer.next(3 * third)
  buffer.mark_lost(0, third)
  buffer.abandon(third, 2 * third)
  for offset in 0..buffer.end() by 2 { buffer.confirm(offset, offset + 1) }

  time(limit, () => {
    _ = buffer.next(packet_size)
    buffer.mark_lost(0, 2 * third)
    buffer.abandon(third, 2 * third)
    buffer.confirm(buffer.end() - 2, buffer.end() - 1)
    if buffer.state(buffer.end() - 1) != :in_flight or buffer.is_all_confirmed() {
      panic("the last offset should still be in flight")
    }
  })
}

// The first third of the stream is confirmed, and so is every other offset after it. The rest are
// skips, which are in flight in the second third and waiting in the last. Each round offers one and
// loses it, and confirms the first third again, as a cumulative report does.
fn skipped_stream(ranges: Size, limit: Duration) -> Duration {
  third = 2 * ranges
  var buffer = SendBuffer<u8>.new()
  buffer.append(List.filled(3 * third, u8('x')))
  buffer.abandon(0, 3 * third)
  _ = buffer.next(0)
  buffer.confirm(0, third)
  for offset in third..buffer.end() by 2 { buffer.confirm(offset, offset + 1) }
  buffer.mark_lost(2 * third, 3 * third)

  time(limit, () => {
    skip = buffer.next(0) else panic("no skip was offered")
    buffer.mark_lost(skip.start, skip.end)
    buffer.confirm(0, third)
    if buffer.backlog() != 2 * third - 1 { panic("the skips should still be in the backlog") }
  })
}

// Each packet is a transmission of its own. Each round sends one, expires and resends the oldest,
// repeats a loss report for every earlier number, and confirms the resend.
fn timed_stream(window: Size, limit: Duration) -> Duration {
  var buffer = SendBuffer<u8>.new()
  for _ in 0..window { send_one(edit buffer) }

  time(limit, () => {
    send_one(edit buffer)
    oldest = buffer.oldest() else panic("nothing is outstanding")
    if buffer.expire(buffer.now - oldest.time) != 1 { panic("just the oldest should expire") }
    resend = buffer.next(1) else panic("the expired item wasn't offered")
    buffer.mark_numbers_lost(0, oldest.number + 1)
    buffer.confirm(0, resend.end)
    if buffer.items_in_flight() != window { panic("the window should be full") }
  })
}

fn send_one(edit buffer: SendBuffer<u8>) {
  buffer.set_time(buffer.now + 1)
  buffer.append("x")
  _ = buffer.next(1)
}

// Each round loses a wide transmission that later ones have taken over, apart from its two ends.
// That mustn't visit the ones in between.
fn overtaken_transmissions(count: Size, limit: Duration) -> Duration {
  var buffer = SendBuffer<u8>.new()
  buffer.append(List.filled(count + 2 * rounds, u8('x')))
  _ = buffer.next(buffer.end())
  for depth in 1..=rounds {
    buffer.mark_lost(depth, buffer.end() - depth)
    if depth < rounds { _ = buffer.next(buffer.end()) }
  }

  while buffer.next(1) is not none {}

  var number = rounds
  time(limit, () => {
    before = buffer.items_in_flight()
    buffer.mark_numbers_lost(number - 1, number)
    if buffer.items_in_flight() != before - 2 { panic("just the two ends should be lost") }
    number -= 1
  })
}

// Each skip is a transmission of its own, and no call here changes any of them.
fn separate_skips(count: Size, limit: Duration) -> Duration {
  var buffer = SendBuffer<u8>.new()
  for offset in 0..count {
    buffer.append("x")
    buffer.abandon(offset, offset + 1)
    _ = buffer.next(0)
  }

  time(limit, () => {
    buffer.abandon(0, count)
    buffer.set_time(buffer.now + 1)
    if buffer.expire(rounds + 1) != 0 or buffer.oldest()?.number != 0 {
      panic("the skips should still be outstanding")
    }
  })
}

// Every other offset is abandoned. Each round corrects an item in the middle of the stream, and is
// refused for one that's next to it.
fn corrected_stream(ranges: Size, limit: Duration) -> Duration {
  var buffer = SendBuffer<u8>.new()
  buffer.append(List.filled(2 * ranges, u8('x')))
  for offset in 0..buffer.end() by 2 { buffer.abandon(offset, offset + 1) }

  time(limit, () => {
    buffer.correct(ranges + 1, "y")
    buffer.correct(ranges + 1, "yz") catch :abandoned { return }
    panic("an abandoned item was corrected")
  })
}

// Corrects every other item, one at a time, and then reads them all back.
fn many_corrections(count: Size, watch: Stopwatch) -> Duration {
  var buffer = SendBuffer<u8>.new(), pieces = 0
  buffer.append(List.filled(count, u8('a')))
  for offset in 0..count by 2 {
    buffer.correct(offset, "b")
    if offset % 10_000 == 0 and watch.is_past_limit() { return watch.elapsed() }
  }

  elapsed = watch.elapsed()
  expected: Content<u8> = :items("ba".repeat(500).into_bytes())
  while buffer.next(1000) is some(piece) and piece.content == expected { pieces += 1 }
  if pieces != count / 1000 or buffer.sent != count { panic("the corrections should all be sent") }
  elapsed
}

// Sends this many pieces, and expires them one at a time.
fn many_expiries(count: Size, watch: Stopwatch) -> Duration {
  var buffer = SendBuffer<u8>.new()
  buffer.append(List.filled(count, u8('x')))
  for n in 0..count {
    buffer.set_time(n)
    _ = buffer.next(1)
  }

  for n in 0..count {
    buffer.set_time(count + n)
    if buffer.expire(count) != 1 { panic("just #{n} should expire") }
    buffer.mark_numbers_lost(0, n)
    if buffer.items_in_flight() != count - n - 1 { panic("the stale report should change nothing") }
    expected = if n + 1 < count { n + 1 } else { none }
    if buffer.oldest()?.number != expected { panic("the wrong one is oldest after #{n}") }
    if n % 100 == 0 and watch.is_past_limit() { break }
  }

  watch.elapsed()
}

fn report(name: Str, elapsed: Duration, limit: Duration) -> Bool {
  Console.print("{name}: {elapsed}, where the limit is {limit}")
  elapsed <= limit
}

fn scales<E>(name: Str, large_size: Size, run: fn(Size, Duration) -> Duration fails E) -> Bool
    fails E {
  small = run(10, forever)
  limit = small * max_slowdown
  report("{large_size} {name}, against {small} with 10", run(large_size, limit), limit)
}

fn finishes_in_time<E>(name: Str, size: Size, run: fn(Size, Stopwatch) -> Duration fails E) -> Bool
    fails E {
  report("{size} {name}", run(size, Stopwatch.new(fixed_limit)), fixed_limit)
}

fn main() -> u8 {
  passed = [
    scales("packets in flight", 20_000, steady_stream),
    scales("ranges in each state", 200_000, fragmented_stream),
    scales("skips in each state", 200_000, skipped_stream),
    scales("transmissions", 200_000, timed_stream),
    scales("later transmissions", 200_000, overtaken_transmissions),
    scales("skips in flight", 200_000, separate_skips),
    scales("corrected ranges", 200_000, corrected_stream),
    finishes_in_time("items, half of them corrected", 10_000_000, many_corrections),
    finishes_in_time("pieces that expire", 200_000, many_expiries),
  ]

  if passed.has(false) { 1 } else { 0 }
}
