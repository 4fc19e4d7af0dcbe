// Checks that calls cost about as much in a large buffer as in a small one. It compares CPU times
// within one run, so it doesn't depend on how fast or how busy the machine is.
import send_buffer { SendBuffer }
import unix

const rounds = 30_000
const packet_size = 1200

// A large buffer is a few times slower, for its cache misses and deeper searches. A call that went
// through all of its items or ranges would be hundreds of times slower.
const max_slowdown = 30

fn cpu_time() -> Duration { 1us * (unix.Process.read_clock(:thread) / 1000) }

// Returns how long all the rounds took. It stops early once they've taken longer than the limit.
fn time<E>(limit: Duration, run_round: fn() fails E) -> Duration fails E {
  start = cpu_time()
  for round in 0..rounds {
    run_round()
    if round % 100 == 0 and cpu_time() - start > limit { break }
  }

  cpu_time() - start
}

// Each round sends a packet twice, and confirms the oldest one.
fn steady_stream(window: Size, limit: Duration) -> Duration {
  packet = List.filled(packet_size, u8('x'))
  var buffer = SendBuffer<u8>.new()
  buffer.append(packet.repeat(window))
  _ = buffer.next(window * packet_size)

  time(limit, () => {
    buffer.append(packet)
    piece = buffer.next(packet_size) else panic("the new packet wasn't offered")
    buffer.mark_lost(piece.start, piece.end)
    _ = buffer.next(packet_size)
    buffer.confirm(buffer.front(), buffer.front() + packet_size)
  })
}

// Every other offset is confirmed. The rest are lost in the first third of the stream, abandoned in
// the second and in flight in the last. Each round's calls change one range at most, however many
// they span.
fn fragmented_stream(ranges: Size, limit: Duration) -> Duration {
  third = 2 * ranges
  var buffer = SendBuffer<u8>.new()
  buffer.append(List.filled(3 * third, u8('x')))
  _ = buffer.next(3 * third)
  buffer.mark_lost(0, third)
  buffer.abandon(third, 2 * third)
  for offset in 0..buffer.end() by 2 { buffer.confirm(offset, offset + 1) }

  time(limit, () => {
    _ = buffer.next(packet_size)
    buffer.mark_lost(0, 2 * third)
    buffer.abandon(third, 2 * third)
    buffer.confirm(buffer.end() - 2, buffer.end() - 1)
    if buffer.state(buffer.end() - 1) != :in_flight or buffer.is_all_confirmed() {
      panic("the last offset should still be in flight")
    }
  })
}

// The first third of the stream is confirmed, and so is every other offset after it. The rest are
// skips, which are in flight in the second third and waiting in the last. Each round offers one and
// loses it, and confirms the first third again, as a cumulative report does.
fn skipped_stream(ranges: Size, limit: Duration) -> Duration {
  third = 2 * ranges
  var buffer = SendBuffer<u8>.new()
  buffer.append(List.filled(3 * third, u8('x')))
  buffer.abandon(0, 3 * third)
  _ = buffer.next(0)
  buffer.confirm(0, third)
  for offset in third..buffer.end() by 2 { buffer.confirm(offset, offset + 1) }
  buffer.mark_lost(2 * third, 3 * third)

  time(limit, () => {
    skip = buffer.next(0) else panic("no skip was offered")
    buffer.mark_lost(skip.start, skip.end)
    buffer.confirm(0, third)
    if buffer.backlog() != 2 * third - 1 { panic("the skips should still be in the backlog") }
  })
}

fn scales<E>(name: Str, large_size: Size, run: fn(Size, Duration) -> Duration fails E) -> Bool
    fails E {
  small = run(10, forever)
  limit = small * max_slowdown
  large = run(large_size, limit)
  Console.print("{name}: {small} with 10 and {large} with {large_size}, where the limit is {limit}")
  large <= limit
}

fn main() -> u8 {
  steady = scales("packets in flight", 20_000, (size, limit) => steady_stream(size, limit))
  fragmented =
    scales("ranges in each state", 200_000, (size, limit) => fragmented_stream(size, limit))
  skipped = scales("skips in each state", 200_000, (size, limit) => skipped_stream(size, limit))
  if steady and fragmented and skipped { 0 } else { 1 }
}
