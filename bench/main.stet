// Times the buffer on a long stream, and on one that's broken into a million ranges.
import random
import send_buffer { SendBuffer }

// Sends 12 GB with a window of packets in flight, and loses one packet in 100. Returns how many
// pieces that took.
fn long_stream(window: Size) -> Int {
  packet = List.filled(1200, u8('x'))
  var buffer = SendBuffer<u8>.new(), flying = Deque<(Int, Int)>(), rng = random.new(1), pieces = 0
  loop {
    if buffer.end() < 12_000_000_000 and buffer.sent == buffer.end() { buffer.append(packet) }
    if buffer.next(packet.size) is some(piece) {
      flying.push_back((piece.start, piece.end))
      pieces += 1
      if flying.size < window { continue }
    }

    (start, end) = flying.pop_front() else break
    if rng.below(100) == 0 { buffer.mark_lost(start, end) } else { buffer.confirm(start, end) }
  }

  if not buffer.is_all_confirmed() { panic("the stream stalled") }
  pieces
}

// Confirms every other item in a random order, with a loss report for the whole stream after each.
// Then resends the rest. Returns how many pieces that took.
fn fragmented(ranges: Size) -> Int {
  var buffer = SendBuffer<u8>.new(), rng = random.new(1), pieces = 0
  buffer.append(List.filled(2 * ranges, u8('x')))
  _ = buffer.next(2 * ranges)

  var offsets = List.filled_by(ranges, i => 2 * i)
  rng.shuffle(edit offsets)
  for offset in offsets {
    buffer.confirm(offset, offset + 1)
    buffer.mark_lost(0, buffer.end())
  }

  while buffer.next(1200) is some(piece) {
    buffer.confirm(0, piece.end)
    pieces += 1
  }

  if not buffer.is_all_confirmed() { panic("the stream stalled") }
  pieces
}

fn time<E>(name: Str, run: fn() -> Int fails E) fails E {
  start = Clock.monotonic()
  pieces = run()
  elapsed = Clock.monotonic() - start
  Console.print("{name}: {pieces} pieces in {elapsed}, {elapsed.micros() * 1000 / pieces} ns each")
}

fn main() {
  time("12 GB, 100 packets in flight", () => long_stream(100))
  time("12 GB, 10,000 packets in flight", () => long_stream(10_000))
  time("a million ranges", () => fragmented(1_000_000))
}
