// Checks the memory that the process really holds, since no claim can see a list's spare room.
import runtime
import send_buffer { SendBuffer }
import tasks

const megabyte = 1 << 20
const packet_size = 1200

// Each case needs under 16 MB at any one time, and would take 128 MB or more if it leaked.
const max_memory = 64 * megabyte

fn memory_in_use() -> Int {
  _ = tasks.sleep(50ms)  // The runtime samples its memory every 10 ms.
  runtime.read(:memory) else panic("a native program knows its memory")
}

fn is_within_limit(name: Str) -> Bool {
  memory = memory_in_use()
  Console.print("{name}: {memory / megabyte} MB, where the limit is {max_memory / megabyte} MB")
  memory <= max_memory
}

// Many connections each have a burst of 4 MB, and then stay open with a few bytes unconfirmed.
// Each report covers half of what's left.
fn bursts_are_given_back(is_abandoned: Bool) -> Bool {
  burst = List.filled(4 * megabyte, u8('x'))
  var buffers = List.filled_by(64, _ => SendBuffer<u8>.new())
  for edit buffer in buffers {
    buffer.append(burst)
    while buffer.end() - buffer.front() > packet_size {
      start = buffer.front()
      size = (buffer.end() - start) / 2
      if is_abandoned {
        buffer.abandon(start, start + size)
      } else {
        _ = buffer.next(size)
        buffer.confirm(start, start + size)
      }
    }
  }

  // The buffers are used after the measurement, so that they can't be dropped before it.
  is_within_limit(if is_abandoned { "abandoned bursts" } else { "confirmed bursts" })
    and buffers.all(buffer => buffer.front() < buffer.end())
}

// Items that own memory have to be dropped, and not only moved out of the block.
fn long_stream_of_texts_is_freed() -> Bool {
  packet = "x".repeat(packet_size)
  var buffer = SendBuffer<Text>.new()
  for offset in 0..250_000 {
    buffer.append([packet])
    _ = buffer.next(1)
    if offset >= 1000 { buffer.confirm(offset - 1000, offset - 999) }
  }

  is_within_limit("a long stream of texts") and buffer.end() - buffer.front() == 1000
}

// A live stream abandons each packet once it's stale, and appends within the README's limit. Its
// peer confirms every other byte, and never a skip.
fn limit_holds_when_skips_are_ignored() -> Bool {
  packet = List.filled(packet_size, u8('x'))
  var buffer = SendBuffer<u8>.new()
  for _ in 0..15_000 {
    if buffer.backlog() >= 100 * packet_size { break }
    start = buffer.end()
    buffer.append(packet)
    while buffer.next(packet_size) is not none {}
    for offset in start..buffer.end() by 2 { buffer.confirm(offset, offset + 1) }
    buffer.abandon(start, buffer.end())
  }

  is_within_limit("skips that are never confirmed") and buffer.end() >= 100 * packet_size
}

// The first transmission stays outstanding while five million others come and go. Keeping a single
// byte for each would pass the limit.
fn long_outage_takes_no_memory() -> Bool {
  var buffer = SendBuffer<u8>.new(), early = 0, last_number = 0
  buffer.append("ab")
  _ = buffer.next(1)
  for round in 0..5_000_000 {
    if round == 1000 { early = memory_in_use() }
    piece = buffer.next(1) else panic("the lost item wasn't offered")
    buffer.mark_numbers_lost(piece.number, piece.number + 1)
    last_number = piece.number
  }

  growth = memory_in_use() - early
  Console.print("a long outage: {growth} more bytes, where the limit is {megabyte}")
  growth <= megabyte and last_number == 5_000_000 and buffer.oldest()?.number == 0
}

// Keeping a single byte for each of five million corrections would pass the limit.
fn corrections_take_no_memory() -> Bool {
  packet = List.filled(1000, u8('a'))
  var buffer = SendBuffer<u8>.new()
  for _ in 0..10_000 { buffer.append(packet) }
  before = memory_in_use()
  for offset in 0..buffer.end() by 2 { buffer.correct(offset, "b") }

  growth = memory_in_use() - before
  Console.print("many corrections: {growth} more bytes, where the limit is {megabyte}")
  growth <= megabyte and buffer.next(2)?.content == :items(['b', 'a'])
}

// An item that owns memory has to be dropped when a correction takes its place.
fn corrected_texts_are_freed() -> Bool {
  reading = "x".repeat(packet_size)
  var buffer = SendBuffer<Text>.new()
  buffer.append([reading])
  for _ in 0..250_000 { buffer.correct(0, [reading]) }

  is_within_limit("a text that's corrected often") and buffer.next(1)?.content == :items([reading])
}

fn main() -> u8 {
  passed = [
    // These two go first, since memory that the others had freed could hide their growth.
    long_outage_takes_no_memory(),
    corrections_take_no_memory(),
    bursts_are_given_back(is_abandoned: false),
    bursts_are_given_back(is_abandoned: true),
    long_stream_of_texts_is_freed(),
    limit_holds_when_skips_are_ignored(),
    corrected_texts_are_freed(),
  ]

  if passed.has(false) { 1 } else { 0 }
}
