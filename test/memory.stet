// Checks the memory that the process really holds, since no claim can see a list's spare room.
import runtime
import send_buffer { SendBuffer }
import tasks

const megabyte = 1 << 20
const packet_size = 1200

// Each case passes 256 MB or more through its buffers, and needs under 16 MB at any one time.
const max_memory = 64 * megabyte

fn is_within_limit(name: Str) -> Bool {
  _ = tasks.sleep(50ms)  // The runtime samples its memory every 10 ms.
  memory = runtime.read(:memory) else panic("a native program knows its memory")
  Console.print("{name}: {memory / megabyte} MB, where the limit is {max_memory / megabyte} MB")
  memory <= max_memory
}

// Many connections each have a burst of 4 MB, and then stay open with a few bytes unconfirmed.
// Each report covers half of what's left.
fn bursts_are_given_back(is_abandoned: Bool) -> Bool {
  burst = List.filled(4 * megabyte, u8('x'))
  var buffers = List.filled_by(64, _ => SendBuffer<u8>.new())
  for edit buffer in buffers {
    buffer.append(burst)
    while buffer.end() - buffer.front() > packet_size {
      start = buffer.front()
      size = (buffer.end() - start) / 2
      if is_abandoned {
        buffer.abandon(start, start + size)
      } else {
        _ = buffer.next(size)
        buffer.confirm(start, start + size)
      }
    }
  }

  // The buffers are used after the measurement, so that they can't be dropped before it.
  is_within_limit(if is_abandoned { "abandoned bursts" } else { "confirmed bursts" })
    and buffers.all(buffer => buffer.front() < buffer.end())
}

// Items that own memory have to be dropped, and not only moved out of the block.
fn long_stream_of_texts_is_freed() -> Bool {
  packet = "x".repeat(packet_size)
  var buffer = SendBuffer<Text>.new()
  for offset in 0..250_000 {
    buffer.append([packet])
    _ = buffer.next(1)
    if offset >= 1000 { buffer.confirm(offset - 1000, offset - 999) }
  }

  is_within_limit("a long stream of texts") and buffer.end() - buffer.front() == 1000
}

fn main() -> u8 {
  confirmed = bursts_are_given_back(is_abandoned: false)
  abandoned = bursts_are_given_back(is_abandoned: true)
  texts = long_stream_of_texts_is_freed()
  if confirmed and abandoned and texts { 0 } else { 1 }
}
