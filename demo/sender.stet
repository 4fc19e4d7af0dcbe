// The sender, which is the part of the demo to copy. Put your own socket and clock in Link's place.
// It keeps no table of packets, since the buffer numbers and times them.
import send_buffer { SendBuffer }
import ./link { Link }
import ./receiver { Answer }

const packet_size = 8

// The demo's round trip never changes. If yours can, double the timeout at each expiry, as the
// README describes.
const timeout = 30

// From this time on, the offsets start..end aren't worth sending.
pub data Stale { time: Int, start: Int, end: Int }

pub type WindowClosed {}

WindowClosed is Shown {
  fn text(self) -> LogLine {
    "can't finish: nothing is in flight, and the window has no room for the rest"
  }
}

// Sends the whole message. The window is how many items may be in flight, and it may change with
// the time, as congestion control or the peer decides.
pub fn send_message(edit link: Link, message: [u8], stale: Stale, window_at: fn(Int) -> Int) {
  var buffer = SendBuffer<u8>.new()
  buffer.append(message)
  loop {
    buffer.set_time(link.now)
    Console.print("time {buffer.now}")
    while link.take_answer() is some(answer) { report(edit buffer, answer) }

    expired = buffer.expire(timeout)
    if expired > 0 { Console.print("  {expired} expired") }
    if buffer.now >= stale.time { buffer.abandon(stale.start, stale.end) }
    transmit(edit buffer, edit link, window_at(buffer.now))
    if buffer.is_all_confirmed() { return }

    // With nothing in flight, there's no answer or timer to wait for. If your peer can announce a
    // new window, wait for that here instead.
    oldest = buffer.oldest() else fail WindowClosed {}
    link.wait(oldest.time + timeout)
  }
}

// Tells the buffer what the receiver has, and what it missed.
fn report(edit buffer: SendBuffer<u8>, answer: Answer) {
  if buffer.confirm(answer.start, answer.end) is some(round_trip) {
    Console.print("  #{answer.number} was confirmed, with a round trip of {round_trip}")
  } else {
    Console.print("  #{answer.number} was confirmed")
  }

  if answer.expected_number < answer.number {
    Console.print("  numbers {answer.expected_number}..{answer.number} were reported lost")
    buffer.mark_numbers_lost(answer.expected_number, answer.number)
  }
}

// Sends what's waiting, while the window has room.
fn transmit(edit buffer: SendBuffer<u8>, edit link: Link, window: Int) {
  while buffer.next(min(packet_size, window - buffer.items_in_flight())) is some(piece) {
    link.send(piece)
  }
}
