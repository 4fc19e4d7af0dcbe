// Sends a message over a link that drops some of its packets. Part of the message goes stale on the
// way, and is skipped. The sender keeps no table of packets, since the buffer numbers and times
// them.
import send_buffer { Piece, SendBuffer }

const message = "Gate 12. Boarding soon. Now boarding."
const packet_size = 8
const window = 32  // This many items may be in flight.
const timeout = 30
const stale_at = 10

// The link drops the packets with these numbers, and the rest are answered after its delay.
const dropped = [1, 2, 7]
const link_delay = 10

data Packet { piece: Piece<u8>, answered_at: Int }

type WindowClosed {}

WindowClosed is Shown {
  fn text(self) -> LogLine {
    "can't finish: nothing is in flight, and the window has no room for the rest"
  }
}

// Puts each piece at its offset, so they can arrive in any order. A skipped offset shows as a dash.
fn receive(edit received: List<u8>, piece: Piece<u8>) {
  received.grow_to(piece.end, '?')
  match piece.content {
    :items(bytes) => received[piece.start..piece.end].copy_from(bytes)
    :skip => received[piece.start..piece.end].fill('-')
  }
}

fn describe(piece: Piece<u8>) -> Text {
  match piece.content {
    :items(bytes) => "{piece.start}..{piece.end} \"{bytes.utf8_lossy()}\""
    :skip => "{piece.start}..{piece.end} skip"
  }
}

// Sends what's waiting, while the window has room. What arrives is added to the link.
fn transmit(edit buffer: SendBuffer<u8>, edit link: Deque<Packet>, window_now: Int) {
  while buffer.next(min(packet_size, window_now - buffer.items_in_flight())) is some(piece) {
    if dropped.has(piece.number) {
      Console.print("  sent #{piece.number} {describe(piece)}, which is dropped")
    } else {
      Console.print("  sent #{piece.number} {describe(piece)}")
      link.push_back(Packet { piece, answered_at: buffer.now + link_delay })
    }
  }
}

// Sends the whole message. The window may change with the time, as congestion control or the peer
// decides.
fn transfer(window_at: fn(Int) -> Int) {
  var buffer = SendBuffer<u8>.new(), link = Deque<Packet>()
  var received = List<u8>(), expected_number = 0
  buffer.append(message)
  Console.print("time 0")
  transmit(edit buffer, edit link, window_at(buffer.now))

  while not buffer.is_all_confirmed() {
    // With nothing in flight, there's no answer or timer to wait for. If your peer can announce a
    // new window, wait for that here instead.
    oldest = buffer.oldest() else fail WindowClosed {}

    // The sender sleeps until an answer comes, or its one timer runs out.
    deadline = oldest.time + timeout
    buffer.set_time(min(deadline, link.first()?.answered_at else deadline))
    Console.print("time {buffer.now}")

    while link.first()?.answered_at == buffer.now and link.pop_front() is some(packet) {
      piece = packet.piece
      receive(edit received, piece)
      if buffer.confirm(piece.start, piece.end) is some(round_trip) {
        Console.print("  #{piece.number} was confirmed, with a round trip of {round_trip}")
      } else {
        Console.print("  #{piece.number} was confirmed")
      }

      // The receiver also reports any gap in the numbers.
      if piece.number > expected_number {
        Console.print("  numbers {expected_number}..{piece.number} were reported lost")
        buffer.mark_numbers_lost(expected_number, piece.number)
      }

      expected_number = piece.number + 1
    }

    expired = buffer.expire(timeout)
    if expired > 0 { Console.print("  {expired} expired") }

    // By now, "Boarding soon." isn't worth resending.
    if buffer.now >= stale_at { buffer.abandon(9, 23) }
    transmit(edit buffer, edit link, window_at(buffer.now))
  }

  Console.print("received: {received.utf8_lossy()}")
}

fn main() { transfer(_ => window) }
