// Sends a message over a link that drops some of its packets. Part of the message goes stale on the
// way, and is skipped.
import send_buffer { Piece, SendBuffer }

const message = "Gate 12. Boarding soon. Now boarding."
const packet_size = 8

// The link drops the packets with these numbers.
const dropped = [1, 2, 5]

// Puts each piece at its offset, so they can arrive in any order. A skipped offset shows as a dash.
fn receive(edit received: List<u8>, piece: Piece<u8>) {
  received.grow_to(piece.end, '?')
  match piece.content {
    :items(bytes) => received[piece.start..piece.end].copy_from(bytes)
    :skip => received[piece.start..piece.end].fill('-')
  }
}

fn describe(piece: Piece<u8>) -> Text {
  match piece.content {
    :items(bytes) => "{piece.start}..{piece.end} \"{bytes.utf8_lossy()}\""
    :skip => "{piece.start}..{piece.end} skip"
  }
}

fn main() {
  var buffer = SendBuffer<u8>.new(), received = List<u8>(), packet_number = 0, round = 1
  buffer.append(message)

  while not buffer.is_all_confirmed() {
    Console.print("round {round}")
    while buffer.next(packet_size) is some(piece) {
      if dropped.has(packet_number) {
        Console.print("  {describe(piece)} was dropped")
      } else {
        Console.print("  {describe(piece)} arrived")
        receive(edit received, piece)
        buffer.confirm(piece.start, piece.end)
      }

      packet_number += 1
    }

    // The timer has run out, so whatever is still in flight counts as lost.
    buffer.mark_lost(0, buffer.sent)

    // By now, "Boarding soon." isn't worth resending.
    if round == 1 { buffer.abandon(9, 23) }
    round += 1
  }

  Console.print("received: {received.utf8_lossy()}")
}
