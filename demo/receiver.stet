// The far end of the link, which puts the message together and answers each piece.
import send_buffer { Piece }

// Confirms a piece by its number and offsets. If `expected_number` is lower than `number`, the
// pieces from that one up to this one never arrived.
pub data Answer { number: Int, start: Int, end: Int, expected_number: Int }

pub type Receiver { pub readonly message: List<u8> = [], expected_number: Int = 0 }

pub fn Receiver.new() -> Receiver { Receiver {} }

// Puts each piece at its offset, so they can arrive in any order. A skipped offset shows as a dash.
pub fn Receiver.receive(edit self, piece: Piece<u8>) -> Answer {
  @message.grow_to(piece.end, '?')
  match piece.content {
    :items(bytes) => @message[piece.start..piece.end].copy_from(bytes)
    :skip => @message[piece.start..piece.end].fill('-')
  }

  expected_number = replace(edit @expected_number, piece.number + 1)
  Answer { number: piece.number, start: piece.start, end: piece.end, expected_number }
}
