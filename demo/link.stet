// Stands in for a socket and a clock. It carries pieces to the receiver, and brings back answers.
import send_buffer { Piece }
import ./receiver { Answer, Receiver }

// The link drops the packets with these numbers, and the rest are answered after its delay.
const dropped = [1, 2, 7]
pub const link_delay = 10

data Packet { piece: Piece<u8>, answered_at: Int }

pub type Link {
  pub readonly now: Int = 0,
  pub readonly receiver: Receiver = Receiver.new(),
  packets: Deque<Packet> = Deque(),
}

pub fn Link.new() -> Link { Link {} }

pub fn Link.send(edit self, piece: Piece<u8>) {
  if dropped.has(piece.number) {
    Console.print("  sent {describe(piece)}, which is dropped")
  } else {
    Console.print("  sent {describe(piece)}")
    @packets.push_back(Packet { piece, answered_at: @now + link_delay })
  }
}

// Lets time pass until an answer comes, or else until the deadline.
pub fn Link.wait(edit self, deadline: Int) {
  @now = min(deadline, @packets.first()?.answered_at else deadline)
}

// Returns an answer that has come by now, if there is one.
pub fn Link.take_answer(edit self) -> Answer? {
  if @packets.first()?.answered_at != @now { return none }
  packet = try @packets.pop_front()
  @receiver.receive(packet.piece)
}

fn describe(piece: Piece<u8>) -> Text {
  match piece.content {
    :items(bytes) => "#{piece.number} {piece.start}..{piece.end} \"{bytes.utf8_lossy()}\""
    :skip => "#{piece.number} {piece.start}..{piece.end} skip"
  }
}
