// An outgoing stream that keeps each item until the receiver confirms it, and picks what to
// transmit next.
//
// Items are addressed by offset, from 0. Every range includes its start and excludes its end.

pub module

import ./private/range_set { RangeSet }
import ./private/storage { Storage }

pub type State =
  | unsent          // It has never been offered.
  | in_flight       // It has been offered, and there's no news of it.
  | lost            // It was reported lost, and is waiting to be offered again.
  | abandoned       // Its item was given up, and a skip is waiting to be offered.
  | skip_in_flight  // Its skip has been offered, and there's no news of it.
  | confirmed       // The receiver has its item or its skip. This is final.

// What to transmit for the offsets start..end, of which there's at least one. It has its own copy
// of the items, so it can be queued or kept while the buffer changes.
pub data Piece<Item: Owned + Copy> { start: Int, end: Int, content: Content<Item> }

// A skip tells the receiver to stop waiting for the piece's offsets. Report it as confirmed or lost
// like any other piece.
pub type Content<Item: Owned + Copy> = items(List<Item>) | skip

// Why a range was refused. Ranges often come from the other end of the link, so a bad one is a
// failure and not a panic, and it changes nothing.
pub type BadRange = backward | outside_stream | not_sent

BadRange is Shown {
  fn text(self) -> Text {
    match self {
      :backward => "the range ends before it starts"
      :outside_stream => "the range is outside the stream"
      :not_sent => "the range has offsets that were never sent"
    }
  }
}

// There's a set for each state, so a report only visits the ranges that it changes. Confirmed
// offsets are those that are in none of them, and take no room.
pub type SendBuffer<Item: Owned + Copy> {
  storage: Storage<Item>,
  // Every offset below this has been offered at least once, and no other has.
  pub readonly sent: Int = 0,
  unsent: RangeSet = RangeSet.new(),
  in_flight: RangeSet = RangeSet.new(),
  lost: RangeSet = RangeSet.new(),
  abandoned: RangeSet = RangeSet.new(),
  skip_in_flight: RangeSet = RangeSet.new(),
}

pub fn SendBuffer.new() -> SendBuffer<Item> { SendBuffer { storage: Storage.new() } }

// The offset that the next item will get, which is also how many have been appended.
pub fn SendBuffer.end(self) -> Int { @storage.end() }

// The lowest offset whose item may still have to be transmitted, or `end()` if there's none. The
// items before it have been released.
pub fn SendBuffer.front(self) -> Int {
  end = @end()
  min(@unsent.lowest() else end, min(@in_flight.lowest() else end, @lost.lowest() else end))
}

// Returns none for an offset that's outside the stream.
pub fn SendBuffer.state(self, offset: Int) -> State? {
  if offset < 0 or offset >= @end() { return none }
  if @unsent.has(offset) { return :unsent }
  if @in_flight.has(offset) { return :in_flight }
  if @lost.has(offset) { return :lost }
  if @abandoned.has(offset) { return :abandoned }
  if @skip_in_flight.has(offset) { return :skip_in_flight }
  :confirmed
}

// Whether the receiver has confirmed every offset, by its item or by its skip.
pub fn SendBuffer.is_all_confirmed(self) -> Bool {
  @front() == @end() and @abandoned.is_empty() and @skip_in_flight.is_empty()
}

// Copies items to the end of the stream.
pub fn SendBuffer.append(edit self, items: [Item]) {
  start = @end()
  @storage.append(items)
  @unsent.add(start, @end())
}

// Returns the piece to transmit now, and counts it as in flight. It starts at the lowest offset
// that's lost, abandoned or unsent, so whatever was lost comes before anything new. It has at most
// `limit` items, and a skip has none, so it fits any limit.
//
// Returns none if nothing is waiting, or if items are next and the limit is 0.
pub fn SendBuffer.next(edit self, limit: Size) -> Piece<Item>? {
  edit source = if @lost.is_empty() { @unsent } else { @lost }
  if @abandoned.first() is some(skip) and skip.start < (source.lowest() else @storage.end()) {
    @abandoned.move_to(edit @skip_in_flight, skip.start, skip.end)
    @sent = max(@sent, skip.end)
    return Piece { start: skip.start, end: skip.end, content: :skip }
  }

  waiting = try source.first()
  if limit == 0 { return none }

  start = waiting.start
  end = start + min(limit, waiting.end - start)
  source.move_to(edit @in_flight, start, end)
  @sent = max(@sent, end)
  Piece { start, end, content: :items(@storage.slice(start, end)) }
}

// Records that the receiver has start..end, even if it had been reported lost. The range needn't
// match any piece, and may overlap earlier reports.
pub fn SendBuffer.confirm(edit self, start: Int, end: Int) fails BadRange {
  @check_range(start, end)

  // Believing this would drop items that nobody has received.
  if start < end and end > @sent { fail :not_sent }

  @in_flight.remove(start, end)
  @lost.remove(start, end)
  @abandoned.remove(start, end)
  @skip_in_flight.remove(start, end)
  @storage.release_before(@front())
}

// Records that whatever is in flight in start..end has to be offered again. The range's other
// offsets stay as they are, so a late report does no harm.
pub fn SendBuffer.mark_lost(edit self, start: Int, end: Int) fails BadRange {
  @check_range(start, end)
  @in_flight.move_to(edit @lost, start, end)
  @skip_in_flight.move_to(edit @abandoned, start, end)
}

// Gives up the items in start..end, whether or not they've been sent, so that a skip is offered in
// their place. Offsets that are already confirmed or abandoned stay as they are.
pub fn SendBuffer.abandon(edit self, start: Int, end: Int) fails BadRange {
  @check_range(start, end)
  @unsent.move_to(edit @abandoned, start, end)
  @in_flight.move_to(edit @abandoned, start, end)
  @lost.move_to(edit @abandoned, start, end)
  @storage.release_before(@front())
}

fn SendBuffer.check_range(self, start: Int, end: Int) fails BadRange {
  if start > end { fail :backward }
  if start < 0 or end > @end() { fail :outside_stream }
}
