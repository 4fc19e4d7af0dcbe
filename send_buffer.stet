// An outgoing stream that keeps each item until the receiver confirms it, and picks what to
// transmit next.
//
// Items are addressed by offset, from 0. Every range includes its start and excludes its end.

pub module

import ./private/range_set { RangeSet }
import ./private/storage { Storage }

pub type State =
  | unsent     // It has never been offered.
  | in_flight  // It has been offered, and there's no news of it.

// What to transmit for the offsets start..end, of which there's at least one. It has its own copy
// of the items, so it can be queued or kept while the buffer changes.
pub data Piece<Item: Owned + Copy> { start: Int, end: Int, items: List<Item> }

// There's a set for each state, so a report only visits the ranges that it changes.
pub type SendBuffer<Item: Owned + Copy> {
  storage: Storage<Item>,
  unsent: RangeSet,
  in_flight: RangeSet,
}

pub fn SendBuffer.new() -> SendBuffer<Item> {
  SendBuffer { storage: Storage.new(), unsent: RangeSet.new(), in_flight: RangeSet.new() }
}

// The offset that the next item will get, which is also how many have been appended.
pub fn SendBuffer.end(self) -> Int { @storage.end() }

// Returns none for an offset that's outside the stream.
pub fn SendBuffer.state(self, offset: Int) -> State? {
  if @unsent.has(offset) { return :unsent }
  if @in_flight.has(offset) { return :in_flight }
  none
}

// Copies items to the end of the stream.
pub fn SendBuffer.append(edit self, items: [Item]) {
  start = @end()
  @storage.append(items)
  @unsent.add(start, @end())
}

// Returns the piece to transmit now, with at most `limit` items, and counts it as in flight.
// Returns none if nothing is waiting, or if the limit is 0.
pub fn SendBuffer.next(edit self, limit: Size) -> Piece<Item>? {
  waiting = try @unsent.first()
  if limit == 0 { return none }

  start = waiting.start
  end = start + min(limit, waiting.end - start)
  @unsent.move_to(edit @in_flight, start, end)
  Piece { start, end, items: @storage.slice(start, end) }
}
