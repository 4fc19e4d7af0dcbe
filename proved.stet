// Laws about any number of calls, in any order. This file is only here for its proofs, and the
// package's users can't import it.
import sorted
import ./send_buffer { Piece, SendBuffer, is_waiting }

pub type Call<Item: Owned + Copy> =
  | append(List<Item>)
  | next(Size)
  | confirm(Int, Int)
  | mark_lost(Int, Int)
  | abandon(Int, Int)

// Makes a call, and returns the piece if it offers one. A refused range is ignored.
inline fn make<Item: Owned + Copy>(
  edit buffer: SendBuffer<Item>,
  call: Call<Item>,
) -> Piece<Item>? {
  match call {
    :append(items) => buffer.append(items)
    :next(limit) => return buffer.next(limit)
    :confirm(start, end) => buffer.confirm(start, end) catch _ {}
    :mark_lost(start, end) => buffer.mark_lost(start, end) catch _ {}
    :abandon(start, end) => buffer.abandon(start, end) catch _ {}
  }

  none
}

fn covers(piece: Piece<u8>, offset: Int) -> Bool { piece.start <= offset < piece.end }

// A confirmed offset is never offered again, as an item or as a skip.
pub fn confirmed_is_never_offered(
  edit buffer: SendBuffer<u8>,
  start: Int,
  end: Int,
  offset: Int,
  calls: [Call<u8>],
) -> Bool {
  require start <= offset < end
  claim if succeeds { result }

  buffer.confirm(start, end)
  for call in calls {
    invariant buffer.state_at(offset) == :confirmed

    if make(edit buffer, call) is some(piece) and covers(piece, offset) { return false }
  }

  true
}

// An abandoned offset is only ever offered as a skip.
pub fn abandoned_is_only_skipped(
  edit buffer: SendBuffer<u8>,
  start: Int,
  end: Int,
  offset: Int,
  calls: [Call<u8>],
) -> Bool {
  require start <= offset < end
  claim if succeeds { result }

  buffer.abandon(start, end)
  for call in calls {
    invariant buffer.state_at(offset) is some(:abandoned | :skip_in_flight | :confirmed)

    if make(edit buffer, call) is some(piece) and covers(piece, offset) and piece.content != :skip {
      return false
    }
  }

  true
}

// Whenever an item's offset is offered with items, that item is the one in its place.
pub fn item_never_changes(
  edit buffer: SendBuffer<u8>,
  items: [u8],
  index: Size,
  calls: [Call<u8>],
) -> Bool {
  require index < items.size
  claim result

  offset = buffer.end() + index
  buffer.append(items)
  for call in calls {
    invariant offset < buffer.appended().size and buffer.appended()[offset] == items[index]

    piece = make(edit buffer, call) else continue
    if covers(piece, offset)
        and piece.content is :items(offered)
        and offered.get(offset - piece.start) != items[index] {
      return false
    }
  }

  true
}

// Only an append changes the stream. A generic function is only proved for the types that it's used
// with, so this also has each call's own claims proved for items that own memory.
pub fn only_append_changes_texts(edit buffer: SendBuffer<Text>, call: Call<Text>) {
  claim call is :append(_) or identical(buffer.appended(), (old buffer).appended())

  _ = make(edit buffer, call)
}

// No call panics, whatever range a peer reports, unless an append would take the stream past the
// largest offset, or a piece past the largest number. The exception is SortedMap's own check that
// it can count its entries.
pub fn no_call_panics(edit buffer: SendBuffer<u8>, call: Call<u8>, offset: Int) {
  require if call is :append(items) { items.size <= Int.max_value() - buffer.end() }
  require if call is :next(_) { buffer.transmissions < Int.max_value() }
  claim never panics except [sorted.SortedMap.count_one_more]

  _ = make(edit buffer, call)
  _ = (
    buffer.state(offset),
    buffer.end(),
    buffer.front(),
    buffer.backlog(),
    buffer.is_all_confirmed(),
  )
}

// The buffer never stalls: until everything is confirmed, a loss report for the whole stream leaves
// it with a piece to offer.
pub fn timeout_gives_a_piece(edit buffer: SendBuffer<u8>, limit: Size) -> Bool {
  require limit > 0
  claim succeeds and result

  if buffer.is_all_confirmed() { return true }
  buffer.mark_lost(0, buffer.end())
  buffer.next(limit) is not none
}

// Whatever has happened so far, one timeout and then a link that works are enough to finish the
// stream. Each piece can be confirmed, and the pieces run out.
pub fn working_link_finishes_the_stream(edit buffer: SendBuffer<u8>, limit: Size) -> Bool {
  require limit > 0
  claim succeeds and result
  claim terminates

  buffer.mark_lost(0, buffer.end())
  spec var done = 0
  while buffer.next(limit) is some(piece) {
    invariant every offset in 0..buffer.end() {
      state = buffer.state_at(offset)
      state == :confirmed or (offset >= done and is_waiting(state))
    }

    decreases buffer.end() - done

    buffer.confirm(piece.start, piece.end)
    spec done = piece.end
  }

  buffer.is_all_confirmed()
}

// Whatever a peer reports, an offset never counts as confirmed unless a piece has covered it.
pub fn confirmed_was_offered(offset: Size, calls: [Call<u8>]) -> Bool {
  claim result

  var buffer = SendBuffer<u8>.new(), was_offered = false
  for call in calls {
    invariant was_offered == (offset < buffer.sent)

    if make(edit buffer, call) is some(piece) and covers(piece, offset) { was_offered = true }
  }

  was_offered or buffer.state(offset) != :confirmed
}
