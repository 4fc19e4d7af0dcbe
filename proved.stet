// Laws about any number of calls, in any order. This file is only here for its proofs, and the
// package's users can't import it.
import sorted
import ./send_buffer { Piece, SendBuffer, Timeout, is_waiting }

pub type Call<Item: Owned + Copy> =
  | append(List<Item>)
  | correct(Int, List<Item>)
  | next(Int)
  | confirm(Int, Int)
  | mark_lost(Int, Int)
  | abandon(Int, Int)
  | mark_numbers_lost(Int, Int)
  | set_time(Int)
  | expire(Timeout)

// Makes a call, and returns the piece if it offers one. A refusal is ignored.
inline fn make<Item: Owned + Copy>(
  edit buffer: SendBuffer<Item>,
  call: Call<Item>,
) -> Piece<Item>? {
  match call {
    :append(items) => buffer.append(items)
    :correct(start, items) => buffer.correct(start, items) catch _ {}
    :next(limit) => return buffer.next(limit)
    :confirm(start, end) => buffer.confirm(start, end) catch _ {}
    :mark_lost(start, end) => buffer.mark_lost(start, end) catch _ {}
    :abandon(start, end) => buffer.abandon(start, end) catch _ {}
    :mark_numbers_lost(start, end) => buffer.mark_numbers_lost(start, end) catch _ {}
    :set_time(time) => buffer.set_time(time) catch _ {}
    :expire(timeout) => buffer.expire(timeout)
  }

  none
}

fn covers(piece: Piece<u8>, offset: Int) -> Bool { piece.start <= offset < piece.end }

// Whether the piece offers an item at the offset, and it isn't this one.
fn has_other_item(piece: Piece<u8>, offset: Int, item: u8) -> Bool {
  covers(piece, offset)
    and piece.content is :items(offered)
    and offered.get(offset - piece.start) != item
}

// ---- States ----

// A confirmed offset is never offered again, as an item or as a skip.
pub fn confirmed_is_never_offered(
  edit buffer: SendBuffer<u8>,
  start: Int,
  end: Int,
  offset: Int,
  calls: [Call<u8>],
) -> Bool {
  require start <= offset < end
  claim if succeeds { result }

  buffer.confirm(start, end)
  for call in calls {
    invariant buffer.state_at(offset) == :confirmed

    if make(edit buffer, call) is some(piece) and covers(piece, offset) { return false }
  }

  true
}

// An abandoned offset is only ever offered as a skip.
pub fn abandoned_is_only_skipped(
  edit buffer: SendBuffer<u8>,
  start: Int,
  end: Int,
  offset: Int,
  calls: [Call<u8>],
) -> Bool {
  require start <= offset < end
  claim if succeeds { result }

  buffer.abandon(start, end)
  for call in calls {
    invariant buffer.state_at(offset) is some(:abandoned | :skip_in_flight | :confirmed)

    if make(edit buffer, call) is some(piece) and covers(piece, offset) and piece.content != :skip {
      return false
    }
  }

  true
}

// Whatever a peer reports, an offset never counts as confirmed unless a piece has covered it.
pub fn confirmed_was_offered(offset: Size, calls: [Call<u8>]) -> Bool {
  claim result

  var buffer = SendBuffer<u8>.new(), was_offered = false
  for call in calls {
    invariant was_offered == (offset < buffer.sent)

    if make(edit buffer, call) is some(piece) and covers(piece, offset) { was_offered = true }
  }

  was_offered or buffer.state(offset) != :confirmed
}

// ---- Items and corrections ----

// Whenever an item's offset is offered with items, that item is the one in its place, or else the
// one from the latest correction that named the offset and was accepted.
pub fn only_a_correction_changes_an_item(
  edit buffer: SendBuffer<u8>,
  items: [u8],
  index: Size,
  calls: [Call<u8>],
) -> Bool {
  require index < items.size
  claim result

  offset = buffer.end() + index
  buffer.append(items)
  var latest = items[index]
  for call in calls {
    invariant offset < buffer.stream().size and buffer.stream()[offset] == latest

    if call is :correct(start, fresh) {
      buffer.correct(start, fresh) catch _ { continue }
      if start <= offset < start + fresh.size { latest = fresh[offset - start] }
      continue
    }

    piece = make(edit buffer, call) else continue
    if has_other_item(piece, offset, latest) { return false }
  }

  true
}

// A receiver never gets two different items for one offset, whatever the sender tries to correct.
pub fn resend_carries_the_same_item(
  edit buffer: SendBuffer<u8>,
  limit: Int,
  offset: Int,
  calls: [Call<u8>],
) -> Bool {
  claim result

  first = buffer.next(limit) else return true
  if not covers(first, offset) { return true }
  :items(items) = first.content else return true
  item = items[offset - first.start]
  for call in calls {
    invariant offset < buffer.sent and buffer.stream()[offset] == item

    piece = make(edit buffer, call) else continue
    if has_other_item(piece, offset, item) { return false }
  }

  true
}

// Only an append or a correction changes the stream.
fn other_calls_leave_the_stream_alone<Item: Owned + Copy>(
  edit buffer: SendBuffer<Item>,
  call: Call<Item>,
) {
  claim call is :append(_) | :correct(_, _) or identical(buffer.stream(), (old buffer).stream())

  _ = make(edit buffer, call)
}

// A generic function is only proved for the types that it's used with. This has the law above, and
// each call's own claims, proved for items that own memory and for items that hold nothing.
pub fn prove_calls_for_texts_and_units(
  edit texts: SendBuffer<Text>,
  text_call: Call<Text>,
  edit units: SendBuffer<()>,
  unit_call: Call<()>,
) {
  other_calls_leave_the_stream_alone(edit texts, text_call)
  other_calls_leave_the_stream_alone(edit units, unit_call)
}

// ---- Losses and expiry ----

// One drop costs one resend. Once a piece has taken an offset over, and whatever calls follow, the
// offset is left alone by a loss report for earlier numbers, and by a timeout that only earlier
// transmissions have reached.
pub fn stale_loss_leaves_a_resend_alone(
  edit buffer: SendBuffer<u8>,
  limit: Int,
  offset: Int,
  calls: [Call<u8>],
  start: Int,
  end: Int,
  timeout: Timeout,
) -> Bool {
  claim result

  offered_at = buffer.now
  resend = buffer.next(limit) else return true
  if not covers(resend, offset) { return true }
  for call in calls {
    invariant buffer.transmissions > resend.number and buffer.now >= offered_at
    invariant if buffer.transmission_at(offset) is some(owner) {
      owner.number >= resend.number and owner.time >= offered_at
    }

    _ = make(edit buffer, call)
  }

  before = buffer.state(offset)
  if end <= resend.number {
    buffer.mark_numbers_lost(start, end) catch _ {}
  }

  if buffer.now - offered_at < timeout { buffer.expire(timeout) }
  buffer.state(offset) == before
}

// One timer is enough. Expiry takes nothing until the oldest transmission is due, and then takes
// it.
pub fn oldest_expires_first(edit buffer: SendBuffer<u8>, timeout: Timeout, offset: Int) -> Bool {
  claim result

  before = buffer.state(offset)
  oldest = buffer.oldest() else return before is not some(:in_flight | :skip_in_flight)
  is_due = buffer.now - oldest.time >= timeout
  buffer.expire(timeout)
  if not is_due { return buffer.state(offset) == before }
  buffer.oldest()?.number != oldest.number
}

// ---- Finishing the stream ----

// The buffer never stalls. Whatever has happened so far, a loss report for the whole stream and
// then a link that works are enough to finish it. Each piece can be confirmed, and the pieces run
// out.
pub fn working_link_finishes_the_stream(edit buffer: SendBuffer<u8>, limit: Int) -> Bool {
  require limit > 0
  claim succeeds and result
  claim terminates

  buffer.mark_lost(0, buffer.end())
  confirm_each_piece(edit buffer, limit)
}

// Expiry alone does as well, once the timeout has passed.
pub fn expiry_finishes_the_stream(
  edit buffer: SendBuffer<u8>,
  timeout: Timeout,
  time: Int,
  limit: Int,
) -> Bool {
  require limit > 0 and time >= 0 and time - timeout >= buffer.now
  claim succeeds and result
  claim terminates

  buffer.set_time(time)
  buffer.expire(timeout)
  confirm_each_piece(edit buffer, limit)
}

// With nothing in flight, confirming each piece as it's offered finishes the stream.
fn confirm_each_piece(edit buffer: SendBuffer<u8>, limit: Int) -> Bool {
  proved require limit > 0
  proved require every offset: Int { buffer.transmission_at(offset) is none }
  claim succeeds and result

  spec var done = 0
  while buffer.next(limit) is some(piece) {
    invariant every offset in 0..buffer.end() {
      state = buffer.state_at(offset)
      state == :confirmed or (offset >= done and is_waiting(state))
    }

    decreases buffer.end() - done

    buffer.confirm(piece.start, piece.end)
    spec done = piece.end
  }

  buffer.is_all_confirmed()
}

// ---- Panics and limits ----

// No call panics, whatever range or limit a peer gives, unless an append would take the stream past
// the largest offset, or a piece past the largest number. The exception is SortedMap's own check
// that it can count its entries.
pub fn no_call_panics(edit buffer: SendBuffer<u8>, call: Call<u8>, offset: Int) {
  require if call is :append(items) { items.size <= Int.max_value() - buffer.end() }
  require if call is :next(_) { buffer.transmissions < Int.max_value() }
  claim never panics except [sorted.SortedMap.count_one_more]

  _ = make(edit buffer, call)
  _ = (
    buffer.state(offset),
    buffer.end(),
    buffer.front(),
    buffer.backlog(),
    buffer.is_all_confirmed(),
    buffer.oldest(),
    buffer.items_in_flight(),
  )
}

// A limit below 0 gives the same answer as a limit of 0, and leaves the same buffer.
pub fn negative_limit_is_like_zero(
  edit buffer: SendBuffer<u8>,
  edit twin: SendBuffer<u8>,
  limit: Int,
) -> Bool {
  require limit < 0
  claim if identical(old buffer, old twin) { result and identical(buffer, twin) }

  buffer.next(limit) == twin.next(0)
}
