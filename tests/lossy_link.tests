// Runs a sender and a receiver at the two ends of a simulated link. Each test says how its link
// misbehaves.
import random
import send_buffer { Piece, SendBuffer }
import ./helpers { outcome }

const stream_size = 2000

fn item_at(offset: Int) -> Text { "item {offset}" }

// Takes any one of the things on their way, and sometimes leaves a duplicate or drops it.
fn arrival<T: Owned + Copy>(edit on_the_way: List<T>, edit rng: random.Rng) -> T? {
  if on_the_way.is_empty() { return none }
  arrived = on_the_way.swap_remove(rng.below(on_the_way.size))
  if rng.below(10) == 0 { on_the_way.push(arrived) }
  if rng.below(4) == 0 { none } else { arrived }
}

// The link drops, repeats and reorders both pieces and confirmations. The sender also has false
// alarms about losses.
test "every item arrives unless it was abandoned, and the receiver is left with no gap" {
  uses_expiry = each(false, true)
  var rng = random.new(each(0..10)), buffer = SendBuffer<Text>.new()
  var pieces = List<Piece<Text>>(), confirmations = List<(Int, Int)>()
  var received = Set<Int>(), confirmed = Set<Int>(), abandoned = Set<Int>()

  for tick in 0..20_000 {
    if buffer.end() == stream_size and buffer.is_all_confirmed() { break }
    count = min(rng.below(4), stream_size - buffer.end())
    buffer.append(List.filled_by(count, i => item_at(buffer.end() + i)))

    if buffer.next(rng.below(8)) is some(piece) {
      for offset in piece.start..piece.end {
        expect not confirmed.has(offset)
        expect abandoned.has(offset) == (piece.content == :skip)
      }

      pieces.push(piece)
    }

    if arrival(edit pieces, edit rng) is some(piece) {
      if piece.content is :items(items) {
        expect items == List.filled_by(piece.end - piece.start, i => item_at(piece.start + i))
      }

      for offset in piece.start..piece.end { received.add(offset) }
      confirmations.push((piece.start, piece.end))
    }

    if arrival(edit confirmations, edit rng) is some((start, end)) {
      buffer.confirm(start, end)
      for offset in start..end { confirmed.add(offset) }
    }

    if uses_expiry {
      buffer.set_time(tick)
      buffer.expire(25)
    } else if tick % 25 == 0 {
      buffer.mark_lost(0, buffer.end())
    }

    if tick % 40 == 0 {
      start = buffer.front() + rng.below(buffer.end() - buffer.front() + 1)
      end = min(start + 10, buffer.end())
      buffer.abandon(start, end)
      for offset in start..end { abandoned.add(offset) }
    }
  }

  expect buffer.is_all_confirmed() and received.size == stream_size
}

// The link drops, repeats and reorders pieces, and drops confirmations. The sender tries to correct
// items on both sides of `sent`, and believes the buffer's answer. Any copy of an item may be the
// one that the receiver keeps, so every copy has to be the latest.
test "the receiver only ever gets the last correction that was accepted" {
  var rng = random.new(each(0..10)), buffer = SendBuffer<Text>.new()
  var latest = List.filled_by(stream_size, item_at), received = Map<Int, Text>()
  var pieces = List<Piece<Text>>(), accepted = 0
  buffer.append(latest)

  for tick in 0..20_000 {
    if buffer.is_all_confirmed() { break }
    start = buffer.sent - 20 + rng.below(40)
    fresh = List.filled_by(1 + rng.below(4), i => "correction {tick}.{i}")
    if outcome(() => buffer.correct(start, fresh)) is :accepted(_) {
      for i, item in fresh { latest[start + i] = item }
      accepted += 1
    }

    buffer.set_time(tick)
    buffer.expire(5)
    if buffer.next(rng.below(8)) is some(piece) { pieces.push(piece) }
    if arrival(edit pieces, edit rng) is some(piece) and piece.content is :items(items) {
      for i, item in items { expect received.get_or_insert(piece.start + i, item) == item }
      if rng.below(4) > 0 { buffer.confirm(piece.start, piece.end) }
    }
  }

  expect buffer.is_all_confirmed() and accepted > 300
  for offset, item in latest { expect received.get(offset) == item }
}

// The link keeps packets in order, and drops one in 20. Each drop is reported as a gap in the
// numbers, if a later packet arrives, and then again when the timeout passes.
test "one drop costs one resend" {
  packets = 8000
  delay = 10
  var rng = random.new(each(0..3)), buffer = SendBuffer<u8>.new()
  var link = Deque<(Int, Piece<u8>)>(), expected_number = 0, drops = 0
  buffer.append(List.filled(4 * packets, u8('x')))

  for time in 0..2 * packets {
    buffer.set_time(time)
    if link.first()?.0 == time and link.pop_front() is some((_, piece)) {
      if buffer.confirm(piece.start, piece.end) is some(round_trip) { expect round_trip == delay }
      buffer.mark_numbers_lost(expected_number, piece.number)
      expected_number = piece.number + 1
    }

    buffer.expire(delay + delay / 2)
    piece = buffer.next(4) else continue
    if rng.below(20) == 0 { drops += 1 } else { link.push_back((time + delay, piece)) }
  }

  expect buffer.is_all_confirmed() and drops > 300
  expect buffer.transmissions == packets + drops
}

// Sends 1,000 messages, one after another, with a timeout of three times the last round trip. The
// link drops nothing, but after five messages its round trip rises from 10 to 100.
fn needless_resends(doubles_timeout: Bool) -> Int {
  messages = 1000
  var buffer = SendBuffer<u8>.new(), timeout = 30
  for offset in 0..messages {
    buffer.append("x")
    _ = buffer.next(1)
    answered_at = buffer.now + if offset < 5 { 10 } else { 100 }
    while buffer.oldest() is some(oldest) and oldest.time + timeout < answered_at {
      buffer.set_time(oldest.time + timeout)
      if buffer.expire(timeout) > 0 and doubles_timeout { timeout *= 2 }
      _ = buffer.next(1)
    }

    buffer.set_time(answered_at)
    if buffer.confirm(offset, offset + 1) is some(round_trip) { timeout = 3 * round_trip }
  }

  buffer.transmissions - messages
}

test "a timeout only adapts to a slower link if it's doubled at each expiry" {
  expect needless_resends(doubles_timeout: false) == 2985
  expect needless_resends(doubles_timeout: true) == 2
}
