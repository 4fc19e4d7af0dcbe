// Worked examples of each call, by subject. The tests with random steps are in tests/.

fn holding(text: Str) -> SendBuffer<u8> {
  var buffer = SendBuffer<u8>.new()
  buffer.append(text)
  buffer
}

// Returns a buffer that has sent all of the text, and heard nothing back.
fn having_sent(text: Str) -> SendBuffer<u8> {
  var buffer = holding(text)
  _ = buffer.next(text.size)
  buffer
}

// Takes one piece, and describes it as in "#2 0:abc" or "#3 3..5:skip".
fn take_piece(edit buffer: SendBuffer<u8>, limit: Int) -> Text? {
  piece = try buffer.next(limit)
  match piece.content {
    :items(items) => {
      expect items.size == piece.end - piece.start
      "#{piece.number} {piece.start}:{items.utf8_lossy()}"
    }
    :skip => "#{piece.number} {piece.start}..{piece.end}:skip"
  }
}

// Takes every piece that's waiting, and lists their descriptions.
fn drain(edit buffer: SendBuffer<u8>, limit: Int) -> Text {
  var pieces = List<Text>()
  while take_piece(edit buffer, limit) is some(piece) { pieces.push(piece) }
  pieces.join(", ")
}

fn offsets_in(buffer: SendBuffer<u8>, state: State) -> List<Int> {
  List.filled_by(buffer.end(), offset => offset).filter(offset => buffer.state(offset) == state)
}

// Checks that the first two of these items come back as a piece.
fn expect_a_piece_of<Item: Owned + Copy + Equal>(items: [Item]) {
  var buffer = SendBuffer<Item>.new()
  buffer.append(items)
  expect buffer.next(2)?.content == :items(items[..2])
}

// ---- The stream and its items ----

test "an empty buffer has nothing to offer" {
  var buffer = holding("")
  expect buffer.next(10) is none and buffer.end() == 0
}

test "only offsets in the stream have a state" {
  var buffer = holding("ab")
  _ = buffer.next(1)
  expect buffer.state(0) == :in_flight and buffer.state(1) == :unsent
  expect buffer.state(each(Int.min_value(), -1, 2, Int.max_value())) is none
}

test "items can be texts, lists, records, optionals or units" {
  expect_a_piece_of<Text>(["one", "two", "three"])
  expect_a_piece_of<List<Int>>([[1], [], [2, 3]])
  expect_a_piece_of<Transmission>(List.filled_by(3, n => Transmission { number: n, time: 5 }))
  expect_a_piece_of<Bool?>([none, true, false])
  expect_a_piece_of<()>([(), (), ()])
}

test "a finished stream can go on, and a piece that was kept still has its items" {
  var buffer = holding("abcd")
  kept = try buffer.next(10)
  buffer.confirm(0, 4)
  expect buffer.is_all_confirmed()
  buffer.append("wxyz")
  expect not buffer.is_all_confirmed() and buffer.front() == 4 and buffer.backlog() == 4
  expect take_piece(edit buffer, 10) == "#1 4:wxyz"
  expect kept.number == 0 and kept.content == :items("abcd".bytes)
}

test "a copy of a buffer goes its own way" {
  var original = holding("abcd")
  expect take_piece(edit original, 2) == "#0 0:ab"
  var twin = copy original
  twin.confirm(0, 2)
  twin.correct(2, "CD")
  original.expire(0)
  expect drain(edit original, 10) == "#1 0:ab, #2 2:cd"
  expect drain(edit twin, 10) == "#1 2:CD"
}

// ---- Pieces and their limits ----

test "pieces fit the limit, whatever the sizes of the appends" {
  var buffer = holding("ab")
  buffer.append("cdefg")
  expect drain(edit buffer, 3) == "#0 0:abc, #1 3:def, #2 6:g"
  buffer.append("hi")
  expect drain(edit buffer, 1 << 56) == "#3 7:hi"
}

test "large pieces fill the limit, and a large skip stays whole" {
  var buffer = holding("x".repeat(200_000))
  buffer.abandon(70_000, 170_000)
  var ends = List<Int>()
  while buffer.next(65_536) is some(piece) { ends.push(piece.end) }
  expect ends == [65_536, 70_000, 170_000, 200_000]

  buffer.mark_lost(100, 70_000)
  expect buffer.next(1200)?.end == 1300
}

test "no items fit a limit of 0" {
  var buffer = holding("ab")
  expect buffer.next(0) is none and buffer.state(0) == :unsent
}

test "nothing fits a window that has shrunk below what's in flight" {
  var buffer = holding("abcdefgh".repeat(8))
  for number in 0..4 {
    expect take_piece(edit buffer, 8) == "#{number} {8 * number}:abcdefgh"
  }

  buffer.mark_numbers_lost(0, 1)
  expect take_piece(edit buffer, -8) is none
  expect buffer.transmissions == 4 and buffer.items_in_flight() == 24 and buffer.state(0) == :lost
  buffer.confirm(8, 24)
  expect take_piece(edit buffer, 8) == "#4 0:abcdefgh"
}

test "a skip fits a limit below 0, and no item does" {
  var buffer = holding("hello")
  buffer.abandon(0, 2)
  expect take_piece(edit buffer, Int.min_value()) == "#0 0..2:skip"
  expect take_piece(edit buffer, -1) is none
  expect take_piece(edit buffer, 3) == "#1 2:llo"
}

test "a limit can be as large as an Int, wherever the piece starts" {
  var buffer = holding("hello")
  expect take_piece(edit buffer, 2) == "#0 0:he"
  expect take_piece(edit buffer, Int.max_value()) == "#1 2:llo"
  buffer.mark_numbers_lost(1, 2)
  expect take_piece(edit buffer, (1 << 56) + 1) == "#2 2:llo"
  expect take_piece(edit buffer, (1 << 62) - 1) is none
}

// ---- Confirmations and losses by offset ----

test "lost items are offered before new ones, lowest first" {
  var buffer = having_sent("abcdef")
  buffer.append("gh")
  buffer.mark_lost(4, 6)
  buffer.mark_lost(0, 3)
  expect drain(edit buffer, 2) == "#1 0:ab, #2 2:c, #3 4:ef, #4 6:gh"
}

test "neighboring losses are resent as one piece" {
  var buffer = holding("abcdef")
  expect drain(edit buffer, 2) == "#0 0:ab, #1 2:cd, #2 4:ef"
  buffer.mark_lost(4, 6)
  buffer.mark_lost(0, 2)
  buffer.mark_lost(1, 4)
  expect drain(edit buffer, 10) == "#3 0:abcdef"
}

test "confirmed items aren't resent, whichever report comes first" {
  var buffer = having_sent("abcdef")
  buffer.confirm(1, 2)
  buffer.mark_lost(0, 6)
  buffer.confirm(3, 5)
  expect drain(edit buffer, 10) == "#1 0:a, #2 2:c, #3 5:f"
  expect not buffer.is_all_confirmed()
  buffer.confirm(0, 6)
  buffer.mark_lost(0, 6)
  expect buffer.next(10) is none and buffer.is_all_confirmed()
}

test "a loss report may reach offsets that were never sent" {
  var buffer = holding("abcdef")
  expect take_piece(edit buffer, 2) == "#0 0:ab"
  buffer.mark_lost(1, 6)
  expect drain(edit buffer, 10) == "#1 1:b, #2 2:cdef"
  expect buffer.oldest()?.number == 0 and buffer.items_in_flight() == 6
}

// ---- Losses by number ----

test "a stale report by number leaves the resend alone, and one by offsets takes it" {
  var buffer = holding("abcdefghij")
  expect take_piece(edit buffer, 5) == "#0 0:abcde"
  expect take_piece(edit buffer, 5) == "#1 5:fghij"
  expect take_piece(edit buffer, 5) is none
  buffer.mark_numbers_lost(0, 1)
  expect take_piece(edit buffer, 5) == "#2 0:abcde"
  buffer.mark_numbers_lost(0, 1)
  expect take_piece(edit buffer, 5) is none and buffer.items_in_flight() == 10
  buffer.mark_lost(0, 5)
  expect take_piece(edit buffer, 5) == "#3 0:abcde"
}

test "a split transmission is lost whole, and lost stretches of different ones join" {
  var buffer = holding("abcdefghijkl")
  expect drain(edit buffer, 4) == "#0 0:abcd, #1 4:efgh, #2 8:ijkl"
  buffer.confirm(1, 2)
  buffer.mark_numbers_lost(0, 2)
  expect buffer.items_in_flight() == 4
  expect take_piece(edit buffer, 10) == "#3 0:a"
  expect take_piece(edit buffer, 10) == "#4 2:cdefgh"
  buffer.mark_numbers_lost(0, 4)
  expect offsets_in(buffer, :lost) == [0, 8, 9, 10, 11]
  expect buffer.oldest()?.number == 4 and buffer.items_in_flight() == 6
}

// ---- Time and expiry ----

test "a transmission expires once it's as old as the timeout" {
  var buffer = holding("abcdefgh")
  buffer.set_time(10)
  expect take_piece(edit buffer, 4) == "#0 0:abcd"
  buffer.set_time(20)
  expect take_piece(edit buffer, 4) == "#1 4:efgh"
  buffer.set_time(39)
  expect buffer.expire(30) == 0
  buffer.set_time(40)
  expect buffer.expire(30) == 1
  expect buffer.oldest() == Transmission { number: 1, time: 20 }
  expect take_piece(edit buffer, 4) == "#2 0:abcd"
  buffer.set_time(50)
  expect buffer.expire(30) == 1
  expect offsets_in(buffer, :lost) == [4, 5, 6, 7]
  expect buffer.oldest() == Transmission { number: 2, time: 40 }
}

test "expiry counts a split transmission once" {
  var buffer = holding("abcdefgh")
  buffer.set_time(7)
  expect drain(edit buffer, 4) == "#0 0:abcd, #1 4:efgh"
  buffer.confirm(1, 2)
  expect buffer.items_in_flight() == 7
  expect buffer.expire(0) == 2
  expect offsets_in(buffer, :lost) == [0, 2, 3, 4, 5, 6, 7]
}

test "a skip is a transmission of its own, and expires like any other" {
  var buffer = having_sent("abcdef")
  buffer.abandon(2, 4)
  expect buffer.items_in_flight() == 4
  buffer.set_time(5)
  expect take_piece(edit buffer, 6) == "#1 2..4:skip" and buffer.items_in_flight() == 4
  buffer.mark_numbers_lost(0, 1)
  expect offsets_in(buffer, :lost) == [0, 1, 4, 5] and offsets_in(buffer, :skip_in_flight) == [2, 3]
  expect buffer.oldest() == Transmission { number: 1, time: 5 } and buffer.items_in_flight() == 0
  expect buffer.confirm(0, 2) is none and buffer.confirm(4, 6) is none
  buffer.set_time(15)
  expect buffer.expire(10) == 1
  expect take_piece(edit buffer, 0) == "#2 2..4:skip"
  expect buffer.confirm(2, 4) is none
  expect buffer.oldest() is none and buffer.is_all_confirmed()
}

test "times and timeouts can be as large as an Int" {
  var buffer = having_sent("ab")
  expect buffer.set_time(each(-1, Int.min_value())) fails EarlierTime { .. }
  buffer.set_time(Int.max_value() - 1)
  expect buffer.expire(Int.max_value()) == 0
  buffer.set_time(Int.max_value())
  expect buffer.expire(Int.max_value()) == 1
}

// ---- Round trips ----

test "a round trip is the age of the newest transmission that's newly confirmed" {
  var buffer = holding("abcdefghijklmnop")
  for time in [0, 10, 20, 30] {
    buffer.set_time(time)
    _ = buffer.next(4)
  }

  buffer.set_time(40)
  expect buffer.confirm(0, 6) == 30
  expect buffer.confirm(0, 6) is none
  buffer.mark_numbers_lost(1, 2)
  expect take_piece(edit buffer, 4) == "#4 6:gh"
  buffer.set_time(70)
  expect buffer.confirm(0, 12) is none
  buffer.set_time(75)
  expect buffer.confirm(0, 16) == 45
}

test "one new offset that isn't on its first flight as an item spoils a round trip" {
  var buffer = having_sent("abc")
  if each(false, true) { buffer.mark_lost(1, 2) } else { buffer.abandon(1, 2) }
  if each(false, true) { _ = buffer.next(1) }
  buffer.set_time(9)

  // Once it has been confirmed, it isn't new.
  is_confirmed_first = each(false, true)
  if is_confirmed_first { expect buffer.confirm(1, 2) is none }
  expect buffer.confirm(0, 3) == if is_confirmed_first { 9 } else { none }
}

test "a skip measures no round trip, even on its first transmission" {
  var buffer = holding("ab")
  buffer.abandon(1, 2)
  expect drain(edit buffer, 1) == "#0 0:a, #1 1..2:skip"
  expect buffer.confirm(each(0, 1), 2) is none
}

test "a round trip can be 0, and losing part of a piece doesn't spoil it for the rest" {
  var buffer = holding("abcd")
  buffer.set_time(7)
  expect take_piece(edit buffer, 10) == "#0 0:abcd"
  expect buffer.confirm(0, 1) == 0
  buffer.mark_lost(3, 4)
  buffer.set_time(12)
  expect buffer.confirm(1, 3) == 5
  expect buffer.confirm(3, 4) is none
  expect buffer.next(10) is none and buffer.is_all_confirmed() and buffer.transmissions == 1
}

// ---- Abandoning and skips ----

test "an unsent stretch is skipped when its turn comes" {
  var buffer = holding("abcdefgh")
  buffer.abandon(2, 7)
  expect buffer.confirm(2, 7) fails :not_sent
  expect drain(edit buffer, 2) == "#0 0:ab, #1 2..7:skip, #2 7:h"
}

test "one skip covers offsets in flight, lost and unsent, but not confirmed ones" {
  var buffer = having_sent("abcdef")
  buffer.append("gh")
  buffer.confirm(1, 2)
  buffer.mark_lost(3, 4)
  buffer.abandon(0, 7)
  expect drain(edit buffer, 0) == "#1 0..1:skip, #2 2..7:skip"
  expect drain(edit buffer, 1) == "#3 7:h"
}

test "a skip is offered again until it's confirmed, though its items are freed at once" {
  var buffer = having_sent("abcd")
  buffer.abandon(0, 4)
  expect buffer.storage.start == 4
  expect drain(edit buffer, 10) == "#1 0..4:skip"
  buffer.abandon(0, 4)
  expect buffer.next(10) is none and not buffer.is_all_confirmed()
  buffer.mark_lost(0, 4)
  expect drain(edit buffer, 10) == "#2 0..4:skip"
  buffer.confirm(0, 4)
  buffer.mark_lost(0, 4)
  expect buffer.next(10) is none and buffer.is_all_confirmed()
}

test "an abandoned stretch stays in the backlog until its skip is confirmed" {
  var buffer = having_sent("abcdef")
  buffer.abandon(0, 4)
  expect buffer.front() == 4 and buffer.backlog() == 6
  expect drain(edit buffer, 10) == "#1 0..4:skip" and buffer.backlog() == 6
  buffer.confirm(1, 6)
  expect buffer.front() == 6 and buffer.backlog() == 6
  buffer.confirm(0, 1)
  expect buffer.backlog() == 0
}

test "a loss report has to reach back before the front, where skips may be in flight" {
  var buffer = having_sent("abcd")
  buffer.abandon(0, 2)
  expect drain(edit buffer, 10) == "#1 0..2:skip"
  buffer.mark_lost(buffer.front(), buffer.sent)
  expect drain(edit buffer, 10) == "#2 2:cd"
  buffer.mark_lost(0, buffer.sent)
  expect drain(edit buffer, 10) == "#3 0..2:skip, #4 2:cd"
}

test "items that turn out to have arrived need no skip" {
  var buffer = having_sent("abcd")
  buffer.abandon(0, 4)
  buffer.confirm(0, 3)
  expect drain(edit buffer, 10) == "#1 3..4:skip"
}

test "a lost skip joins its neighbor, and a confirmation splits it" {
  var buffer = holding("abcdef")
  buffer.abandon(0, 2)
  expect take_piece(edit buffer, 10) == "#0 0..2:skip"
  buffer.abandon(2, 4)
  buffer.mark_numbers_lost(0, 1)
  expect take_piece(edit buffer, 10) == "#1 0..4:skip"
  buffer.confirm(1, 3)
  expect buffer.expire(0) == 1
  expect drain(edit buffer, 10) == "#2 0..1:skip, #3 3..4:skip, #4 4:ef"
}

test "a transmission is no longer outstanding once all its items are abandoned" {
  var buffer = having_sent("abcd")
  buffer.abandon(0, 4)
  expect buffer.oldest() is none and buffer.items_in_flight() == 0
  expect buffer.backlog() == 4 and not buffer.is_all_confirmed()
  expect buffer.expire(0) == 0
  expect take_piece(edit buffer, 10) == "#1 0..4:skip"
}

// ---- Corrections ----

test "a length is filled in once the message is complete" {
  var buffer = holding("??")
  buffer.append("hello")
  buffer.correct(0, "05")
  expect take_piece(edit buffer, 10) == "#0 0:05hello"
}

test "the later of two overlapping corrections wins" {
  var buffer = holding("abcdefgh")
  buffer.correct(2, "XYZ")
  buffer.correct(4, "12")
  expect offsets_in(buffer, :unsent).size == 8
  expect take_piece(edit buffer, 4) == "#0 0:abXY"
  expect take_piece(edit buffer, 4) == "#1 4:12gh"
  expect take_piece(edit buffer, 4) is none
}

test "a correction can span appends, after the front has been freed" {
  var buffer = having_sent("abcdef")
  buffer.confirm(0, 6)
  buffer.append("gh")
  buffer.append("ij")
  buffer.correct(7, "HI")
  expect buffer.end() == 10 and buffer.backlog() == 4
  expect take_piece(edit buffer, 10) == "#1 6:gHIj"
}

test "corrected items wait their turn behind lost ones" {
  var buffer = holding("abcdefgh")
  expect take_piece(edit buffer, 4) == "#0 0:abcd"
  buffer.mark_numbers_lost(0, 1)
  buffer.correct(5, "FG")
  expect take_piece(edit buffer, 10) == "#1 0:abcd"
  expect take_piece(edit buffer, 10) == "#2 4:eFGh"
}

test "the buffer keeps its own copy of a correction" {
  var buffer = SendBuffer<Text>.new(), fresh: List<Text> = ["new"]
  buffer.append(["kept", "stale"])
  buffer.correct(1, fresh)
  fresh[0].add("er")
  expect buffer.next(2)?.content == :items(["kept", "new"]) and fresh == ["newer"]
}

// ---- Freeing ----

test "one unconfirmed item holds the front, and can still be resent" {
  var buffer = having_sent("abcdefgh")
  buffer.confirm(6, 8)
  buffer.confirm(0, 5)
  expect buffer.front() == 5 and buffer.storage.start == 5
  buffer.mark_lost(0, 8)
  expect drain(edit buffer, 10) == "#1 5:f"
  buffer.confirm(5, 6)
  expect buffer.front() == 8 and buffer.storage.start == 8
}

test "a steady stream takes at most twice the room of what's unconfirmed" {
  var buffer = having_sent("0123456789")
  for offset in 0..1000 {
    buffer.append("x")
    _ = buffer.next(1)
    buffer.confirm(offset, offset + 1)
    expect buffer.end() - buffer.storage.start <= 20
  }
}

test "a stream of whole packets is freed as it's confirmed or abandoned" {
  packet = "x".repeat(1200)
  is_abandoned = each(false, true)
  var buffer = having_sent(packet.repeat(10))
  for start in 0..120_000 by 1200 {
    buffer.append(packet)
    _ = buffer.next(1200)
    if is_abandoned {
      buffer.abandon(start, start + 1200)
      _ = buffer.next(0)
    } else {
      buffer.confirm(start, start + 1200)
    }

    expect buffer.end() - buffer.front() == 12_000 and buffer.end() - buffer.storage.start < 24_000
  }
}

// ---- Refusals ----

test "a bad range is refused, and changes nothing" {
  var buffer = having_sent("ab")
  buffer.append("cd")
  expect buffer.confirm(0, 3) fails :not_sent
  expect buffer.confirm(2, 1) fails :backward
  expect buffer.confirm(-1, 1) fails :outside_stream
  expect buffer.abandon(0, 5) fails :outside_stream
  expect buffer.mark_lost(0, 5) fails :outside_stream
  expect buffer.mark_lost(Int.min_value(), Int.max_value()) fails :outside_stream
  expect buffer.state(0) == :in_flight and drain(edit buffer, 10) == "#1 2:cd"
}

test "a confirmation gets the first reason that applies, unless it's empty and in the stream" {
  var buffer = holding("abcd")
  expect buffer.confirm(4, 4) is none
  expect buffer.confirm(5, 5) fails :outside_stream
  expect buffer.confirm(2, 9) fails :outside_stream
  expect buffer.confirm(9, 7) fails :backward
  expect buffer.confirm(2, 4) fails :not_sent
  expect take_piece(edit buffer, 10) == "#0 0:abcd"
}

test "a bad range of numbers is refused, and changes nothing" {
  var buffer = holding("abcdefgh")
  expect drain(edit buffer, 4) == "#0 0:abcd, #1 4:efgh"
  expect buffer.mark_numbers_lost(0, 3) fails :no_such_transmission
  expect buffer.mark_numbers_lost(-1, 1) fails :no_such_transmission
  expect buffer.mark_numbers_lost(3, 3) fails :no_such_transmission
  expect buffer.mark_numbers_lost(2, 1) fails :backward
  expect buffer.mark_numbers_lost(Int.max_value(), Int.min_value()) fails :backward
  buffer.mark_numbers_lost(2, 2)
  expect buffer.next(10) is none and buffer.items_in_flight() == 8
}

test "an earlier time is refused and changes nothing, and the same time is accepted" {
  var buffer = holding("ab")
  buffer.set_time(7)
  expect take_piece(edit buffer, 2) == "#0 0:ab"
  expect buffer.set_time(6) fails EarlierTime { time: 6, now: 7 }
  expect buffer.now == 7
  buffer.set_time(7)
  expect buffer.items_in_flight() == 2
}

test "a correction outside the stream is refused whole" {
  var buffer = holding("abcd")
  expect buffer.correct(3, "XY") fails :outside_stream
  expect buffer.correct(-1, "X") fails :outside_stream
  expect buffer.correct(5, "") fails :outside_stream
  expect buffer.correct(Int.max_value(), "XY") fails :outside_stream
  expect buffer.correct(Int.min_value(), "") fails :outside_stream
  buffer.correct(4, "")
  buffer.correct(3, "Z")
  expect take_piece(edit buffer, 10) == "#0 0:abcZ"
}

test "a correction that reaches an offered item is refused whole, so a resend is the same" {
  var buffer = having_sent("ab")
  buffer.append("cd")
  expect buffer.correct(1, "XY") fails :already_sent
  buffer.mark_lost(0, 2)
  expect buffer.correct(1, "XY") fails :already_sent
  buffer.correct(2, "C")
  expect drain(edit buffer, 10) == "#1 0:ab, #2 2:Cd"
  buffer.confirm(0, 4)
  expect buffer.correct(each(0..4), "X") fails :already_sent
}

test "a correction that reaches an abandoned item is refused whole" {
  var buffer = holding("abcdefg")
  buffer.abandon(2, 5)
  expect buffer.correct(1, "XY") fails :abandoned
  expect buffer.correct(4, "XY") fails :abandoned
  expect buffer.correct(0, "TUVWXYZ") fails :abandoned
  buffer.correct(0, "AB")
  buffer.correct(5, "F")
  expect drain(edit buffer, 10) == "#0 0:AB, #1 2..5:skip, #2 5:Fg"
}

test "a correction of freed items gets the first reason that applies, unless it's empty" {
  var buffer = holding("abcd")
  buffer.abandon(0, 2)
  expect take_piece(edit buffer, 0) == "#0 0..2:skip"
  buffer.abandon(2, 4)
  expect buffer.storage.start == 4
  expect buffer.correct(1, "WXYZ") fails :outside_stream
  expect buffer.correct(1, "XY") fails :already_sent
  expect buffer.correct(2, "XY") fails :abandoned
  buffer.correct(each(0..=4), "")
  expect drain(edit buffer, 10) == "#1 2..4:skip"
}

test "a refusal says what was wrong" {
  expect "{BadRange.backward}" == "the range ends before it starts"
  expect "{BadRange.outside_stream}" == "the range is outside the stream"
  expect "{BadRange.not_sent}" == "the range has offsets that were never sent"
  expect "{BadNumbers.backward}" == "the range of numbers ends before it starts"
  expect "{BadNumbers.no_such_transmission}" == "the range has numbers that no transmission has had"
  expect "{BadCorrection.outside_stream}" == "the correction is outside the stream"
  expect "{BadCorrection.already_sent}" == "the correction has offsets that were already sent"
  expect "{BadCorrection.abandoned}" == "the correction has offsets that were abandoned"
  expect "{EarlierTime { time: 6, now: 7 }}" == "the time 6 is before the present time, 7"
}
