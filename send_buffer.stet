// An outgoing stream that keeps each item until the receiver confirms it, and picks what to
// transmit next.
//
// Items are addressed by offset, from 0. Every range includes its start and excludes its end.

pub module

must only panic explicitly
must terminate

import ./private/flight { Flight, Offer }
import ./private/range_set { RangeSet }
import ./private/storage { Storage }

pub type State =
  | unsent          // It has never been offered.
  | in_flight       // It has been offered, and there's no news of it.
  | lost            // It was reported lost, and is waiting to be offered again.
  | abandoned       // Its item was given up, and a skip is waiting to be offered.
  | skip_in_flight  // Its skip has been offered, and there's no news of it.
  | confirmed       // The receiver has its item or its skip. This is final.

// What to transmit for the offsets start..end, of which there's at least one. It has its own copy
// of the items, so it can be queued or kept while the buffer changes. Each piece is a transmission
// with a number of its own, even if it's a resend.
pub data Piece<Item: Owned + Copy> { number: Int, start: Int, end: Int, content: Content<Item> }

// A skip tells the receiver to stop waiting for the piece's offsets. Report it as confirmed or lost
// like any other piece.
pub type Content<Item: Owned + Copy> = items(List<Item>) | skip

// A piece's number, and the time when it was offered.
pub data Transmission { number: Int, time: Int }

// It's in the same units as the time.
pub type Timeout = Int where it >= 0

// Why a range was refused. Ranges often come from the other end of the link, so a bad one is a
// failure and not a panic, and it changes nothing.
pub type BadRange = backward | outside_stream | not_sent

BadRange is Shown {
  fn text(self) -> Text {
    match self {
      :backward => "the range ends before it starts"
      :outside_stream => "the range is outside the stream"
      :not_sent => "the range has offsets that were never sent"
    }
  }
}

// Why a range of transmission numbers was refused.
pub type BadNumbers = backward | no_such_transmission

BadNumbers is Shown {
  fn text(self) -> Text {
    match self {
      :backward => "the range of numbers ends before it starts"
      :no_such_transmission => "the range has numbers that no transmission has had"
    }
  }
}

// Why a correction was refused.
pub type BadCorrection = outside_stream | already_sent | abandoned

BadCorrection is Shown {
  fn text(self) -> Text {
    match self {
      :outside_stream => "the correction is outside the stream"
      :already_sent => "the correction has offsets that were already sent"
      :abandoned => "the correction has offsets that were abandoned"
    }
  }
}

// The refusal of a time that's before the buffer's present one.
pub data EarlierTime { time: Int, now: Int }

EarlierTime is Shown {
  fn text(self) -> Text { "the time {@time} is before the present time, {@now}" }
}

// There's a set for each state, so a report only visits the ranges that it changes. Confirmed
// offsets are those that are in none of them, and take no room.
pub type SendBuffer<Item: Owned + Copy> {
  storage: Storage<Item>,
  // Every offset below this has been offered at least once, and no other has.
  pub readonly sent: Int = 0,
  // How many pieces have been offered, which is also the next one's number.
  pub readonly transmissions: Int = 0,
  // The latest time that the sender has told, in its own units.
  pub readonly now: Int = 0,
  unsent: RangeSet = RangeSet.new(),
  in_flight: Flight = Flight.new(),
  lost: RangeSet = RangeSet.new(),
  abandoned: RangeSet = RangeSet.new(),
  skip_in_flight: Flight = Flight.new(),
}
  claim 0 <= @sent <= @storage.end

  // No offset is in two states, and only those in the stream are in any.
  claim every offset: Int {
    Int(@unsent.holds(offset))
        + Int(@in_flight.holds(offset))
        + Int(@lost.holds(offset))
        + Int(@abandoned.holds(offset))
        + Int(@skip_in_flight.holds(offset))
      <= Int(0 <= offset < @storage.end)
  }

  // The stream is first offered in order, so nothing from `sent` on can be in flight or confirmed.
  claim every offset: Int {
    if offset < @sent {
      not @unsent.holds(offset)
    } else if offset < @storage.end {
      @unsent.holds(offset) or @abandoned.holds(offset)
    }
  }

  // Nothing is freed until it's confirmed or abandoned.
  claim every offset: Int {
    if @unsent.holds(offset) or @in_flight.holds(offset) or @lost.holds(offset) {
      offset >= @storage.start
    }
  }

  // Whatever is in flight was offered in the past.
  claim @transmissions >= 0 and @now >= 0
  claim every offset: Int {
    if @offer_at(offset) is some(offer) {
      0 <= offer.number < @transmissions and 0 <= offer.time <= @now
    }
  }

  // A transmission has a single time, and a higher number never has an earlier one.
  claim every offset: Int {
    every other: Int {
      if @offer_at(offset) is some(a) and @offer_at(other) is some(b) and a.number <= b.number {
        a.time <= b.time
      }
    }
  }

  // Storage is freed from the front. This lapses in the middle of a report, so it's claimed of
  // `new` and of each method, and not of every value.
  claim every method {
    if (old self).is_compact() { @is_compact() }
  }

  // Confirmation is final, and an abandoned item never comes back.
  claim every method {
    every offset in 0..(old self).end() {
      before = (old self).state_at(offset)
      if before == :confirmed {
        @state_at(offset) == :confirmed
      } else if not needs_item(before) {
        not needs_item(@state_at(offset))
      }
    }
  }

  // Being in no set counts as confirmed, so a method that dropped an offset would lose it silently.
  claim every method except [confirm] {
    every offset: Int {
      if @state_at(offset) == :confirmed { (old self).state_at(offset) == :confirmed }
    }
  }

  // Only the user gives up an item.
  claim every method except [confirm, abandon] {
    every offset: Int {
      if needs_item((old self).state_at(offset)) { needs_item(@state_at(offset)) }
    }
  }

  claim every method except [append, correct] { identical(@stream(), (old self).stream()) }

  // Once an item has been offered it never changes, so a resend is the same as the original.
  claim every method {
    identical(@stream()[..old @sent], (old self).stream()[..old @sent])
  }

  claim every method except [next] { @sent == old @sent and @transmissions == old @transmissions }
  claim every method except [set_time] { @now == old @now }

  // An offset stays with its transmission for as long as it's in flight.
  claim every method except [next] {
    every offset: Int {
      if @offer_at(offset) is not none { @offer_at(offset) == (old self).offer_at(offset) }
    }
  }

pub fn SendBuffer.new() -> SendBuffer<Item> {
  claim result.stream().size == 0 and result.is_compact()
  claim result.transmissions == 0 and result.now == 0

  SendBuffer { storage: Storage.new() }
}

// The offset that the next item will get, which is also how many have been appended.
pub fn SendBuffer.end(self) -> Int {
  claim result == @stream().size

  @storage.end
}

// The lowest offset whose item may still have to be transmitted, or `end()` if there's none. The
// items before it have been released.
pub fn SendBuffer.front(self) -> Int {
  claim every offset: Int {
    if needs_item(@state_at(offset)) { result <= offset }
  }

  claim result == @end() or needs_item(@state_at(result))

  end = @end()
  min(@unsent.lowest() else end, min(@in_flight.lowest() else end, @lost.lowest() else end))
}

// How many offsets there are from the first unconfirmed one to the end of the stream. To limit the
// buffer's memory, stop appending while this is too large.
pub fn SendBuffer.backlog(self) -> Int {
  claim 0 <= result <= @end()
  claim every offset in 0..@end() - result { @state_at(offset) == :confirmed }
  claim result == 0 or @state_at(@end() - result) != :confirmed

  // It limits all that's in memory, however a peer breaks up the stream.
  claim if @is_compact() { @storage.end - @storage.start <= 2 * result }
  claim @range_starts().size <= result by {
    pigeonhole_in_range(@range_starts(), start => start, @end() - result, @end())
  }

  end = @end()
  end - min(@front(), min(@abandoned.lowest() else end, @skip_in_flight.lowest() else end))
}

// Returns none for an offset that's outside the stream.
pub fn SendBuffer.state(self, offset: Int) -> State? {
  claim result == @state_at(offset)
  claim (result is not none) == (0 <= offset < @end())

  if offset < 0 or offset >= @end() { return none }
  if @unsent.has(offset) { return :unsent }
  if @in_flight.has(offset) { return :in_flight }
  if @lost.has(offset) { return :lost }
  if @abandoned.has(offset) { return :abandoned }
  if @skip_in_flight.has(offset) { return :skip_in_flight }
  :confirmed
}

// Whether the receiver has confirmed every offset, by its item or by its skip.
pub fn SendBuffer.is_all_confirmed(self) -> Bool {
  claim result == every offset in 0..@end() { @state_at(offset) == :confirmed }

  @front() == @end() and @abandoned.is_empty() and @skip_in_flight.is_empty()
}

// How many items have been offered with no news of them, for congestion control. Skips count as
// none.
pub fn SendBuffer.items_in_flight(self) -> Int {
  claim result == range_list(0, @end()).count(offset => @state_at(offset) == :in_flight)

  proof @in_flight.size_counts(offset => @state_at(offset) == :in_flight)
  proof count_stays(@end(), Int.max_value(), offset => @state_at(offset) == :in_flight)
  @in_flight.size
}

// Returns the lowest-numbered transmission that any offset still belongs to. It's the first that
// will expire, so one timer serves the whole stream.
pub fn SendBuffer.oldest(self) -> Transmission? {
  claim if result is not none {
    any offset: Int { @transmission_at(offset) == result }
  }

  claim every offset: Int {
    if @transmission_at(offset) is some(owner) {
      result is some(oldest) and oldest.number <= owner.number
    }
  }

  offer = try lower_numbered(@in_flight.oldest(), @skip_in_flight.oldest())
  Transmission { number: offer.number, time: offer.time }
}

fn lower_numbered(a: Offer?, b: Offer?) -> Offer? {
  if a is some(first) and b is some(second) and second.number < first.number { b } else { a else b }
}

// Tells the buffer the time, which is what later pieces are stamped with, and what ages are
// measured from. It changes no offset, since nothing expires until you call `expire`.
pub fn SendBuffer.set_time(edit self, time: Int) fails EarlierTime {
  claim succeeds == (time >= old @now)
  claim identical(self, if succeeds { SendBuffer { ..old self, now: time } } else { old self })

  if time < @now { fail EarlierTime { time, now: @now } }
  @now = time
}

// Copies items to the end of the stream.
pub fn SendBuffer.append(edit self, items: [Item]) {
  claim identical(@stream(), (old self).stream() + items)
  claim every offset: Int {
    @state_at(offset)
      == if (old self).end() <= offset < @end() { :unsent } else { (old self).state_at(offset) }
  }

  start = @end()
  @storage.append(items)
  @unsent.add(start, @storage.end)
}

// Copies items over the same number of items, starting at an offset. All of those have to be
// unsent, or else none is changed.
pub fn SendBuffer.correct(edit self, start: Int, items: [Item]) fails BadCorrection {
  spec before = (old self).stream()
  spec end = start + items.size
  spec is_inside = 0 <= start and end <= before.size

  claim succeeds == (is_inside and every offset in start..end { @state_at(offset) == :unsent })
  claim (fails :outside_stream) == not is_inside
  claim (fails :already_sent) == (is_inside and start < end and start < @sent)
  claim if fails or items.is_empty() { identical(self, old self) }

  // Just the named items change, and no offset's state does.
  claim if succeeds {
    identical(@stream(), before[..start] + items + before[end..])
  }

  claim every offset: Int { @state_at(offset) == (old self).state_at(offset) }

  if start < 0 or start > @end() - items.size { fail :outside_stream }
  if items.is_empty() { return }

  // The receiver may have any item that was offered, even a lost one, so a resend mustn't differ.
  prove if start < @sent { @state_at(start) != :unsent }
  if start < @sent { fail :already_sent }

  // Only a skip will be offered there, so the new items would be dropped silently.
  if @abandoned.has_any(start, start + items.size) { fail :abandoned }

  @storage.overwrite(start, items)
}

// Returns the piece to transmit now, and counts it as in flight. It starts at the lowest offset
// that's lost, abandoned or unsent, so whatever was lost comes before anything new. It has at most
// `limit` items, and a skip has none, so it fits any limit.
//
// Returns none if nothing is waiting, or if items are next and the limit is 0 or less, as it is
// when a window has shrunk below what's in flight.
pub fn SendBuffer.next(edit self, limit: Int) -> Piece<Item>? {
  claim if result is none { identical(self, old self) }

  // A piece has the stream's items at its offsets, and they fit the limit.
  claim if result is some(piece) { 0 <= piece.start < piece.end <= @end() }
  claim if result is some(piece) and piece.content is :items(items) {
    items.size <= limit and identical(items, @stream()[piece.start..piece.end])
  }

  // All of a piece was waiting and is now in flight, and nothing else changes.
  claim every offset: Int {
    before = (old self).state_at(offset)
    if result is some(piece) and piece.start <= offset < piece.end {
      match piece.content {
        :items(_) => before is some(:unsent | :lost) and @state_at(offset) == :in_flight
        :skip => before == :abandoned and @state_at(offset) == :skip_in_flight
      }
    } else {
      @state_at(offset) == before
    }
  }

  // A piece is as long as it can be. It only ends where the state changes, or the limit is reached.
  claim if result is some(piece) {
    (old self).state_at(piece.end) != (old self).state_at(piece.start)
      or (piece.content is :items(items) and items.size == limit)
  }

  // Nothing that's waiting is passed over.
  claim every offset: Int {
    if is_waiting((old self).state_at(offset)) {
      if result is some(piece) { piece.start <= offset } else { limit <= 0 }
    }
  }

  // A skip fits any limit, so it's only held back by items that are waiting before it.
  claim every offset: Int {
    if result is none and @state_at(offset) == :abandoned {
      any earlier in 0..offset { @state_at(earlier) is some(:unsent | :lost) }
    }
  }

  // No new item is offered while any is lost.
  claim if result is some(piece) {
    every offset in piece.start..piece.end {
      if (old self).state_at(offset) == :unsent {
        every other: Int { (old self).state_at(other) != :lost }
      }
    }
  }

  // The stream is first offered in order, with no gaps.
  claim if result is some(piece) { piece.start <= old @sent }
  claim @sent == if result is some(piece) { max(old @sent, piece.end) } else { old @sent }

  // A piece takes the next number and the present time, and just its own offsets.
  claim @transmissions == old @transmissions + Int(result is not none)
  claim if result is some(piece) { piece.number == old @transmissions }
  claim every offset: Int {
    if result is some(piece) and piece.start <= offset < piece.end {
      @transmission_at(offset) == Transmission { number: piece.number, time: @now }
        and @is_on_first_flight(offset) == ((old self).state_at(offset) == :unsent)
    } else {
      @offer_at(offset) == (old self).offer_at(offset)
    }
  }

  // Lost offsets are all below `sent`, and unsent ones never are, so this set has the lowest item
  // that's waiting. A skip only goes first if it's lower still.
  edit source = if @lost.is_empty() { @unsent } else { @lost }
  if @abandoned.first() is some(skip) and skip.start < (source.lowest() else @storage.end) {
    offer = record_offer(edit @transmissions, edit @sent, skip.start, skip.end, @now)
    @abandoned.remove(skip.start, skip.end)
    @skip_in_flight.add(skip.start, skip.end, offer)
    return Piece { number: offer.number, start: skip.start, end: skip.end, content: :skip }
  }

  waiting = try source.first()
  if limit <= 0 { return none }

  start = waiting.start
  end = start + min(limit, waiting.end - start)
  offer = record_offer(edit @transmissions, edit @sent, start, end, @now)
  source.remove(start, end)
  @in_flight.add(start, end, offer)
  Piece { number: offer.number, start, end, content: :items(@storage.slice(start, end)) }
}

// Gives a piece of start..end the next number, and moves `sent` past it. This isn't a method,
// because the buffer's claims don't hold again until the piece's offsets are in flight.
fn record_offer(edit transmissions: Int, edit sent: Int, start: Int, end: Int, time: Int) -> Offer {
  offer = Offer { number: transmissions, time, is_resend: start < sent }
  transmissions = transmissions.checked_add(1) else panic("no stream reaches 2^63 transmissions")
  sent = max(sent, end)
  offer
}

// Records that the receiver has start..end, even if it had been reported lost. The range needn't
// match any piece, and may overlap earlier reports.
//
// Returns the round trip that this measures, which is the age of the newest transmission that it
// confirms. There's only one if something is newly confirmed, and all of that was in flight as
// items, on their first transmission. Otherwise there's no telling what the receiver was answering.
pub fn SendBuffer.confirm(edit self, start: Int, end: Int) -> ignorable Int? fails BadRange {
  claim succeeds == (0 <= start <= end <= @end() and (start == end or end <= @sent))
  claim (fails :backward) == (start > end)
  claim (fails :not_sent) == (0 <= start < end <= @end() and end > @sent)
  claim if fails { identical(self, old self) }
  claim every offset: Int {
    @state_at(offset)
      == if succeeds and start <= offset < end { :confirmed } else { (old self).state_at(offset) }
  }

  claim if succeeds {
    (result is not none) == (old self).measures_round_trip(start, end)
  }

  // The round trip is the age of a transmission that's confirmed here, and none of those is
  // younger.
  claim if succeeds and result is some(age) {
    any offset in start..end { (old self).age_at(offset) == age }
  }

  claim if succeeds and result is some(age) {
    every offset in start..end { age <= ((old self).age_at(offset) else age) }
  }

  @check_range(start, end)

  // Believing this would drop items that nobody has received.
  if start < end and end > @sent { fail :not_sent }

  item_offers = @in_flight.remove(start, end)
  had_lost = @lost.remove(start, end)
  had_abandoned = @abandoned.remove(start, end)
  had_skip = @skip_in_flight.remove(start, end).latest_time is not none
  @storage.release_before(@front())

  if item_offers.has_resend or had_lost or had_abandoned or had_skip { return none }
  item_offers.latest_time.map(time => @now - time)
}

// Records that whatever is in flight in start..end has to be offered again. The range's other
// offsets stay as they are, so a late report never brings back a confirmed one.
pub fn SendBuffer.mark_lost(edit self, start: Int, end: Int) fails BadRange {
  claim succeeds == (0 <= start <= end <= @end())
  claim if fails {
    if start > end { fails :backward } else { fails :outside_stream }
  }

  claim if fails { identical(self, old self) }
  claim every offset: Int {
    before = (old self).state_at(offset)
    @state_at(offset)
      == if succeeds and start <= offset < end { after_loss(before) } else { before }
  }

  @check_range(start, end)
  @in_flight.move_to(edit @lost, start, end)
  @skip_in_flight.move_to(edit @abandoned, start, end)
}

// Records that the transmissions numbered start..end were lost. That takes just the offsets which
// still belong to them, so a late or repeated report never causes a second resend.
pub fn SendBuffer.mark_numbers_lost(edit self, start: Int, end: Int) fails BadNumbers {
  claim succeeds == (0 <= start <= end <= @transmissions)
  claim (fails :backward) == (start > end)
  claim if fails { identical(self, old self) }
  claim every offset: Int {
    before = (old self).state_at(offset)
    is_named = (old self).transmission_at(offset) is some(owner) and start <= owner.number < end
    @state_at(offset) == if succeeds and is_named { after_loss(before) } else { before }
  }

  if start > end { fail :backward }
  if start < 0 or end > @transmissions { fail :no_such_transmission }
  @lose_numbers(start, end)
}

// Records that every outstanding transmission that's at least this old was lost. Returns how many
// there were.
pub fn SendBuffer.expire(edit self, timeout: Timeout) -> ignorable Int {
  claim every offset: Int {
    before = (old self).state_at(offset)
    @state_at(offset)
      == if (old self).is_offset_due(offset, timeout) { after_loss(before) } else { before }
  }

  claim result
    == range_list(0, @transmissions).count(number => (old self).is_number_due(number, timeout))

  var count = 0
  spec var done = 0

  // Time never goes back, so once the oldest is too young, so are the rest.
  while @oldest() is some(oldest) and @now - oldest.time >= timeout {
    invariant 0 <= count <= done <= @transmissions == old @transmissions
    invariant @now == old @now and @sent == old @sent and identical(@storage, old @storage)
    invariant if (old self).is_compact() { @is_compact() }
    invariant every offset: Int {
      before = (old self).state_at(offset)
      if (old self).offer_at(offset) is some(offer) and offer.number < done {
        (old self).is_offset_due(offset, timeout) and @state_at(offset) == after_loss(before)
      } else {
        @state_at(offset) == before and @offer_at(offset) == (old self).offer_at(offset)
      }
    }

    invariant count
      == range_list(0, done).count(number => (old self).is_number_due(number, timeout))
    decreases @transmissions - done

    prove (old self).is_number_due(oldest.number, timeout)
    proof count_stays(done, oldest.number, number => (old self).is_number_due(number, timeout))
    spec done = oldest.number + 1
    @lose_numbers(oldest.number, oldest.number + 1)
    count += 1
  }

  proof count_stays(done, @transmissions, number => (old self).is_number_due(number, timeout))
  count
}

// Gives up the items in start..end, whether or not they've been sent, so that a skip is offered in
// their place. Offsets that are already confirmed or abandoned stay as they are.
pub fn SendBuffer.abandon(edit self, start: Int, end: Int) fails BadRange {
  claim succeeds == (0 <= start <= end <= @end())
  claim if fails {
    if start > end { fails :backward } else { fails :outside_stream }
  }

  claim if fails { identical(self, old self) }
  claim every offset: Int {
    before = (old self).state_at(offset)
    @state_at(offset)
      == if succeeds and start <= offset < end and needs_item(before) { :abandoned } else { before }
  }

  @check_range(start, end)
  @unsent.move_to(edit @abandoned, start, end)
  @in_flight.move_to(edit @abandoned, start, end)
  @lost.move_to(edit @abandoned, start, end)
  @storage.release_before(@front())
}

fn SendBuffer.lose_numbers(edit self, start: Int, end: Int) {
  @in_flight.move_numbers_to(edit @lost, start, end)
  @skip_in_flight.move_numbers_to(edit @abandoned, start, end)
}

fn SendBuffer.check_range(self, start: Int, end: Int) fails BadRange {
  if start > end { fail :backward }
  if start < 0 or end > @end() { fail :outside_stream }
}

// The claims above are written in terms of these definitions, which are never compiled.

// The item at every offset, as last corrected, including those that have been freed.
pub spec fn SendBuffer.stream(self) -> [Item] { @storage.stream() }

pub spec fn SendBuffer.state_at(self, offset: Int) -> State? {
  if @unsent.holds(offset) { return :unsent }
  if @in_flight.holds(offset) { return :in_flight }
  if @lost.holds(offset) { return :lost }
  if @abandoned.holds(offset) { return :abandoned }
  if @skip_in_flight.holds(offset) { return :skip_in_flight }
  if 0 <= offset < @stream().size { :confirmed } else { none }
}

// The transmission that an offset belongs to.
pub spec fn SendBuffer.transmission_at(self, offset: Int) -> Transmission? {
  claim (result is not none) == (@state_at(offset) is some(:in_flight | :skip_in_flight))

  offer = try @offer_at(offset)
  Transmission { number: offer.number, time: offer.time }
}

// The age of the transmission that an offset belongs to.
pub spec fn SendBuffer.age_at(self, offset: Int) -> Int? {
  @transmission_at(offset).map(owner => @now - owner.time)
}

// Whether the offset belongs to a transmission that's at least this old.
pub spec fn SendBuffer.is_offset_due(self, offset: Int, timeout: Int) -> Bool {
  @age_at(offset) is some(age) and age >= timeout
}

// Whether the transmission with this number is outstanding, and at least this old.
pub spec fn SendBuffer.is_number_due(self, number: Int, timeout: Int) -> Bool {
  any offset: Int {
    @transmission_at(offset)?.number == number and @is_offset_due(offset, timeout)
  }
}

// Whether the offset is in flight as an item, and was unsent until then.
pub spec fn SendBuffer.is_on_first_flight(self, offset: Int) -> Bool {
  @in_flight.offer_at(offset) is some(offer) and not offer.is_resend
}

// Whether start..end has unconfirmed offsets, and all of them are on their first flight.
pub spec fn SendBuffer.measures_round_trip(self, start: Int, end: Int) -> Bool {
  (any offset in start..end { @state_at(offset) != :confirmed }) and every offset in start..end {
    @state_at(offset) == :confirmed or @is_on_first_flight(offset)
  }
}

spec fn SendBuffer.offer_at(self, offset: Int) -> Offer? {
  @in_flight.offer_at(offset) else @skip_in_flight.offer_at(offset)
}

// The items in memory before the front, if there are any, are fewer than the rest.
pub spec fn SendBuffer.is_compact(self) -> Bool {
  released = @front() - @storage.start
  released == 0 or released < @end() - @front()
}

// The start of every range that's in memory.
spec fn SendBuffer.range_starts(self) -> [Int] {
  @unsent.starts()
    + @in_flight.starts()
    + @lost.starts()
    + @abandoned.starts()
    + @skip_in_flight.starts()
}

pub spec fn needs_item(state: State?) -> Bool { state is some(:unsent | :in_flight | :lost) }

pub spec fn is_waiting(state: State?) -> Bool { state is some(:unsent | :lost | :abandoned) }

pub spec fn after_loss(state: State?) -> State? {
  if state == :in_flight { :lost } else if state == :skip_in_flight { :abandoned } else { state }
}

// Counting on from start to end adds nothing, if no number there passes the test.
proof fn count_stays(start: Int, end: Int, passes: fn(Int) -> Bool) {
  require 0 <= start <= end, every number in start..end { not passes(number) }
  claim range_list(0, end).count(passes) == range_list(0, start).count(passes)

  decreases end - start

  if start < end { count_stays(start, end - 1, passes) }
}
