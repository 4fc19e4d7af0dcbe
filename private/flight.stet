// A set of offsets that are in flight, each with the transmission that it belongs to.
//
// It's kept as stretches, which can be found by offset or by number. A call costs a few searches
// for each stretch that it changes. A transmission has no record apart from its stretches, so one
// that's no longer outstanding takes no room.
import sorted { SortedMap }
import ./range_set { RangeSet }

// What's known of the transmission that offered an offset. It's a resend if it starts at an offset
// that had been offered before.
pub data Offer { number: Int, time: Int, is_resend: Bool }

// Sums up the offers of the offsets that were removed. There's no time if there were none.
pub data Removed { latest_time: Int? = none, has_resend: Bool = false }

// A piece starts as one stretch, which reports may then shorten or split.
data Stretch { start: Int, end: Int, offer: Offer }

pub type Flight {
  // How many offsets are in the set.
  pub readonly size: Int = 0,
  // As in a RangeSet, a single search finds the stretch that holds an offset, or else the next one.
  by_end: SortedMap<Int, Stretch> = SortedMap.new(),
  // The number and the end of each stretch.
  by_number: SortedMap<(Int, Int), ()> = SortedMap.new(),
}

// What the claims mean by an offset being in the set.
pub spec fn Flight.holds(self, offset: Int) -> Bool {
  any entry in @by_end.entries() { entry.value.start <= offset < entry.key }
}

// Where each stretch starts, which lets a claim count them.
pub spec fn Flight.starts(self) -> [Int] { @by_end.entries().map(entry => entry.value.start) }

pub fn Flight.new() -> Flight { Flight {} }

pub fn Flight.is_empty(self) -> Bool { @lowest() is none }

pub fn Flight.has(self, offset: Int) -> Bool {
  stretch = @first_past(offset) else return false
  stretch.start <= offset
}

pub fn Flight.lowest(self) -> Int? { @by_end.first()?.value.start }

// Returns the offer with the lowest number.
pub fn Flight.oldest(self) -> Offer? { @first_numbered(0)?.offer }

// Adds the offsets in start..end, none of which may be in the set already.
pub fn Flight.add(edit self, start: Int, end: Int, offer: Offer) {
  _ = @by_end.put(end, Stretch { start, end, offer })
  _ = @by_number.put((offer.number, end), ())
  @size += end - start
}

// Removes whichever offsets in start..end are in the set.
pub fn Flight.remove(edit self, start: Int, end: Int) -> Removed {
  var from = start, removed = Removed {}
  while @cut_first(from, end) is some(part) {
    removed.latest_time = max(part.offer.time, removed.latest_time else part.offer.time)
    if part.offer.is_resend { removed.has_resend = true }
    from = part.end
  }

  removed
}

// Moves whichever offsets in start..end are in the set to another one.
pub fn Flight.move_to(edit self, edit other: RangeSet, start: Int, end: Int) {
  var from = start
  while @cut_first(from, end) is some(part) {
    other.add(part.start, part.end)
    from = part.end
  }
}

// Moves the offsets that belong to the transmissions numbered start..end to another set.
pub fn Flight.move_numbers_to(edit self, edit other: RangeSet, start: Int, end: Int) {
  while @first_numbered(start) is some(stretch) and stretch.offer.number < end {
    @delete(stretch)
    other.add(stretch.start, stretch.end)
  }
}

// Returns the lowest stretch that holds the offset or a higher one.
fn Flight.first_past(self, offset: Int) -> Stretch? {
  @by_end.iter().greater_than(offset).next()?.value
}

// Returns a stretch with the lowest number that's at least this one.
fn Flight.first_numbered(self, number: Int) -> Stretch? {
  entry = try @by_number.iter().at_least((number, 0)).next()
  @by_end.get(entry.key.1)
}

fn Flight.delete(edit self, stretch: Stretch) {
  _ = @by_end.remove(stretch.end)
  _ = @by_number.remove((stretch.offer.number, stretch.end))
  @size -= stretch.end - stretch.start
}

// Finds the lowest stretch that overlaps start..end, and removes and returns the part that does.
fn Flight.cut_first(edit self, start: Int, end: Int) -> Stretch? {
  if start >= end { return none }
  whole = try @first_past(start)
  if whole.start >= end { return none }

  @delete(whole)
  if whole.start < start { @add(whole.start, start, whole.offer) }
  if whole.end > end { @add(end, whole.end, whole.offer) }
  Stretch { start: max(whole.start, start), end: min(whole.end, end), offer: whole.offer }
}
