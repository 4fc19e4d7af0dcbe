// A set of offsets that are in flight, each with the transmission that it belongs to.
//
// It's kept as stretches, which can be found by offset or by number. A call costs a few searches
// for each stretch that it changes. A transmission has no record apart from its stretches, so one
// that's no longer outstanding takes no room.
//
// It's much like a RangeSet, but they're two types to save memory and time. A stretch needs an
// offer and an entry in a second map, which make it about four times the size of a range, and
// neighboring stretches can't be joined. `remove`, `move_to` and `cut_first` each say why they
// aren't shared.
import sorted { SortedMap }
import ./range_set { RangeSet }

// What's known of the transmission that offered an offset. It's a resend if it starts at an offset
// that had been offered before.
pub data Offer { number: Int, time: Int, is_resend: Bool }

// Sums up the offers of the offsets that were removed. There's no time if there were none.
pub data Removed { latest_time: Int? = none, has_resend: Bool = false }

// A piece starts as one stretch, which reports may then shorten or split.
data Stretch { start: Int, end: Int, offer: Offer }

pub type Flight {
  // How many offsets are in the set.
  pub readonly size: Int = 0,
  // As in a RangeSet, a single search finds the stretch that holds an offset, or else the next one.
  by_end: SortedMap<Int, Stretch> = SortedMap.new(),
  // The number and the end of each stretch.
  by_number: SortedMap<(Int, Int), ()> = SortedMap.new(),
}
  claim @by_end.is_valid() and @by_number.is_valid()
  claim every entry in @by_end.entries() {
    0 <= entry.value.start < entry.value.end == entry.key and entry.value.offer.number >= 0
  }

  // Stretches don't overlap.
  claim every lower in @by_end.entries() {
    every higher in @by_end.entries() {
      if lower.key < higher.key { lower.key <= higher.value.start }
    }
  }

  // The index has an entry for each stretch, and no others.
  claim @by_number.size == @by_end.size
  claim every entry in @by_end.entries() { @by_number.has((entry.value.offer.number, entry.key)) }
  claim every entry in @by_number.entries() {
    @by_end.get(entry.key.1)?.offer.number == entry.key.0
  }

  claim @size == range_list(0, Int.max_value()).count(offset => covers(@by_end, offset))

spec fn covers(by_end: SortedMap<Int, Stretch>, offset: Int) -> Bool {
  any entry in by_end.entries() { entry.value.start <= offset < entry.key }
}

// What the claims mean by an offset being in the set.
pub spec fn Flight.holds(self, offset: Int) -> Bool { @offer_at(offset) is not none }

pub spec fn Flight.offer_at(self, offset: Int) -> Offer? {
  opaque

  claim (result is not none) == covers(@by_end, offset)
  claim every entry in @by_end.entries() {
    if entry.value.start <= offset < entry.key { result == entry.value.offer }
  }

  @by_end.entries().first_where(entry => entry.value.start <= offset < entry.key)?.value.offer
}

// Whether the offset belongs to one of the transmissions numbered start..end.
pub spec fn Flight.is_numbered(self, offset: Int, start: Int, end: Int) -> Bool {
  @offer_at(offset) is some(offer) and start <= offer.number < end
}

// Where each stretch starts, which lets a claim count them.
pub spec fn Flight.starts(self) -> [Int] {
  claim result.size == @by_end.size == @by_number.size
  claim result.all_distinct(start => start)
  claim every start in result { @holds(start) }

  @by_end.entries().map(entry => entry.value.start)
}

spec fn Flight.has_stretch(self, stretch: Stretch) -> Bool {
  any entry in @by_end.entries() { entry.value == stretch }
}

pub fn Flight.new() -> Flight {
  claim every offset: Int { not result.holds(offset) }

  Flight {}
}

pub fn Flight.is_empty(self) -> Bool {
  claim result == every offset: Int { not @holds(offset) }

  @lowest() is none
}

pub fn Flight.has(self, offset: Int) -> Bool {
  claim result == @holds(offset)

  stretch = @first_past(offset) else return false
  stretch.start <= offset
}

pub fn Flight.lowest(self) -> Int? {
  claim if result is some(lowest) { @holds(lowest) }
  claim every offset: Int {
    if @holds(offset) { result is some(lowest) and lowest <= offset }
  }

  @by_end.first()?.value.start
}

// Returns the offer with the lowest number.
pub fn Flight.oldest(self) -> Offer? {
  claim if result is not none {
    any offset: Int { @offer_at(offset) == result }
  }

  claim every offset: Int {
    if @offer_at(offset) is some(offer) { result is some(oldest) and oldest.number <= offer.number }
  }

  stretch = try @first_numbered(0)
  prove @offer_at(stretch.start) == stretch.offer
  stretch.offer
}

// Adds the offsets in start..end.
pub fn Flight.add(edit self, start: Int, end: Int, offer: Offer) {
  proved require 0 <= start < end and offer.number >= 0
  proved require every offset in start..end { not @holds(offset) }
  claim every offset: Int {
    @offer_at(offset) == if start <= offset < end { offer } else { (old self).offer_at(offset) }
  }

  prove every entry in @by_end.entries() { entry.key <= start or end <= entry.value.start } by {
    prove @holds(max(start, entry.value.start)) or entry.key <= start
  }

  spec before = @by_end
  _ = @by_end.put(end, Stretch { start, end, offer })
  _ = @by_number.put((offer.number, end), ())
  proof count_gains(before, @by_end, start, end, Int.max_value())
  @size += end - start
}

// Removes whichever offsets in start..end are in the set. Unlike RangeSet's, it sums up their
// offers on the way, which would otherwise take a second pass.
pub fn Flight.remove(edit self, start: Int, end: Int) -> Removed {
  claim every offset: Int {
    @offer_at(offset) == if start <= offset < end { none } else { (old self).offer_at(offset) }
  }

  claim (old self).sums_up(result, start, end)

  var from = start, removed = Removed {}
  while @cut_first(from, end) is some(part) {
    invariant start <= from and (from == start or from <= end)
    invariant every offset: Int {
      @offer_at(offset) == if start <= offset < from { none } else { (old self).offer_at(offset) }
    }

    invariant (old self).sums_up(removed, start, from)

    prove (old self).offer_at(part.start) == part.offer
    removed.latest_time = max(part.offer.time, removed.latest_time else part.offer.time)
    if part.offer.is_resend { removed.has_resend = true }
    from = part.end
  }

  removed
}

pub spec fn Flight.sums_up(self, removed: Removed, start: Int, end: Int) -> Bool {
  (every offset in start..end {
    if @offer_at(offset) is some(offer) {
      removed.latest_time is some(latest) and offer.time <= latest
    }
  })
    and (removed.latest_time is none
      or any offset in start..end { @offer_at(offset)?.time == removed.latest_time })
    and removed.has_resend == any offset in start..end { @offer_at(offset)?.is_resend == true }
}

// Moves whichever offsets in start..end are in the set to another one.
//
// RangeSet has the same loop. One copy on a trait would cost a proof, since the prover won't use
// `cut_first`'s claims there to show that `other.add` is never given a negative offset.
pub fn Flight.move_to(edit self, edit other: RangeSet, start: Int, end: Int) {
  claim every offset: Int {
    @offer_at(offset) == if start <= offset < end { none } else { (old self).offer_at(offset) }
  }

  claim every offset: Int {
    other.holds(offset)
      == ((old other).holds(offset) or ((old self).holds(offset) and start <= offset < end))
  }

  var from = start
  while @cut_first(from, end) is some(part) {
    invariant start <= from and (from == start or from <= end)
    invariant every offset: Int {
      @offer_at(offset) == if start <= offset < from { none } else { (old self).offer_at(offset) }
    }

    invariant every offset: Int {
      other.holds(offset)
        == ((old other).holds(offset) or ((old self).holds(offset) and start <= offset < from))
    }

    other.add(part.start, part.end)
    from = part.end
  }
}

// Moves the offsets that belong to the transmissions numbered start..end to another set.
pub fn Flight.move_numbers_to(edit self, edit other: RangeSet, start: Int, end: Int) {
  claim every offset: Int {
    @offer_at(offset)
      == if (old self).is_numbered(offset, start, end) { none } else { (old self).offer_at(offset) }
  }

  claim every offset: Int {
    other.holds(offset) == ((old other).holds(offset) or (old self).is_numbered(offset, start, end))
  }

  while @first_numbered(start) is some(stretch) and stretch.offer.number < end {
    invariant every offset: Int {
      @offer_at(offset) == (old self).offer_at(offset)
        or (not @holds(offset) and (old self).is_numbered(offset, start, end))
    }

    invariant every offset: Int {
      other.holds(offset)
        == ((old other).holds(offset) or ((old self).holds(offset) and not @holds(offset)))
    }

    decreases @by_end.size

    @delete(stretch)
    other.add(stretch.start, stretch.end)
  }
}

// Returns the lowest stretch that holds the offset or a higher one.
fn Flight.first_past(self, offset: Int) -> Stretch? {
  claim if result is some(stretch) { @has_stretch(stretch) and stretch.end > offset }
  claim every entry in @by_end.entries() {
    if entry.key > offset { result is some(stretch) and stretch.end <= entry.key }
  }

  @by_end.iter().greater_than(offset).next()?.value
}

// Returns a stretch with the lowest number that's at least this one.
fn Flight.first_numbered(self, number: Int) -> Stretch? {
  claim if result is some(stretch) { @has_stretch(stretch) and stretch.offer.number >= number }
  claim every offset: Int {
    if @offer_at(offset) is some(offer) and offer.number >= number {
      result is some(stretch) and stretch.offer.number <= offer.number
    }
  }

  entry = try @by_number.iter().at_least((number, 0)).next()
  @by_end.get(entry.key.1)
}

fn Flight.delete(edit self, stretch: Stretch) {
  proved require @has_stretch(stretch)
  claim @by_end.size < old @by_end.size
  claim every offset: Int {
    @offer_at(offset)
      == if stretch.start <= offset < stretch.end { none } else { (old self).offer_at(offset) }
  }

  spec before = @by_end
  _ = @by_end.remove(stretch.end)
  _ = @by_number.remove((stretch.offer.number, stretch.end))
  proof count_gains(@by_end, before, stretch.start, stretch.end, Int.max_value())
  @size -= stretch.end - stretch.start
}

// Finds the lowest stretch that overlaps start..end, and removes and returns the part that does.
//
// It deletes the whole stretch and adds back what's left, to keep the index and the size in step.
// RangeSet's shortens a range in place, which takes fewer searches.
fn Flight.cut_first(edit self, start: Int, end: Int) -> Stretch? {
  claim if result is some(part) { 0 <= part.start and start <= part.start < part.end <= end }
  claim every offset: Int {
    is_cut = result is some(part) and part.start <= offset < part.end
    @offer_at(offset) == if is_cut { none } else { (old self).offer_at(offset) }
  }

  claim every offset: Int {
    if result is some(part) {
      if start <= offset < part.end {
        (old self).offer_at(offset) == if offset >= part.start { part.offer } else { none }
      }
    } else {
      not (start <= offset < end and @holds(offset))
    }
  }

  if start >= end { return none }
  whole = try @first_past(start)
  if whole.start >= end { return none }

  @delete(whole)
  if whole.start < start { @add(whole.start, start, whole.offer) }
  if whole.end > end { @add(end, whole.end, whole.offer) }
  Stretch { start: max(whole.start, start), end: min(whole.end, end), offer: whole.offer }
}

// Covering start..end as well adds that many to the count of offsets, as far as they're below a
// limit.
proof fn count_gains(
  fewer: SortedMap<Int, Stretch>,
  more: SortedMap<Int, Stretch>,
  start: Int,
  end: Int,
  limit: Int,
) {
  require 0 <= start <= end and 0 <= limit <= Int.max_value()
  require every offset in start..end { not covers(fewer, offset) }
  require every offset: Int {
    covers(more, offset) == (covers(fewer, offset) or start <= offset < end)
  }

  claim range_list(0, limit).count(offset => covers(more, offset))
    == range_list(0, limit).count(offset => covers(fewer, offset)) + max(0, min(limit, end) - start)

  decreases limit

  if limit > 0 { count_gains(fewer, more, start, end, limit - 1) }
}

// The size counts the offsets in the set, by any test that picks out just those.
pub proof fn Flight.size_counts(self, is_held: fn(Int) -> Bool) {
  require every offset: Int { is_held(offset) == @holds(offset) }
  claim @size == range_list(0, Int.max_value()).count(is_held)
}
