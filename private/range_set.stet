// A set of offsets that's kept as ranges, which it splits and joins as offsets come and go.
//
// Every range here includes its start and excludes its end. A call costs one search for each
// range that it changes, however many offsets those hold.
//
// A Flight has its own `remove`, `move_to` and `cut_first`, and flight.stet says why. A fix to one
// of those here may be needed there too.
import sorted { SortedMap }

pub data Range { start: Int, end: Int }

// The map's key is a range's end, so that a single search finds the range that holds an offset, or
// else the next one.
pub type RangeSet { start_by_end: SortedMap<Int, Int> }
  claim @start_by_end.is_valid()
  claim every entry in @start_by_end.entries() { 0 <= entry.value < entry.key }

  // Ranges neither overlap nor touch.
  claim every lower in @start_by_end.entries() {
    every higher in @start_by_end.entries() {
      if lower.key < higher.key { lower.key < higher.value }
    }
  }

// What the claims mean by an offset being in the set.
pub spec fn RangeSet.holds(self, offset: Int) -> Bool {
  any entry in @start_by_end.entries() { entry.value <= offset < entry.key }
}

// Where each range starts, which lets a claim count them.
pub spec fn RangeSet.starts(self) -> [Int] {
  claim result.size == @start_by_end.size
  claim result.all_distinct(start => start)
  claim every start in result { @holds(start) }

  @start_by_end.entries().map(entry => entry.value)
}

pub fn RangeSet.new() -> RangeSet {
  claim every offset: Int { not result.holds(offset) }

  RangeSet { start_by_end: SortedMap.new() }
}

pub fn RangeSet.is_empty(self) -> Bool {
  claim result == every offset: Int { not @holds(offset) }

  @first() is none
}

pub fn RangeSet.has(self, offset: Int) -> Bool {
  claim result == @holds(offset)

  range = @first_past(offset) else return false
  range.start <= offset
}

// Whether any offset in start..end is in the set.
pub fn RangeSet.has_any(self, start: Int, end: Int) -> Bool {
  claim result == any offset in start..end { @holds(offset) }

  if start >= end { return false }
  range = @first_past(start) else return false
  prove @holds(max(start, range.start))
  range.start < end
}

pub fn RangeSet.lowest(self) -> Int? { @first()?.start }

// Returns the lowest range.
pub fn RangeSet.first(self) -> Range? {
  claim if result is some(range) {
    0 <= range.start < range.end
      and @holds(range.start)
      and @holds(range.end - 1)
      and not @holds(range.end)
  }

  claim every offset: Int {
    if result is some(range) {
      if offset < range.end { @holds(offset) == (offset >= range.start) }
    } else {
      not @holds(offset)
    }
  }

  entry = try @start_by_end.first()
  Range { start: entry.value, end: entry.key }
}

// Adds the offsets in start..end, and joins them to every range that they overlap or touch.
pub fn RangeSet.add(edit self, start: Int, end: Int) {
  require start >= 0
  claim every offset: Int {
    @holds(offset) == ((old self).holds(offset) or start <= offset < end)
  }

  if start >= end { return }

  // A range that holds `low - 1` touches the new one, so the search starts there.
  var low = start, high = end
  while @first_past(low - 1) is some(neighbor) and neighbor.start <= high {
    invariant 0 <= low <= start and end <= high
    invariant every offset: Int {
      (@holds(offset) or low <= offset < high)
        == ((old self).holds(offset) or start <= offset < end)
    }

    decreases @start_by_end.size

    _ = @start_by_end.remove(neighbor.end)
    low = min(low, neighbor.start)
    high = max(high, neighbor.end)
  }

  _ = @start_by_end.put(high, low)
}

// Removes whichever offsets in start..end are in the set, and returns whether there were any.
pub fn RangeSet.remove(edit self, start: Int, end: Int) -> ignorable Bool {
  claim result == any offset in start..end { (old self).holds(offset) }
  claim every offset: Int {
    @holds(offset) == ((old self).holds(offset) and not (start <= offset < end))
  }

  var from = start
  while @cut_first(from, end) is some(part) {
    invariant start <= from and (from == start or from <= end)
    invariant every offset: Int {
      @holds(offset) == ((old self).holds(offset) and not (start <= offset < from))
    }

    from = part.end
  }

  from > start
}

// Moves whichever offsets in start..end are in the set to another one.
pub fn RangeSet.move_to(edit self, edit other: RangeSet, start: Int, end: Int) {
  claim every offset: Int {
    @holds(offset) == ((old self).holds(offset) and not (start <= offset < end))
  }

  claim every offset: Int {
    other.holds(offset)
      == ((old other).holds(offset) or ((old self).holds(offset) and start <= offset < end))
  }

  var from = start
  while @cut_first(from, end) is some(part) {
    invariant start <= from and (from == start or from <= end)
    invariant every offset: Int {
      @holds(offset) == ((old self).holds(offset) and not (start <= offset < from))
    }

    invariant every offset: Int {
      other.holds(offset)
        == ((old other).holds(offset) or ((old self).holds(offset) and start <= offset < from))
    }

    other.add(part.start, part.end)
    from = part.end
  }
}

// Returns the lowest range that holds the offset or a higher one.
fn RangeSet.first_past(self, offset: Int) -> Range? {
  claim if result is some(range) {
    range.end > offset and any entry in @start_by_end.entries() {
      entry.key == range.end and entry.value == range.start
    }
  }

  claim every entry in @start_by_end.entries() {
    if entry.key > offset { result is some(range) and range.end <= entry.key }
  }

  entry = try @start_by_end.iter().greater_than(offset).next()
  Range { start: entry.value, end: entry.key }
}

// Finds the lowest range that overlaps start..end, and removes and returns the part that does.
fn RangeSet.cut_first(edit self, start: Int, end: Int) -> Range? {
  claim if result is some(part) { 0 <= part.start and start <= part.start < part.end <= end }
  claim every offset: Int {
    if result is some(part) {
      @holds(offset) == ((old self).holds(offset) and not (part.start <= offset < part.end))
    } else {
      @holds(offset) == (old self).holds(offset)
    }
  }

  claim every offset: Int {
    if result is some(part) {
      if start <= offset < part.end { (old self).holds(offset) == (offset >= part.start) }
    } else {
      not (start <= offset < end and @holds(offset))
    }
  }

  if start >= end { return none }
  whole = try @first_past(start)
  if whole.start >= end { return none }

  if whole.end > end {
    _ = @start_by_end.put(whole.end, end)
  } else {
    _ = @start_by_end.remove(whole.end)
  }

  if whole.start < start { _ = @start_by_end.put(start, whole.start) }
  Range { start: max(whole.start, start), end: min(whole.end, end) }
}
