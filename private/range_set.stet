// A set of offsets that's kept as ranges, which it splits and joins as offsets come and go.
//
// Every range here includes its start and excludes its end. A call costs one search for each
// range that it changes, however many offsets those hold.
import sorted { SortedMap }

pub data Range { start: Int, end: Int }

// The map's key is a range's end, so that a single search finds the range that holds an offset, or
// else the next one.
pub type RangeSet { start_by_end: SortedMap<Int, Int> }

pub fn RangeSet.new() -> RangeSet { RangeSet { start_by_end: SortedMap.new() } }

pub fn RangeSet.is_empty(self) -> Bool { @start_by_end.is_empty() }

pub fn RangeSet.has(self, offset: Int) -> Bool {
  entry = @start_by_end.iter().greater_than(offset).next() else return false
  entry.value <= offset
}

pub fn RangeSet.lowest(self) -> Int? { @first()?.start }

// Returns the lowest range.
pub fn RangeSet.first(self) -> Range? {
  entry = try @start_by_end.first()
  Range { start: entry.value, end: entry.key }
}

// Adds the offsets in start..end, and joins them to every range that they overlap or touch.
pub fn RangeSet.add(edit self, start: Int, end: Int) {
  if start >= end { return }

  var low = start, high = end
  while @first_reaching(low) is some(neighbor) and neighbor.start <= high {
    _ = @start_by_end.remove(neighbor.end)
    low = min(low, neighbor.start)
    high = max(high, neighbor.end)
  }

  _ = @start_by_end.put(high, low)
}

// Removes whichever offsets in start..end are in the set.
pub fn RangeSet.remove(edit self, start: Int, end: Int) {
  while @cut_first(start, end) is not none {}
}

// Moves whichever offsets in start..end are in the set to another one.
pub fn RangeSet.move_to(edit self, edit other: RangeSet, start: Int, end: Int) {
  while @cut_first(start, end) is some(part) { other.add(part.start, part.end) }
}

// Returns the lowest range that ends at the offset or after it.
fn RangeSet.first_reaching(self, offset: Int) -> Range? {
  entry = try @start_by_end.iter().at_least(offset).next()
  Range { start: entry.value, end: entry.key }
}

// Finds the lowest range that overlaps start..end, and removes and returns the part that does.
fn RangeSet.cut_first(edit self, start: Int, end: Int) -> Range? {
  if start >= end { return none }
  whole = try @first_reaching(start + 1)
  if whole.start >= end { return none }

  if whole.end > end {
    _ = @start_by_end.put(whole.end, end)
  } else {
    _ = @start_by_end.remove(whole.end)
  }

  if whole.start < start { _ = @start_by_end.put(start, whole.start) }
  Range { start: max(whole.start, start), end: min(whole.end, end) }
}
