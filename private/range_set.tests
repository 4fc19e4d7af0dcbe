fn RangeSet.listed(self) -> List<(Int, Int)> {
  @start_by_end.iter().map((end, start) => (start, end))
}

test "ranges that touch or overlap are joined" {
  var set = RangeSet.new()
  set.add(0, 2)
  set.add(4, 6)
  set.add(8, 10)
  expect set.listed() == [(0, 2), (4, 6), (8, 10)]
  set.add(2, 9)
  expect set.listed() == [(0, 10)]
}

test "removing the middle of a range splits it" {
  var set = RangeSet.new()
  set.add(0, 10)
  set.remove(3, 5)
  expect set.listed() == [(0, 3), (5, 10)]
}

const width = 24

type Spot = Int where 0 <= it <= width
type Step = add(Spot, Spot) | remove(Spot, Spot) | move(Spot, Spot)

// The longest runs of true flags.
fn runs(flags: [Bool]) -> List<(Int, Int)> {
  var found = List<(Int, Int)>(), start = 0
  for at in 0..=flags.size {
    if at < flags.size and flags[at] { continue }
    if start < at { found.push((start, at)) }
    start = at + 1
  }

  found
}

test "it agrees with a flag for each offset" (steps: List<Step>) {
  var set = RangeSet.new(), flags = List.filled(width, false)
  var other = RangeSet.new(), other_flags = List.filled(width, false)
  for step in steps {
    match step {
      :add(start, end) => {
        set.add(start, end)
        for at in start..end { flags[at] = true }
      }
      :remove(start, end) => {
        had_any = start < end and flags[start..end].has(true)
        expect set.has_any(start, end) == had_any
        expect set.remove(start, end) == had_any
        for at in start..end { flags[at] = false }
      }
      :move(start, end) => {
        set.move_to(edit other, start, end)
        for at in start..end {
          if replace(edit flags[at], false) { other_flags[at] = true }
        }
      }
    }

    expect set.listed() == runs(flags) and other.listed() == runs(other_flags)
    expect set.first().map(range => (range.start, range.end)) == runs(flags).first()
    for at, flag in flags { expect set.has(at) == flag }
  }
}
