// Compares the package with a model that keeps a state for each offset, and never frees anything.
import random
import send_buffer {
  BadCorrection, BadNumbers, BadRange, EarlierTime, Piece, SendBuffer, State, Transmission,
}
import ./helpers { outcome }

type Model {
  items: List<Int> = [],
  states: List<State> = [],
  // For each offset that has been offered, the number of every transmission that offered it.
  offered: Map<Int, List<Int>> = Map(),
  // When each transmission was offered.
  times: List<Int> = [],
  now: Int = 0,
}

// The number of the transmission that an offset belongs to.
fn Model.owner(self, at: Int) -> Int? {
  if @states[at] is not :in_flight | :skip_in_flight { return none }
  @offered[at].last()
}

fn Model.outstanding(self) -> List<Transmission> {
  var owners = Set<Int>()
  for at in 0..@states.size {
    if @owner(at) is some(number) { owners.add(number) }
  }

  owners.keys().sorted().map(number => Transmission { number, time: @times[number] })
}

fn Model.append(edit self, items: [Int]) {
  @items.extend(items)
  @states.grow_by(items.size, :unsent)
}

fn Model.correct(edit self, start: Int, items: [Int]) fails BadCorrection {
  end = start + items.size
  if start < 0 or end > @items.size { fail :outside_stream }
  for at in start..end {
    if @offered.has(at) { fail :already_sent }
  }

  if @states[start..end].has(:abandoned) { fail :abandoned }
  @items = @items[..start] + items + @items[end..]
}

// What has been offered before goes first, and then the rest of the stream in order.
fn Model.most_urgent(self) -> Int? {
  for at, state in @states {
    if @offered.has(at) and state is :lost | :abandoned { return at }
  }

  for at in 0..@states.size {
    if not @offered.has(at) { return at }
  }

  none
}

fn Model.next(edit self, limit: Int) -> Piece<Int>? {
  start = try @most_urgent()
  state = @states[start]
  is_skip = state == :abandoned
  number = @times.size
  var end = start
  while @states.get(end) == state and (is_skip or end - start < limit) {
    @states[end] = if is_skip { :skip_in_flight } else { :in_flight }
    @offered.get_or_insert(end, []).push(number)
    end += 1
  }

  if end == start { return none }
  @times.push(@now)
  Piece { number, start, end, content: if is_skip { :skip } else { :items(@items[start..end]) } }
}

fn needs_item(state: State) -> Bool { state is :unsent | :in_flight | :lost }

type Report = confirm | lose | abandon

// None means that the state doesn't change.
table after(report: Report, state: State) -> State? {
  :confirm | _                              => :confirmed
  :lose    | :in_flight                     => :lost
  :lose    | :skip_in_flight                => :abandoned
  :abandon | :unsent or :in_flight or :lost => :abandoned
  _        | _                              => none
}

// Returns the round trip that the report measures, if any.
fn Model.report(edit self, report: Report, start: Int, end: Int) -> Int? fails BadRange {
  if end < start { fail :backward }
  if start < 0 or end > @items.size { fail :outside_stream }
  for at in start..end {
    if report == :confirm and not @offered.has(at) { fail :not_sent }
  }

  round_trip = if report == :confirm { @round_trip(start, end) } else { none }
  for at in start..end { @apply(report, at) }
  round_trip
}

fn Model.apply(edit self, report: Report, at: Int) {
  if after(report, @states[at]) is some(state) { @states[at] = state }
}

// What an accepted confirmation of start..end would measure.
fn Model.round_trip(self, start: Int, end: Int) -> Int? {
  var numbers = List<Int>()
  for at, state in @states {
    if at < start or at >= end or state == :confirmed { continue }
    if state != :in_flight or @offered[at].size > 1 { return none }
    numbers.extend(@offered[at])
  }

  numbers.max().map(newest => @now - @times[newest])
}

fn Model.lose_numbers(edit self, start: Int, end: Int) fails BadNumbers {
  if end < start { fail :backward }
  if start < 0 or end > @times.size { fail :no_such_transmission }
  for at in 0..@states.size {
    if @owner(at) is some(number) and start <= number < end { @apply(:lose, at) }
  }
}

fn Model.set_time(edit self, time: Int) fails EarlierTime {
  if time < @now { fail EarlierTime { time, now: @now } }
  @now = time
}

fn Model.expire(edit self, timeout: Int) -> Int {
  expired = @outstanding().filter(sent => @now - sent.time >= timeout)
  for sent in expired { @lose_numbers(sent.number, sent.number + 1) }
  expired.size
}

// Makes a report to the real buffer, and returns the round trip that it measures, if any.
fn tell(edit buffer: SendBuffer<Int>, report: Report, start: Int, end: Int) -> Int? {
  match report {
    :confirm => return buffer.confirm(start, end)
    :lose => buffer.mark_lost(start, end)
    :abandon => buffer.abandon(start, end)
  }

  none
}

type Count = Int where 0 <= it <= 12

// A report gives how far before the stream's end it starts, and its length. That keeps reports
// where the action is as the stream grows. Some are backward, or outside the stream.
type Distance = Int where -1 <= it <= 40

// The same goes for a range of numbers, which is measured back from the count of transmissions.
type NumberDistance = Int where -1 <= it <= 12

// How far the time moves on. A delay of -1 tries to turn it back.
type Delay = Int where -1 <= it <= 12

type Step =
  | append(Count)
  | correct(Distance, Count)
  | next(Int)
  | report(Report, Distance, Distance)
  | lose_numbers(NumberDistance, NumberDistance)
  | wait(Delay)
  | expire(Count)

fn compare(steps: [Step]) {
  var buffer = SendBuffer<Int>.new(), model = Model {}
  for index, step in steps {
    match step {
      :append(count) => {
        items = List.filled_by(count, i => 1000 + model.items.size + i)
        buffer.append(items)
        model.append(items)
      }
      :correct(distance, count) => {
        start = model.items.size - distance
        items = List.filled_by(count, i => -100 * index - i)
        expect outcome(() => buffer.correct(start, items))
          == outcome(() => model.correct(start, items))
      }
      :next(limit) => expect buffer.next(limit) == model.next(limit)
      :report(report, distance, length) => {
        start = model.items.size - distance
        end = start + length
        expect outcome(() => tell(edit buffer, report, start, end))
          == outcome(() => model.report(report, start, end))
      }
      :lose_numbers(distance, length) => {
        start = model.times.size - distance
        end = start + length
        expect outcome(() => buffer.mark_numbers_lost(start, end))
          == outcome(() => model.lose_numbers(start, end))
      }
      :wait(delay) => {
        time = model.now + delay
        expect outcome(() => buffer.set_time(time)) == outcome(() => model.set_time(time))
      }
      :expire(timeout) => expect buffer.expire(timeout) == model.expire(timeout)
    }

    for at in -1..=model.states.size { expect buffer.state(at) == model.states.get(at) }
    expect buffer.end() == model.items.size and buffer.sent == model.offered.size
    expect buffer.transmissions == model.times.size and buffer.now == model.now
    expect buffer.oldest() == model.outstanding().first()
    expect buffer.items_in_flight() == model.states.count(state => state == :in_flight)
    expect buffer.front() == (model.states.find_where(needs_item) else model.items.size)
    unconfirmed = model.states.find_where(state => state != :confirmed) else model.items.size
    expect buffer.backlog() == model.items.size - unconfirmed
    expect buffer.is_all_confirmed() == model.states.all(state => state == :confirmed)
  }
}

fn random_step(edit rng: random.Rng) -> Step {
  match rng.below(30) {
    0..=1 => :append(rng.below(13))
    2..=5 => :correct(rng.below(42) - 1, rng.below(7))
    6..=12 => :next(random_limit(edit rng))
    13..=15 => :report(:confirm, rng.below(41), rng.below(9))
    16..=17 => :report(:abandon, rng.below(41), rng.below(5))
    18..=21 => :report(:lose, rng.below(41), rng.below(9))
    22..=24 => :lose_numbers(rng.below(13), rng.below(4))
    25..=28 => :wait(rng.below(4) - 1)
    else => :expire(rng.below(13))
  }
}

// Limits come from a window or a peer, so some are below 0, or huge. Most are small, which leaves
// unsent items to be corrected.
fn random_limit(edit rng: random.Rng) -> Int {
  match rng.below(10) {
    0 => Int.min_value() >> rng.below(64)
    1 => Int.max_value() >> rng.below(64)
    else => rng.below(6)
  }
}

test "it agrees with the model on any steps" (steps: List<Step>) { compare(steps) }

// Generated lists are short, and many of their reports are refused. These runs are long, and their
// reports are mostly small and valid, which breaks the stream into many ranges.
test "it agrees with the model on long runs" {
  var rng = random.new(each(0..80))
  compare(List.filled_by(500, _ => random_step(edit rng)))
}
