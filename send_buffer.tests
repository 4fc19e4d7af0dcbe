fn holding(text: Str) -> SendBuffer<u8> {
  var buffer = SendBuffer<u8>.new()
  buffer.append(text)
  buffer
}

// Takes every piece that's waiting, and lists them as in "0:abc 3:de".
fn drain(edit buffer: SendBuffer<u8>, limit: Size) -> Text {
  var pieces = List<Text>()
  while buffer.next(limit) is some(piece) {
    expect piece.items.size == piece.end - piece.start
    pieces.push("{piece.start}:{piece.items.utf8_lossy()}")
  }

  pieces.join(" ")
}

test "an empty buffer has nothing to offer" {
  var buffer = holding("")
  expect buffer.next(10) is none and buffer.end() == 0
}

test "pieces fit the limit, whatever the sizes of the appends" {
  var buffer = holding("ab")
  buffer.append("cdefg")
  expect drain(edit buffer, 3) == "0:abc 3:def 6:g"
  buffer.append("hi")
  expect drain(edit buffer, 1 << 56) == "7:hi"
}

test "no items fit a limit of 0" {
  var buffer = holding("ab")
  expect buffer.next(0) is none and buffer.state(0) == :unsent
}

test "only offsets in the stream have a state" {
  var buffer = holding("ab")
  _ = buffer.next(1)
  expect buffer.state(0) == :in_flight and buffer.state(1) == :unsent
  expect buffer.state(each(Int.min_value(), -1, 2, Int.max_value())) is none
}

test "items can be of any type" {
  var buffer = SendBuffer<Text>.new()
  buffer.append(["one", "two", "three"])
  piece = try buffer.next(2)
  expect piece.items == ["one", "two"]
}
