#!/bin/sh
# Copies the README's length example into a program of its own, as a user would, and runs it.
set -eu

. test/new_user_program.sh

# Runs the example with this many bytes after "hello", and checks what it sends and its exit code.
check() {
  padding=$(printf "%$1s" "" | tr ' ' x)
  readme_block Corrections stet | sed "s/\"hello\"/\"hello$padding\"/" >src/main.stet
  stet build --dev -o tmp/example
  code=0
  sent=$(tmp/example) || code=$?
  echo "hello and $1 more bytes: sent '$sent', and exited with $code"
  [ "$sent" = "$2" ] && [ "$code" = "$3" ]
}

check 0 05hello 0
check 94 99helloxxx 0
check 95 "" 1

# Now it's a function that's given its buffer and its message, in a sender that carries on after an
# error.
readme_block Corrections stet | sed \
  -e 's/^fn main() {$/fn add_message(edit buffer: SendBuffer<u8>, message: Str) {/' \
  -e '/^  var buffer = /d' \
  -e 's/"hello"/message/' >src/main.stet
printf '\nfn main() {}\n' >>src/main.stet

cat >src/main.tests <<'END'
import system { FakeStdout }

fn is_accepted(edit buffer: SendBuffer<u8>, message: Str) -> Bool {
  with Console = FakeStdout.new() {
    add_message(edit buffer, message) catch _ { return false }
  }

  true
}

// Reads the whole stream as a receiver would, by taking two digits and then that many bytes.
fn messages_received(edit buffer: SendBuffer<u8>) -> List<Text> {
  var stream = List<u8>(), messages = List<Text>(), at = 0
  buffer.expire(0)
  while buffer.next(1200) is some(piece) {
    if piece.content is :items(bytes) { stream.extend(bytes) }
  }

  while at < stream.size {
    length = stream.slice(at, at + 2)?.to_int() else panic("the receiver lost its place")
    message = stream.slice(at + 2, at + 2 + length) else panic("a message was cut short")
    messages.push(message.utf8_lossy())
    at += 2 + length
  }

  messages
}

test "the receiver gets all of each message that's accepted, and none of one that's refused" {
  message = "x".repeat(each(0..=1100))
  var buffer = SendBuffer<u8>.new(), accepted = List<Text>()
  for text in ["before", message[..], "after"] {
    if is_accepted(edit buffer, text) { accepted.push(text) }
  }

  expect messages_received(edit buffer) == accepted
  expect accepted.size == if message.size <= 99 { 3 } else { 2 }
}
END
stet test
