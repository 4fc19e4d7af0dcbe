#!/bin/sh
# Releases a separate program that makes every call, with many kinds of item. Its proofs take a few
# minutes of CPU time, so run it by hand, from the project's top, after changing a claim.
set -eu

. test/new_user_program.sh

cat >src/main.stet <<'END'
import net/send_buffer { SendBuffer }

data Tick {}
data Reading { name: Text, value: F64, mark: () }
type Tree = leaf | branch(List<Tree>)
type Percent = Int where 0 <= it <= 100

fn finishes<Item: Owned + Copy>(items: [Item]) -> Bool {
  var buffer = SendBuffer<Item>.new()
  for _ in 0..3 { buffer.append(items) }
  buffer.correct(1, items)
  buffer.abandon(0, 1)
  while buffer.next(1) is not none {}
  buffer.mark_lost(0, 1)
  buffer.mark_numbers_lost(1, 2)
  buffer.set_time(1)
  buffer.expire(1)
  while buffer.next(2) is some(piece) { buffer.confirm(piece.start, piece.end) }

  is_idle = buffer.oldest() is none and buffer.items_in_flight() == 0 and buffer.backlog() == 0
  is_idle and buffer.state(0) == :confirmed and buffer.is_all_confirmed()
}

fn main() {
  results = [
    finishes<()>([()]),
    finishes<()?>([none]),
    finishes<((), ())>([((), ())]),
    finishes<List<()>>([[()]]),
    finishes<Tick>([Tick {}]),
    finishes<Bool>([true]),
    finishes<u8>("a"),
    finishes<F64>([0.5]),
    finishes<Percent>([100]),
    finishes<Int?>([none]),
    finishes<[u8; 2]>([[1, 2]]),
    finishes<Text>(["a"]),
    finishes<List<Text>>([["a"]]),
    finishes<Map<Text, Int>>([Map()]),
    finishes<Frozen<Text>>([Frozen.of("a")]),
    finishes<Reading>([Reading { name: "a", value: 0.5, mark: () }]),
    finishes<Tree>([:branch([:leaf])]),
  ]

  Console.print("{not results.has(false)}")
}
END

stet release
[ "$(out/main)" = true ]
