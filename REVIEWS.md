# Reviews

## 2027-01-09, at 17f6287
No wrong answer or lost data was found. There's one bug, which stops a release and has a workaround.

### What was tried
- 20 million random steps against a new model, in an optimized build with Text items and backlogs
  of up to 4,000 offsets. They used every call, with overlapping, repeated and bad ranges, tied
  times, and copies of the buffer. Every piece, round trip and count agreed.
- Ranges, numbers and times from the least Int to the greatest.
- Up to 16 million ranges, confirmed forward, backward or shuffled. The time for a report grew only
  slowly with their number, and averaged 4 µs in the slowest run.
- A separate program that adds the package. It ran both of the README's examples, and a release was
  tried with each of 21 types of item.

### Bug: a program with items of `()` can't be released
Add the package to a program from `stet new DIR tool`, make this its main.stet, and run
`stet release`. The program has no claims or `must` lines of its own. It's how a sender whose data
is in a file would track just the offsets.

```stet
import net/send_buffer { SendBuffer }

fn main() {
  var buffer = SendBuffer<()>.new()
  buffer.append([(), ()])
  if buffer.next(5) is some(piece) { buffer.confirm(piece.start, piece.end) }
  Console.print("{buffer.is_all_confirmed()}")
}
```

- **Right answer:** a release that prints `true`. README.md offered "items of any type", and said
  that items of `()` work, and that you only lose the use of the claims.
- **What happened:** `release: FAILED: 10 claims aren't proved`, all of them inside the package.
  `stet run` prints `true` and `stet build` passes, so a user only finds out when it's time to ship.
  The other 20 types were released, including an empty record, `data Tick {}`.

### For the owner to decide
Each of these was seen. None breaks the spec, but each could hurt a user.
1. **The README's length example corrupts a message of 100 bytes or more,** if it's copied as it is.
   `zero_pad(2)` then gives three digits, and the correction is accepted. A message of 100 bytes
   that starts with "hello" is sent as "100ello…". Should the example check that the length fits?
2. **Nothing holds back a placeholder.** Append "??hello" and call `next(1)`. Correcting the length
   is then refused as `already_sent`, even after that piece expires (NOTES.md's open question).
3. **The demo's limit panics if the window shrinks.** It passes
   `min(packet_size, window - items_in_flight())`. With 32 items in flight and the window halved, as
   congestion control does after a loss, that's negative. NOTES.md calls this the caller's bug.
4. **Freeing goes by the count of items, and only from the front.** A confirmed Text of 200 MB stays
   in memory while two tiny items after it are unconfirmed, with a backlog of 2. So do 200 MB of
   abandoned bytes behind one byte that's in flight.
5. **A peer can multiply the packets.** If it confirms every other byte of a piece of 1,200, the
   resend is 600 pieces of one byte.
6. **Ranges can take more room than the README's figures.** With 60,000 ranges in flight, confirming
   two in every three gave back no memory, which left 212 bytes for each. Confirming 49 in every 50
   left 560 for each, or 187 if they were lost and not in flight. The README said 64 to 128, and 17
   to 32.

## 2027-01-09, at 42c162f
This second review looked where the first didn't. No wrong answer or lost data was found. There's
one small bug, a panic that has a workaround. The bug with items of `()`, above, is still there.

### What was tried
- Limits at the top of their range, in a released program that adds the package.
- A release with each of 47 types of item, such as floats, Frozen, Maps, recursive variants, types
  with a `where`, stored functions and arrays of 64 KB. Of those, 44 were released and ran. `()`
  failed as before, and `check` refused the two that borrow, `Str` and `json.Value`, and said why.
- The tests as JavaScript and as Wasm. Also there: the ticket's five million corrections, times past
  2^53, and changing nested items after an append, after a correction and inside a piece.
- Thirteen tasks that share one buffer. Four wrote 2,000 messages and corrected their lengths, one
  ran the timer, and eight sent pieces, dropping two in five. Every message arrived whole.
- A hostile peer, with the backlog held to 100,000, for up to 18 million transmissions. Memory was
  under 12 MB whenever it was measured, and neither it nor the time for a round crept up.
- 100,000 small buffers, which took at most about 800 bytes each. Buffers kept in a Map weren't
  slowed by their size, and a correction of 200 MB took about as long as appending it.
- A release of the package itself, and of a caller with its own claim and `must only panic
  explicitly` or `must terminate`. They passed. A caller with `must not panic` is refused, for the
  panics that README.md lists.

### Bug: a very large limit panics
Add the package to a program from `stet new DIR tool`, make this its main.stet, run `stet release`,
and run out/main with no arguments.

```stet
import net/send_buffer { SendBuffer }

fn main() {
  limit = Env.args().first()?.to_int() else Int.max_value()  // There's no limit by default.
  var buffer = SendBuffer<u8>.new()
  buffer.append("hello")
  if buffer.next(limit) is some(piece) { Console.print("{piece.start}..{piece.end}") }
}
```

- **Right answer:** `0..5`. README.md only asks that a limit be "0 or more", in the same words as
  for a timeout, which can be the greatest Int. NOTES.md only rules out a negative one.
- **What happened:** the release passed, and the program ended with code 101 and `stopped: Where at
  src/main.stet:7 (not a valid Size)`. A limit of 2^56 works, and 2^56 + 1 panics. So does 2^62 - 1,
  which a QUIC peer may give as its window. `check` does catch `next(Int.max_value())` when it's
  written just so. A sender that caps the limit at its packet size, as the demo does, is safe.

### For the owner to decide
Each of these was seen. None breaks the spec, but each could hurt a user.
1. **A timeout that's too short hides every round trip, so it never adapts.** A sender followed the
   README's one timer, with a timeout of three times the last round trip. When the round trip rose
   from 10 to 100, on a link that drops nothing, its next 995 messages cost 2,985 resends and
   measured no round trip. Doubling the timeout at each expiry cut that to 2 resends. Should the
   README say to do that?
2. **One confirmation can take time in proportion to the whole backlog.** Confirming a single packet
   took up to 109 ms with 1.2 GB waiting, and 0.7 ms with 12 MB, though appending, offering and
   confirming averaged under 1 µs. The README mentions the batches in which items are freed, but says
   that a report "costs a few searches for each range that it changes".
3. **The demo's loop takes an idle timer for a finished stream.** It runs while there's an
   `oldest()`, which is also none when nothing is in flight and the limit is 0. With `window` set to
   0, it sends nothing, prints `received: ` and exits with 0. A sender that copies the loop would
   quit with items unsent when its peer closes the window.
