# Reviews

## 2027-01-09, at 17f6287
No wrong answer or lost data was found. There's one bug, which stops a release and has a workaround.

### What was tried
- 20 million random steps against a new model, in an optimized build with Text items and backlogs
  of up to 4,000 offsets. They used every call, with overlapping, repeated and bad ranges, tied
  times, and copies of the buffer. Every piece, round trip and count agreed.
- Ranges, numbers and times from the least Int to the greatest.
- Up to 16 million ranges, confirmed forward, backward or shuffled. The time for a report grew only
  slowly with their number, and averaged 4 µs in the slowest run.
- A separate program that adds the package. It ran both of the README's examples, and a release was
  tried with each of 21 types of item.

### Bug: a program with items of `()` can't be released
Add the package to a program from `stet new DIR tool`, make this its main.stet, and run
`stet release`. The program has no claims or `must` lines of its own. It's how a sender whose data
is in a file would track just the offsets.

```stet
import net/send_buffer { SendBuffer }

fn main() {
  var buffer = SendBuffer<()>.new()
  buffer.append([(), ()])
  if buffer.next(5) is some(piece) { buffer.confirm(piece.start, piece.end) }
  Console.print("{buffer.is_all_confirmed()}")
}
```

- **Right answer:** a release that prints `true`. README.md offered "items of any type", and said
  that items of `()` work, and that you only lose the use of the claims.
- **What happened:** `release: FAILED: 10 claims aren't proved`, all of them inside the package.
  `stet run` prints `true` and `stet build` passes, so a user only finds out when it's time to ship.
  The other 20 types were released, including an empty record, `data Tick {}`.

### For the owner to decide
Each of these was seen. None breaks the spec, but each could hurt a user.
1. **The README's length example corrupts a message of 100 bytes or more,** if it's copied as it is.
   `zero_pad(2)` then gives three digits, and the correction is accepted. A message of 100 bytes
   that starts with "hello" is sent as "100ello…". Should the example check that the length fits?
2. **Nothing holds back a placeholder.** Append "??hello" and call `next(1)`. Correcting the length
   is then refused as `already_sent`, even after that piece expires (NOTES.md's open question).
3. **The demo's limit panics if the window shrinks.** It passes
   `min(packet_size, window - items_in_flight())`. With 32 items in flight and the window halved, as
   congestion control does after a loss, that's negative. NOTES.md calls this the caller's bug.
4. **Freeing goes by the count of items, and only from the front.** A confirmed Text of 200 MB stays
   in memory while two tiny items after it are unconfirmed, with a backlog of 2. So do 200 MB of
   abandoned bytes behind one byte that's in flight.
5. **A peer can multiply the packets.** If it confirms every other byte of a piece of 1,200, the
   resend is 600 pieces of one byte.
6. **Ranges can take more room than the README's figures.** With 60,000 ranges in flight, confirming
   two in every three gave back no memory, which left 212 bytes for each. Confirming 49 in every 50
   left 560 for each, or 187 if they were lost and not in flight. The README said 64 to 128, and 17
   to 32.
