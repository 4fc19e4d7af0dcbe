# Notes

## Open questions about the spec
- **Can a skip be lost?** The spec only says that abandoned stretches are "reported as skips". A
  receiver that misses a skip would wait at the gap for ever, so a skip is treated like any other
  piece: it's offered again if it's reported lost, until it's confirmed. That adds two states,
  `abandoned` and `skip_in_flight`, to the spec's four.
- **What if a confirmation covers offsets that were never offered?** Believing it would free items
  that nobody has received, so the whole report is refused, and nothing changes.
- **What does the size limit measure?** It counts items, which are bytes in a byte stream. Items
  have no sizes of their own.
- **Should abandoning make room for new items?** It releases the items, but their offsets count in
  `backlog()` until the skip is confirmed, since a peer can split a skip into many ranges. So a live
  stream that limits its backlog stops appending during a long outage, even if it abandons
  everything. The alternative is a cap on ranges, which would have to refuse some valid reports.

## Rules that must always hold
1. Every offset that I've appended is in exactly one state.
2. Once an offset is confirmed, it's never offered again, even after a late loss report.
3. A piece carries the items that I appended at its offsets, however often it's resent.
4. Nothing is freed until it's confirmed or abandoned.
5. Lost material is offered before new material, and no piece has more items than my limit.
6. The stream never stalls: whatever is unsent, lost or abandoned gets offered.
7. Items that I've abandoned are never offered again. Only their skip is.
8. If I limit the backlog, no peer can make the buffer grow without limit.

## Other rules
- A report names offsets and not transmissions. So a late loss report for an offset that has since
  been resent, and isn't yet confirmed, has it offered once more.
- A skip for offsets that were never sent waits for its turn in the stream, and can't be confirmed
  until it has been offered.
- An empty range anywhere from 0 to the stream's end is accepted, and does nothing.
- A range that's bad in two ways is refused for the first of `backward`, `outside_stream` and
  `not_sent` that applies.
