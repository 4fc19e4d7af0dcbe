# Notes

## Open questions about the spec
None.

## Rules that must always hold
1. Every offset that I've appended is in exactly one state.
2. Once an offset is confirmed, it's never offered again, even after a late loss report.
3. A piece carries the items that I appended at its offsets, or my latest accepted correction of
   each. A resend carries the same items at the same offsets, however often it's resent.
4. Nothing is freed until it's confirmed or abandoned.
5. Lost material is offered before new material, and no piece of items has more than my limit. That
   can be any Int without crashing the sender. One below 0 does just what 0 does: a skip whose turn
   has come is offered, and otherwise there's no piece and nothing changes.
6. The stream never stalls. Whatever is unsent, lost or abandoned gets offered, and every offset in
   flight, item or skip, belongs to exactly one outstanding transmission, so expiry alone is enough
   to keep it moving.
7. Items that I've abandoned are never offered again. Only their skip is.
8. If I limit the backlog, no peer can make the buffer grow without limit, however many
   transmissions there have been.
9. Reporting a transmission lost, or its expiry, never touches an offset that a later transmission
   has taken over, or a confirmed one.
10. A correction changes only the items that it names, and no offset's state. One that's refused
    changes nothing.
11. Neither the README's length example nor the demo passes off a damaged message or an unfinished
    stream as a success.

## Other rules
- A skip for offsets that were never sent waits for its turn in the stream, and can't be confirmed
  until it has been offered.
- An empty range anywhere from 0 to the stream's end is accepted, and does nothing.
- A range that's bad in two ways is refused for the first of `backward`, `outside_stream` and
  `not_sent` that applies.
- A correction of a sent or abandoned item is refused even if the new item equals the old one.
