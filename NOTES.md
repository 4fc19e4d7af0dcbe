# Notes

## Open questions about the spec
None.

## Rules that must always hold
1. Every offset that I've appended is in exactly one state.
2. Once an offset is confirmed, it's never offered again, even after a late loss report.
3. A piece carries the items that I appended at its offsets, or my latest accepted correction of
   each. A resend carries the same items at the same offsets, however often it's resent.
4. Nothing is freed until it's confirmed or abandoned.
5. Lost material is offered before new material, and no piece of items has more than my limit.
6. The stream never stalls: whatever is unsent, lost or abandoned gets offered.
7. Items that I've abandoned are never offered again. Only their skip is.
8. If I limit the backlog, no peer can make the buffer grow without limit, however many
   transmissions there have been.
9. Reporting a transmission lost, or its expiry, never touches an offset that a later transmission
   has taken over, or a confirmed one.
10. Every offset in flight, item or skip, belongs to exactly one outstanding transmission, so expiry
    alone keeps the stream from stalling.
11. A correction changes only the items that it names, and no offset's state.
12. A refused correction changes nothing.
13. No limit crashes the sender, from the least Int to the greatest. One below 0 does just what 0
    does: a skip whose turn has come is offered, and otherwise there's no piece and nothing changes.
14. Neither the README's length example nor the demo passes off a damaged message or an unfinished
    stream as a success.

## Other rules
- A skip is resent until it's confirmed.
- A confirmation that covers offsets which were never offered is refused whole.
- The size limit counts items.
- Abandoned offsets stay in the backlog until they're confirmed.
- Each piece, items or skip, is a transmission with the next number, from 0. An offset in flight
  belongs to the one that last offered it, until it's confirmed, lost or its item is abandoned. A
  transmission is outstanding while any offset belongs to it.
- A loss report by numbers takes just the offsets that belong to those transmissions. It's refused
  if it's backward, or else if it reaches below 0 or past the count of transmissions.
- A loss report by offsets takes whatever is in flight there. So a late one, for an offset that has
  since been resent and isn't yet confirmed, has it offered once more.
- The time starts at 0 and never goes back. Telling it changes no offset.
- Expiry loses every outstanding transmission that's at least as old as the timeout, and counts each
  once. A negative timeout is the caller's bug, so its type rules it out.
- The oldest outstanding transmission is the lowest-numbered. Skips count as no items in flight.
- A confirmation measures a round trip only if it confirms something new, and all that's new was in
  flight as items, on their first transmission. It's the age of the newest of those transmissions.
- A skip for offsets that were never sent waits for its turn in the stream, and can't be confirmed
  until it has been offered.
- An empty range anywhere from 0 to the stream's end is accepted, and does nothing.
- A range that's bad in two ways is refused for the first of `backward`, `outside_stream` and
  `not_sent` that applies.
- A correction replaces as many items as it has, whole or not at all. It never changes the stream's
  length or how pieces are cut and ordered, and it uses no transmission number.
- A correction is refused for the first that applies of `outside_stream`, `already_sent` (a piece
  has covered one of its offsets, with items or a skip) and `abandoned`. That's so even if its items
  equal the old ones.
- A correction with no items is accepted anywhere from 0 to the stream's end, and does nothing.
