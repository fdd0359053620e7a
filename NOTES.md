# Notes

## Open questions about the spec
None.

## Rules that must always hold
These hold of `place` and of `replan`, unless they name one. An item *outranks* another if it's
promised or booked and the other is open. Otherwise the greater value does, and then the one that's
listed first. To `place`, every item is open, so a replan with every item open has its outcomes.

1. Every well-formed request gets an answer for each of its items, and always the same one. That's
   so even if its promises don't all fit, or a booked slot has closed or is outside its item's
   range. A failure names a slot or an item that really has that fault.
2. An item that's placed is in a slot of its own range, and no slot gets more than its capacity.
3. No other way of placing the items keeps more promises, and none that keeps as many is worth more.
   Neither the booked slots nor the preference affect which items are kept.
4. An item is only refused with a stretch that covers its whole range, and whose capacity is exactly
   used up by items that outrank it, and can't leave it because of their ranges. It's the shortest
   such stretch. So no promise is broken for the sake of an open item.
5. No placement of the items that `replan` keeps moves fewer bookings.
6. With the unmoved bookings in place, the moved ones pick one at a time, in list order. Each takes
   the slot in its range that's nearest to its booked one, of those that leave room for all the kept
   items, open ones too. So it never passes over a slot that ends up with room to spare. Of two that
   are as near, it takes the earlier going early, and the later going late.
7. In the room that the bookings leave, the other kept items are placed as early as they can be, or
   as late, whichever was asked for. They pick most urgent first, and then in list order. Value
   plays no part.
8. `replan` lists every move and every broken promise, in list order, and nothing else.
9. Replanning an answer's own standings, with nothing else changed, changes no outcome.
10. For n items and m slots, time grows no faster than (n + m) log (n + m), and memory than n + m.
    A roster lists a stretch of k items in time that grows no faster than log n + k log k.
11. A replan in which a booking has to move may take longer than that. But 365 slots with 100,000
    bookings and 2,000 new orders take a few seconds at most, whatever their ranges and list order,
    and whichever slots have closed. So do 35,040 slots of capacity 1, with at most one booking in
    each, ranges of up to three slots and up to a dozen new orders, however many bookings shift, and
    whichever way.

## Other rules
- Of several faults in a request, the first is reported. A wrong number of standings comes first,
  then each bad capacity, and then each bad item, in list order. Within one item, an empty range
  comes first, then a range outside the slots, then a negative value, and then a booked slot that
  doesn't exist.
